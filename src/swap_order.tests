// Compares the swaps that `settle` makes with a model that takes nothing from it.
//
// Each stock has a worth, and each rate is the ratio of two worths. So a point of any quota covers
// a point of any catch that it may, and the model can move one point at a time with nothing to
// round.
import ./book { Book, Conversion, Landing }
import ./covers { Cover }
import ./drawn { Fish, Worth, rule_by_worth, usable }
import ./fixtures { converts, holds, lands, offers }
import ./settlement { settle }
import ./stocks { Name, Stock }
import ./units { Kg, Price, Quota, Rate }

type Points = Int where 0 <= it <= 9

data Rule { from: Fish, to: Fish }

// What's generated. The arrays have an item for each fish.
data Harbor {
  worths: [Worth; 5],
  rules: [Rule; 10],
  targeted: [Points; 5],
  accidental: [Points; 5],
}

fn Harbor.kg(self, fish: Fish, points: Int) -> Int { points * @worths[Int(fish)].kg_per_point }

fn Harbor.caught(self, fish: Fish, accidental: Bool) -> Int {
  if accidental { @accidental[Int(fish)] } else { @targeted[Int(fish)] }
}

fn Harbor.conversions(self) -> List<Conversion> {
  usable(@rules.map(rule => rule_by_worth(rule.from, rule.to, @worths)))
}

fn fish_of(stock: Stock) -> Fish { Fish.all.first_where(fish => fish.stock == stock) else never }

// A book in which this boat lands all of the catch.
fn Harbor.book(self, boat: Name) -> Book {
  Book {
    conversions: @conversions(),
    landings: [true, false].flat_map(accidental => Fish.all.map(fish => {
      Landing { ..lands(boat, fish.stock, Kg(@kg(fish, @caught(fish, accidental)))), accidental }
    })),
  }
}

// All amounts are in points. A Bool says whether the catch is accidental.
data Model {
  rules: List<Rule>,
  spare: List<Int>,
  short: Map<(Fish, Bool), Int> = Map(),
  covered: Map<(Rule, Bool), Int> = Map(),
}

// Covers these kinds of catch from the quota in the listed order, and then swaps for each shortage.
fn Model.new(harbor: Harbor, spare: [Int], kinds: [Bool]) -> Model {
  var model = Model {
    rules: Fish.all.map(fish => Rule { from: fish, to: fish })
      + harbor.conversions().map(rule => Rule { from: fish_of(rule.from), to: fish_of(rule.to) }),
    spare,
  }

  for fish in Fish.all {
    for kind in kinds { model.short[(fish, kind)] = harbor.caught(fish, kind) }
  }

  for rule in copy model.rules {
    for kind in kinds {
      points = min(model.short[(rule.to, kind)], model.spare[Int(rule.from)])
      model.spend(rule, kind, points)
    }
  }

  for fish in Fish.all {
    for kind in kinds {
      for swaps in 1..Fish.all.size {
        while model.short[(fish, kind)] > 0 and model.cover_point(fish, kind, swaps) {}
      }
    }
  }

  model
}

fn Model.spend(edit self, rule: Rule, kind: Bool, points: Int) {
  @spare[Int(rule.from)] -= points
  @short[(rule.to, kind)] -= points
  @covered.get_or_insert((rule, kind), 0) += points
}

// Covers one more point of a catch, if that takes at most this many swaps.
fn Model.cover_point(edit self, fish: Fish, kind: Bool, swaps: Int) -> Bool {
  for rule in @rules.filter(each => each.to == fish) {
    if @spare[Int(rule.from)] > 0 or (swaps > 0 and @free_point(rule.from, swaps)) {
      @spend(rule, kind, 1)
      return true
    }
  }

  false
}

// Frees a point of a stock's quota, by covering some of its catch another way.
fn Model.free_point(edit self, quota: Fish, swaps: Int) -> Bool {
  for rule in @rules.filter(each => each.from == quota) {
    for kind in [false, true] {
      if (@covered.get((rule, kind)) else 0) > 0 and @cover_point(rule.to, kind, swaps - 1) {
        @spend(rule, kind, -1)
        return true
      }
    }
  }

  false
}

fn describe(cover: Cover) -> Text {
  "{cover.kg} {cover.stock} {cover.accidental} by {cover.from}"
}

fn Harbor.describe(self, rule: Rule, accidental: Bool, points: Int) -> Text {
  "{Kg(@kg(rule.to, points))} {rule.to.stock} {accidental} by {rule.from.stock}"
}

// Small holdings run out, and a large one is there to swap with.
fn with_plenty(amounts: [Points], fish: Fish) -> List<Int> {
  Fish.all.map(each => amounts[Int(each)] + if each == fish { 20 } else { 0 })
}

test "a boat takes its shortages in order of stock, targeted first, by the shortest chain" (
  harbor: Harbor,
  amounts: [Points; 5],
) {
  held = with_plenty(amounts, each(Fish.all))
  holdings = Fish.all.map(fish => holds("Pia", fish.stock, Quota(harbor.kg(fish, held[Int(fish)]))))
  expected = Model.new(harbor, held, kinds: [false, true]).covered
    .filter_map(((rule, kind), points) => if points > 0 {
      harbor.describe(rule, kind, points)
    } else {
      none
    })

  expect settle(Book { ..harbor.book("Pia"), holdings }).own.map(describe).sorted()
    == expected.sorted()
}

// What a boat offers of each fish.
data Lender { boat: Name, price: Price, points: List<Int> }

test "the pool swaps as a boat does, for accidental catch and then for targeted" (
  harbor: Harbor,
  cheap: [Points; 5],
  dear: [Points; 5],
) {
  var lenders = [
    Lender { boat: "Una", price: 1, points: cheap.map(points => Int(points)) },
    Lender { boat: "Pia", price: 2, points: with_plenty(dear, each(Fish.all)) },
  ]
  var book = harbor.book("Ada"), expected = List<Text>()
  for lender in lenders {
    for fish in Fish.all {
      quota = Quota(harbor.kg(fish, lender.points[Int(fish)]))
      book.holdings.push(holds(lender.boat, fish.stock, quota))
      book.offers.push(offers(lender.boat, fish.stock, quota, lender.price))
    }
  }

  for kind in [true, false] {
    model = Model.new(
      harbor,
      Fish.all.map(fish => lenders.sum(lender => lender.points[Int(fish)])),
      [kind],
    )
    for rule in model.rules {
      var wanted = model.covered[(rule, kind)]
      for edit lender in lenders {
        points = min(wanted, lender.points[Int(rule.from)])
        wanted -= points
        lender.points[Int(rule.from)] -= points
        if points > 0 {
          expected.push("{harbor.describe(rule, kind, points)} at {lender.price}")
        }
      }
    }
  }

  expect settle(book).loans.map(loan => "{describe(loan.cover)} at {loan.price}") == expected
}

// A gram at this rate takes a tonne, which nobody holds. Ada lands all of the catch.
test "rules that are too steep to use change nothing, for a boat or for the pool" (
  harbor: Harbor,
  amounts: [Points; 5],
  steep: [Rule; 10],
) {
  holder = each("Ada", "Pia")
  held = with_plenty(amounts, each(Fish.all))
  var book = harbor.book("Ada")
  for fish in Fish.all {
    quota = Quota(harbor.kg(fish, held[Int(fish)]))
    book.holdings.push(holds(holder, fish.stock, quota))
    book.offers.push(offers(holder, fish.stock, quota, 1))
  }

  too_steep = steep[..].map(rule => converts(rule.from.stock, rule.to.stock, 1_000_000))
  extra = usable(book.conversions + too_steep)[book.conversions.size..]
  expect settle(Book { ..book, conversions: extra + book.conversions }) == settle(book)
}
