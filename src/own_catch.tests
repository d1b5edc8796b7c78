// A boat's own catch comes before its lending, however its quota has to be arranged. These tests
// don't depend on the order in which quota is spent.
import ./book { Book, Landing }
import ./fixtures { converts, holds, lands, offers }
import ./settlement { Settlement, settle }
import ./stocks { Stock }
import ./units { Kg, Quota, Rate }

type Fish = cod | hake | ling | pollack | saithe

fn Fish.stock(self) -> Stock { Stock { species: @name, area: "4a" } }

type Tonnes = Int where 0 <= it <= 9

// Pia offers all that she holds, and Ada would borrow all of it.
fn hungry_harbor() -> Book {
  Book {
    offers: Fish.all.map(fish => offers("Pia", fish.stock(), 1_000_000, 1)),
    landings: Fish.all.map(fish => lands("Ada", fish.stock(), 1_000_000)),
  }
}

fn add_rule(edit book: Book, from: Stock, to: Stock, rate: Rate) {
  if from != to and not book.conversions.any(rule => rule.from == from and rule.to == to) {
    book.conversions.push(converts(from, to, rate))
  }
}

// The stocks that Pia's own quota didn't cover.
fn shortages(settled: Settlement) -> List<Stock> {
  settled.uncovered.filter(each => each.boat == "Pia").map(each => each.stock)
    + settled.loans.filter(loan => loan.cover.boat == "Pia").map(loan => loan.cover.stock)
}

table Worth | points: Int {
  low       | 1
  middle    | 2
  high      | 4
}

data Planned { from: Fish, to: Fish, tonnes: Tonnes, accidental: Bool }

// The book is built from a way to cover all of Pia's catch. Each rate is the ratio of two stocks'
// worths, so no arrangement wastes quota or leaves part of a gram.
test "a boat that holds enough for all of its catch is never short" (
  worths: [Worth; 5],
  plan: [Planned; 10],
) {
  var book = hungry_harbor()
  for each in plan {
    rate = Rate.units(1000 * worths[Int(each.to)].points / worths[Int(each.from)].points)
    kg = Kg(1000 * each.tonnes)
    add_rule(edit book, each.from.stock(), each.to.stock(), rate)
    book.holdings.push(holds("Pia", each.from.stock(), kg.costs(rate)))
    book.landings.push(Landing { ..lands("Pia", each.to.stock(), kg), accidental: each.accidental })
  }

  expect shortages(settle(book)) == []
}

// The stocks of quota that could cover one of Pia's shortages, or take over a catch from quota that
// could. Catch is covered in whole grams, so a few of those may be too little to take over.
fn useful_quota(book: Book, settled: Settlement) -> Set<Stock> {
  var catches = Set.of(shortages(settled)), useful = Set<Stock>()
  for _ in Fish.all {
    useful.add_all(catches)
    useful.extend(book.conversions.filter(rule => catches.has(rule.to)).map(rule => rule.from))
    for cover in settled.own {
      if useful.has(cover.from) and cover.kg >= 10 { catches.add(cover.stock) }
    }
  }

  useful
}

type Thousandths = Int where 500 <= it <= 3000

// At these rates, four swaps take less than 4 kg to cover a gram.
test "a short boat lends only quota that no arrangement could use for its shortage" (
  held: [Tonnes; 5],
  landed: [(Fish, Tonnes, Bool); 5],
  rules: [(Fish, Fish, Thousandths); 8],
) {
  var book = hungry_harbor()
  book.holdings = Fish.all.map(fish => holds("Pia", fish.stock(), Quota(1000 * held[Int(fish)])))
  for (from, to, rate) in rules {
    add_rule(edit book, from.stock(), to.stock(), Rate.units(rate))
  }

  for (fish, tonnes, accidental) in landed {
    book.landings.push(Landing { ..lands("Pia", fish.stock(), Kg(1000 * tonnes)), accidental })
  }

  settled = settle(book)
  useful = useful_quota(book, settled)
  expect settled.loans.filter(loan => useful.has(loan.cover.from) and loan.cover.quota >= 10) == []
}
