// Compares `settle` with a model that moves one gram at a time, on small generated harbors.
import json
import ./book { Book, Conversion, Holding, Landing, Offer }
import ./covers { Cover, Loan }
import ./drawn { Boat, Fish, FishOfThree, usable }
import ./fixtures { after, cod, ling, southern_cod }
import ./settlement { Settlement, settle }
import ./units { Kg, Price, Quota, Rate }

table Ratio | thousandths: Int {
  half      | 500
  even      | 1000
  odd       | 1333
  triple    | 3000
}

type Grams = Int where 0 <= it <= 40
type Small = Int where 0 <= it <= 2

type Row =
  | holds(Boat, FishOfThree, Grams)
  | lands(Boat, FishOfThree, Grams, accidental: Bool, gutted: Bool)
  | offers(Boat, FishOfThree, Grams, price: Small)
  | holds_and_offers(Boat, FishOfThree, Grams, price: Small)
  | converts(from: FishOfThree, to: FishOfThree, Ratio)
  | borrowed(Boat)

data Rule { from: Fish, to: Fish, thousandths: Int }

// Catch is in grams, and quota in milligrams.
data Model {
  short: Map<(Boat, Fish, Bool), Int> = Map(),
  spare: Map<(Boat, Fish), Int> = Map(),
  offered: Map<(Boat, Fish, Int), Int> = Map(),
  times: Map<Boat, Int> = Map(),
  rules: List<Rule> = [],
  borrowers: Set<Boat> = Set(),    // this morning's
  totals: Map<Text, Int> = Map(),  // the outcome, by a description of each amount
}

fn harbor(rows: [Row]) -> (Book, Model) {
  var book = Book {}, model = Model {}
  for species in ["cod", "ling"] { book.factors[species] = 1.25 }
  add_rows(edit book, edit model, rows)
  (book, model)
}

// Writes the rows into a book and a model alike.
fn add_rows(edit book: Book, edit model: Model, rows: [Row]) {
  for row in rows {
    if row is :holds(boat, fish, grams) | :holds_and_offers(boat, fish, grams, _) {
      book.holdings.push(Holding {
        boat: boat.label,
        stock: fish.stock,
        kg: Quota.units(grams * 1000),
      })

      model.spare.get_or_insert((boat, fish), 0) += grams * 1000
    }

    if row is :offers(boat, fish, grams, price) | :holds_and_offers(boat, fish, grams, price) {
      kg = Quota.units(grams * 1000)
      book.offers.push(Offer { boat: boat.label, stock: fish.stock, kg, price: Price(price) })
      model.offered.get_or_insert((boat, fish, price), 0) += grams * 1000
    }

    if row is :lands(boat, fish, grams, accidental, gutted) {
      book.landings.push(Landing {
        boat: boat.label,
        stock: fish.stock,
        kg: Kg.units(grams),
        form: if gutted { :gutted } else { :whole },
        accidental,
      })

      live = if gutted { (grams * 5).ceil_div(4) } else { grams }
      model.short.get_or_insert((boat, fish, accidental), 0) += live
    }

    if row is :converts(from, to, ratio) {
      rule = Conversion { from: from.stock, to: to.stock, rate: Rate.units(ratio.thousandths) }
      book.conversions = usable(book.conversions + [rule])
      if book.conversions.size > model.rules.size {
        model.rules.push(Rule { from, to, thousandths: ratio.thousandths })
      }
    }

    if row is :borrowed(boat) {
      book.times_borrowed.get_or_insert(boat.label, 0) += 1
      model.times.increment(boat)
    }
  }
}

fn note(edit totals: Map<Text, Int>, what: Text, amount: Int) {
  if amount != 0 { totals.get_or_insert(what, 0) += amount }
}

fn Model.is_short(self, boat: Boat, rule: Rule, accidental: Bool) -> Bool {
  (@short.get((boat, rule.to, accidental)) else 0) > 0
}

fn Model.can_cover(self, boat: Boat, rule: Rule) -> Bool {
  (@spare.get((boat, rule.from)) else 0) >= rule.thousandths
}

fn Model.cover_gram(edit self, boat: Boat, owner: Boat, rule: Rule, accidental: Bool, how: Str) {
  @short[(boat, rule.to, accidental)] -= 1
  @spare[(owner, rule.from)] -= rule.thousandths
  note(edit @totals, "{boat.label} {rule.to.stock} {accidental} by {rule.from.stock} {how}", 1)
}

// Each gram goes to the boat for which it's the least, counting once more for each earlier loan,
// and comes from the lender that has lent the least. Ties go by name. Each lender covers no more
// than its grams in `most`.
fn Model.lend_at(edit self, price: Int, rule: Rule, accidental: Bool, most: [Int]) {
  var got = [0; 4], gave = [0; 4]
  loop {
    borrowers = Boat.all.filter(boat => @is_short(boat, rule, accidental))
    lenders = Boat.all.filter(boat => {
      gave[Int(boat)] < most[Int(boat)]
        and @can_cover(boat, rule)
        and (@offered.get((boat, rule.from, price)) else 0) >= rule.thousandths
    })

    borrower =
      borrowers.min_by(boat => (got[Int(boat)] + 1) * (1 + (@times.get(boat) else 0))) else return
    lender = lenders.min_by(boat => gave[Int(boat)]) else return
    got[Int(borrower)] += 1
    gave[Int(lender)] += 1
    @borrowers.add(borrower)
    @cover_gram(borrower, lender, rule, accidental, "at {Price(price)}")
    @offered[(lender, rule.from, price)] -= rule.thousandths
    note(edit @totals, "{lender.label} lent {rule.from.stock} at {Price(price)}", rule.thousandths)
  }
}

// Quota is spent in the listed order, unless the boat's covers in `own` leave less of some catch
// short and no more of any. swap_order.tests and own_catch.tests check the swaps themselves.
fn Model.cover_own(edit self, boat: Boat, rules: [Rule], own: [Cover]) {
  var swapped = copy self
  for rule in rules {
    for accidental in [false, true] {
      while @is_short(boat, rule, accidental) and @can_cover(boat, rule) {
        @cover_gram(boat, boat, rule, accidental, "own")
      }
    }
  }

  for cover in own.filter(each => each.boat == boat.label) {
    rule = rules.first_where(each => each.from.stock == cover.from and each.to.stock == cover.stock)
      else panic("a cover has a rule")
    for _ in 0..cover.kg.units {
      swapped.cover_gram(boat, boat, rule, cover.accidental, "own")
    }
  }

  if swapped.short != @short and swapped.short.all((haul, grams) => grams <= @short[haul]) {
    self = swapped
  }
}

// The pool lends in the listed order, unless each lender's part in `loans` leaves less of some
// stock short and no more of any. swap_order.tests and pool_swaps.tests check the swaps themselves.
fn Model.lend_out(edit self, rules: [Rule], accidental: Bool, loans: [Loan]) {
  var swapped = copy self
  for rule in rules {
    for price in 0..=2 {
      @lend_at(price, rule, accidental, most: Boat.all.map(_ => Int.max_value()))

      round = loans.filter(loan => {
        loan.cover.from == rule.from.stock
          and loan.cover.stock == rule.to.stock
          and loan.cover.accidental == accidental
          and loan.price == Price(price)
      })

      parts = Boat.all.map(
        boat => round.filter(loan => loan.lender == boat.label).sum(loan => loan.cover.kg.units)
      )
      swapped.lend_at(price, rule, accidental, most: parts)
    }
  }

  gains = Fish.all.map(fish => @grams_short(fish) - swapped.grams_short(fish))
  if gains.all(grams => grams >= 0) and gains.sum() > 0 { self = swapped }
}

fn Model.grams_short(self, fish: Fish) -> Int {
  @short.map((haul, grams) => if haul.1 == fish { grams } else { 0 }).sum()
}

// Settles one morning, and leaves the model ready for the next.
fn Model.outcome(edit self, settled: Settlement) -> Map<Text, Int> {
  rules = Fish.all.map(fish => Rule { from: fish, to: fish, thousandths: 1000 }) + @rules
  for boat in Boat.all { @cover_own(boat, rules, settled.own) }
  for accidental in [true, false] { @lend_out(rules, accidental, settled.loans) }

  for (boat, fish, accidental), grams in @short {
    note(edit @totals, "{boat.label} {fish.stock} {accidental} uncovered", grams)
  }

  for (boat, fish), quota in @spare { note(edit @totals, "{boat.label} {fish.stock} left", quota) }

  for boat in replace(edit @borrowers, Set()) { @times.increment(boat) }
  replace(edit @totals, Map())
}

fn real_outcome(book: Book) -> Map<Text, Int> {
  settled = settle(book)
  var totals = Map<Text, Int>()
  for own in settled.own {
    note(edit totals, "{own.boat} {own.stock} {own.accidental} by {own.from} own", own.kg.units)
  }

  for loan in settled.loans {
    cover = loan.cover
    note(
      edit totals,
      "{cover.boat} {cover.stock} {cover.accidental} by {cover.from} at {loan.price}",
      cover.kg.units,
    )
    note(edit totals, "{loan.lender} lent {cover.from} at {loan.price}", cover.quota.units)
  }

  for rest in settled.uncovered {
    note(edit totals, "{rest.boat} {rest.stock} {rest.accidental} uncovered", rest.kg.units)
  }

  for rest in settled.remaining {
    note(edit totals, "{rest.boat} {rest.stock} left", rest.kg.units)
  }

  totals
}

test "a settlement matches the model" (rows: List<Row>, more: [Row; 20]) {
  var (book, model) = harbor(rows + more[..])
  expect real_outcome(book) == model.outcome(settle(book))
}

// The book goes through JSON each night, as it does when a harbor uses the command.
test "a run of mornings matches the model" (mornings: [[Row; 15]; 4]) {
  var (book, model) = harbor([])
  for rows in mornings {
    add_rows(edit book, edit model, rows)
    expect real_outcome(book) == model.outcome(settle(book))
    book = json.decode_strict<Book>(json.pretty(json.encode(after(book))))
    expect Boat.all.all(boat => book.times_borrowed.get(boat.label) == model.times.get(boat))
  }
}

test "a morning with nothing new changes nothing" (rows: [Row; 30]) {
  (book, _) = harbor(rows)
  next = after(book)
  expect after(next) == next
}

test "the order of holdings, landings and offers changes nothing" (rows: [Row; 30]) {
  (book, _) = harbor(rows)
  backward = Book {
    ..book,
    holdings: book.holdings.reversed(),
    landings: book.landings.reversed(),
    offers: book.offers.reversed(),
  }

  expect settle(backward) == settle(book)
}

test "any book is settled or refused, without a panic" (book: Book) {
  _ = settle(book) catch _ { return }
}
