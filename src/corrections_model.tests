// Compares runs of mornings and corrections with a model that undoes one gram at a time.
//
// The model makes its own corrections, and gives `settle` a book with no record and no corrections.
// model.tests and hand_edits.tests check how such a book is settled.
import json
import ./book { Book, Catch, Landing, Problem }
import ./drawn { Boat, BoatOfThree, Fish, FishOfThree, usable }
import ./fixtures { cod, converts, hands, holds, lands, ling, offers, saithe }
import ./record { Entry }
import ./season { next_book }
import ./settlement { Settlement, settle }
import ./statements { Balance, StockLine, statement }
import ./stocks { Haul, Name, Stock }
import ./units { Factor, Kg, Money, Price, Quota, Rate, SignedMoney }

// A gram costs a cent or so, and different rates and prices can be equally dear.
table Cost | price: Price {
  free     | 0
  low      | 5
  middle   | 10
  high     | 20
}

table Ratio | rate: Rate {
  half      | 0.5
  even      | 1
  odd       | 1.333
  double    | 2
}

type Grams = Int where 0 <= it <= 30

data Weighing { boat: BoatOfThree, fish: FishOfThree, grams: Grams, accidental: Bool, gutted: Bool }

fn Weighing.landing(self) -> Landing {
  form = if @gutted { book.Form.gutted } else { :whole }
  Landing { ..lands(@boat.label, @fish.stock, Kg.units(@grams)), accidental: @accidental, form }
}

fn Weighing.haul(self) -> Haul {
  Haul { boat: @boat.label, stock: @fish.stock, accidental: @accidental }
}

fn Weighing.live_grams(self) -> Int {
  if @gutted { (@grams * 5).ceil_div(4) } else { @grams }
}

// The conversions and the highest price are new each morning.
data Morning {
  quota: [(BoatOfThree, FishOfThree, Grams, Cost); 4],
  landings: [Weighing; 7],
  corrections: [Weighing; 5],
  rules: [(FishOfThree, FishOfThree, Ratio); 4],
  ceiling: (FishOfThree, Cost),
  handovers: [(BoatOfThree, BoatOfThree, FishOfThree, Grams); 3],
}

// Adds all but the landings and corrections. Offers above the new ceiling are withdrawn.
fn Morning.prepare(self, edit book: Book) {
  for (boat, fish, grams, cost) in @quota {
    book.holdings.push(holds(boat.label, fish.stock, Quota.units(1000 * grams)))
    book.offers.push(offers(boat.label, fish.stock, Quota.units(1000 * grams), cost.price))
  }

  for (lender, boat, fish, grams) in @handovers {
    if lender != boat {
      book.handovers.push(hands(lender.label, boat.label, fish.stock, Quota.units(1000 * grams)))
    }
  }

  (capped, highest) = (@ceiling.0.stock, @ceiling.1.price)
  book.max_prices = Map.of_pairs([(capped, highest)])
  book.offers.retain(offer => offer.stock != capped or offer.price <= highest)
  book.factors = Map.of(Fish.all, fish => (fish.stock.species, Factor(1.25)))
  book.conversions =
    usable(@rules.map(((from, to, ratio)) => converts(from.stock, to.stock, ratio.rate)))
}

data Model {
  book: Book = Book {},
  short: Map<Haul, Int> = Map(),   // from earlier mornings
  landed: Map<Haul, Int> = Map(),  // this morning
  rows: List<Entry> = [],
}

fn Model.grams_caught(self, haul: Haul) -> Int {
  (@short.get(haul) else 0)
    + (@landed.get(haul) else 0)
    + @rows.filter(row => row.haul() == haul).sum(row => row.kg.units)
}

fn undoing_order(row: Entry) -> (Bool, Int, Stock, Text, Rate) {
  if row.lender is some(lender) and row.price is some(price) {
    return (false, -price.units * row.rate.units, row.from, lender, row.rate)
  }

  (true, if row.from == row.stock { 0 } else { -row.rate.units }, row.from, "", row.rate)
}

// Takes a gram off for each haul in the list, and returns what was undone.
fn Model.correct(edit self, grams: [Haul]) -> List<Entry> {
  before = copy @rows
  for haul in grams {
    if (@short.get(haul) else 0) > 0 {
      @short[haul] -= 1
      continue
    }

    first = @rows.filter(row => row.haul() == haul and row.kg > 0).min_by(undoing_order) else {
      @landed[haul] -= 1
      continue
    }

    for edit row in @rows {
      if row == first { row.kg -= 0.001 }
    }

    quota = Quota.units(first.rate.units)
    holder = first.lender else first.boat
    @book.holdings.push(holds(holder, first.from, quota))
    if first.price is some(price) and price <= (@book.max_prices.get(first.from) else price) {
      @book.offers.push(offers(holder, first.from, quota, price))
    }
  }

  var undone = List<Entry>()
  for at, edit row in @rows {
    kg: Kg = before[at].kg - row.kg
    refund = row.fee.map(fee => share(fee, kg.units, before[at].kg.units))
    if row.fee is some(fee) and refund is some(amount) { row.fee = fee - amount }
    if kg > 0 { undone.push(Entry { ..row, kg, fee: refund }) }
  }

  @rows.retain(row => row.kg > 0)
  undone
}

fn share(fee: Money, part: Int, whole: Int) -> Money {
  (cents, rest) = (fee.units * part / whole, fee.units * part % whole)
  rounds_up = 2 * rest > whole or (2 * rest == whole and cents % 2 == 1)
  Money.units(if rounds_up { cents + 1 } else { cents })
}

fn Model.note(edit self, new: Entry) {
  for edit row in @rows {
    if Entry { ..row, kg: new.kg, fee: new.fee } == new {
      row.kg += new.kg
      if row.fee is some(fee) and new.fee is some(more) { row.fee = fee + more }
      return
    }
  }

  @rows.push(new)
}

fn Model.settle_rest(edit self) -> Settlement {
  for haul, grams in replace(edit @landed, Map()) { @short.get_or_insert(haul, 0) += grams }
  @book.uncovered = @short.map((haul, grams) => {
    Catch { boat: haul.boat, stock: haul.stock, kg: Kg.units(grams), accidental: haul.accidental }
  })

  settled = settle(@book)
  for cover in settled.own { @note(cover.entry()) }
  for loan in settled.loans { @note(loan.entry()) }
  @short = Map.of(settled.uncovered, each => (each.haul(), each.kg.units))
  @book = Book { ..next_book(@book, settled), record: [] }
  settled
}

fn Model.line(self, boat: Name, stock: Stock) -> StockLine {
  covers = @rows.filter(row => row.boat == boat and row.stock == stock)
  hauls = [false, true].map(accidental => Haul { boat, stock, accidental })
  loans = @rows.filter(row => row.lender == boat and row.from == stock)
  held = @book.holdings.filter(row => row.boat == boat and row.stock == stock)
  StockLine {
    boat,
    stock,
    caught: Kg.units(hauls.sum(haul => @grams_caught(haul))),
    own: Kg.units(covers.filter(row => row.lender is none).sum(row => row.kg.units)),
    borrowed: Kg.units(covers.filter(row => row.lender is not none).sum(row => row.kg.units)),
    uncovered: Kg.units(hauls.sum(haul => @short.get(haul) else 0)),
    lent: Quota.units(loans.sum(row => row.kg.units * row.rate.units)),
    left: Quota.units(held.sum(row => row.kg.units)),
  }
}

fn Model.balance(self, boat: Name) -> Balance {
  earned = @rows.filter(row => row.lender == boat).sum(row => (row.fee else 0).units)
  charged = @rows.filter(row => row.boat == boat).sum(row => (row.fee else 0).units)
  Balance {
    boat,
    earnings: Money.units(earned),
    charges: Money.units(charged),
    balance: SignedMoney.units(earned - charged),
  }
}

fn are_same(rows: [Entry], others: [Entry]) -> Bool {
  rows.size == others.size and rows.all(row => others.has(row)) and others.all(row => rows.has(row))
}

// The book goes through JSON each night. A correction that's refused is left out.
test "a year of corrections matches the model" (mornings: [Morning; 4]) {
  var real = Book {}, model = Model {}
  for morning in mornings {
    morning.prepare(edit real)
    morning.prepare(edit model.book)
    real.landings = morning.landings.map(each => each.landing())
    for each in morning.landings {
      model.landed.get_or_insert(each.haul(), 0) += each.live_grams()
    }

    var grams = List<Haul>()
    for each in morning.corrections {
      real.corrections.push(each.landing())
      total = grams.count(haul => haul == each.haul()) + each.live_grams()
      caught = model.grams_caught(each.haul())
      if total <= caught {
        grams.grow_by(each.live_grams(), each.haul())
      } else {
        expect settle(real) fails Problem.more_than_caught(_, corrected, had)
          and corrected.units == total
          and had.units == caught
        _ = real.corrections.pop()
      }
    }

    settled = settle(real)
    expect are_same(settled.undone, model.correct(grams))
    expect Settlement { ..settled, undone: [] } == model.settle_rest()

    year = statement(real, settled)
    lines = Boat.all
      .flat_map(boat => Fish.all.map(fish => model.line(boat.label, fish.stock)))
      .filter(line => line.caught > 0 or line.lent > 0 or line.left > 0)
    expect year.lines == lines
    expect year.balances == Set.of(lines.map(line => line.boat)).map(boat => model.balance(boat))

    real = json.decode_strict<Book>(json.encode(next_book(real, settled)))
    expect are_same(real.record, model.rows) and Book { ..real, record: [] } == model.book
  }
}
