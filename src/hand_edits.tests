// Compares handovers with what the cooperative did before: editing two holdings by hand.
//
// The model only gives `settle` books with no handovers. model.tests checks how those are settled.
import ./book { Book, Handover, Landing }
import ./covers { Cover }
import ./drawn { BoatOfThree, FishOfFour, Thousandths, Tonnes, usable, useful_quota }
import ./fixtures { cod, converts, hake, hands, holds, lands, ling, offers, saithe }
import ./settlement { Settlement, settle }
import ./units { Kg, Quota, Rate }

data Harbor {
  held: [(BoatOfThree, FishOfFour, Tonnes, Bool); 12],
  landed: [(BoatOfThree, FishOfFour, Tonnes, Bool); 9],
  rules: [(FishOfFour, FishOfFour, Thousandths); 6],
  handed: [(BoatOfThree, BoatOfThree, FishOfFour, Tonnes); 9],
}

fn Harbor.book(self) -> Book {
  rules = @rules.map(((from, to, rate)) => converts(from.stock, to.stock, Rate.units(rate)))
  var book = Book { conversions: usable(rules) }
  for (boat, fish, tonnes, is_offered) in @held {
    book.holdings.push(holds(boat.label, fish.stock, Quota(1000 * tonnes)))
    if is_offered {
      book.offers.push(offers(boat.label, fish.stock, Quota(1000 * tonnes), 1))
    }
  }

  for (boat, fish, tonnes, accidental) in @landed {
    book.landings.push(Landing { ..lands(boat.label, fish.stock, Kg(1000 * tonnes)), accidental })
  }

  for (lender, boat, fish, tonnes) in @handed {
    if lender != boat {
      book.handovers.push(hands(lender.label, boat.label, fish.stock, Quota(1000 * tonnes)))
    }
  }

  book
}

// What the lender would have left if the pool lent nothing is what it can give. If it gives any,
// its covers then stand, or else are made afresh after each edit.
fn settle_by_hand(book: Book, covers_stand: Bool) -> Settlement {
  var edited = Book { ..book, handovers: [] }, handed_over = List<Handover>(), own = List<Cover>()
  for row in book.handovers {
    alone = settle(Book { ..edited, offers: [] })
    left = alone.remaining.filter(each => each.boat == row.lender)
    kg: Quota = min(row.kg, left.first_where(each => each.stock == row.stock)?.kg else 0)
    if covers_stand and kg > 0 {
      own += alone.own.filter(each => each.boat == row.lender)
      edited.holdings = edited.holdings.filter(each => each.boat != row.lender) + left
      edited.landings.retain(each => each.boat != row.lender)
      edited.uncovered.retain(each => each.boat != row.lender)
      edited.uncovered += alone.uncovered.filter(each => each.boat == row.lender)
    }

    var owed = kg
    for edit each in edited.holdings {
      if each.boat == row.lender and each.stock == row.stock {
        taken: Quota = min(owed, each.kg)
        each.kg -= taken
        owed -= taken
      }
    }

    edited.holdings.push(holds(row.boat, row.stock, kg))
    handed_over.push(Handover { ..row, kg })
  }

  rest = settle(edited)
  Settlement { ..rest, own: own + rest.own, handed_over }
}

// Own covers are listed as they're made, which is the lenders' first.
fn sorted(settled: Settlement) -> Settlement {
  Settlement { ..settled, own: settled.own.sorted_by(cover => (cover.haul(), cover.from)) }
}

test "handovers match the edits, if no boat is handed quota after it has lent" (harbor: Harbor) {
  var book = harbor.book()
  book.handovers.retain(row => row.lender < row.boat)
  book.handovers.sort_by(row => row.lender[..])
  expect sorted(settle(book)) == sorted(settle_by_hand(book, covers_stand: true))
}

// Every rule covers cod, so nothing needs a swap, and these rates leave nothing to round.
test "handovers in any order match the edits, if they take no swaps or rounding" (harbor: Harbor) {
  book = Book {
    ..harbor.book(),
    conversions: [converts(ling, cod, 2), converts(saithe, cod, 0.5), converts(hake, cod, 1)],
  }

  expect sorted(settle(book)) == sorted(settle_by_hand(book, covers_stand: false))
}

test "a short boat hands over only quota that no arrangement could use for its shortage" (
  harbor: Harbor,
) {
  book = Book { ..harbor.book(), offers: [] }
  settled = settle(book)
  for row in settled.handed_over {
    shortages = settled.uncovered.filter(each => each.boat == row.lender).map(each => each.stock)
    covers = settled.own.filter(cover => cover.boat == row.lender)
    expect row.kg < 10 or not useful_quota(book, shortages, covers, enough: 10).has(row.stock)
  }
}

// At these rates, too little for a gram of catch can be kilograms of quota.
fn steepened(take book: Book, steep: [Bool]) -> Book {
  for at, edit rule in book.conversions {
    if steep[at] { rule.rate = Rate.units(10_001 * rule.rate.units) }
  }

  book
}

test "no catch is on converted quota while its boat has that stock left, or lends it to the pool" (
  harbor: Harbor,
  steep: [Bool; 6],
) {
  var book = each(harbor.book(), steepened(harbor.book(), steep))
  book.handovers.truncate(each(0, 9))
  settled = settle(book)
  for cover in settled.own.filter(each => each.from != each.stock) {
    left = settled.remaining.filter(row => row.boat == cover.boat and row.stock == cover.stock)
    lent =
      settled.loans.filter(loan => loan.lender == cover.boat and loan.cover.from == cover.stock)
    unused = Quota.units(left.sum(row => row.kg.units) + lent.sum(loan => loan.cover.quota.units))
    expect unused < 0.01
  }
}

test "leaving out the handovers that move nothing changes only their rows" (harbor: Harbor) {
  book = harbor.book()
  settled = settle(book)
  var moving = List<Handover>()
  for at, row in settled.handed_over {
    if row.kg > 0 { moving.push(book.handovers[at]) }
  }

  expect settle(Book { ..book, handovers: moving })
    == Settlement { ..settled, handed_over: settled.handed_over.filter(row => row.kg > 0) }
}
