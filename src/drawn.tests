// What the tests draw their books from. There are few of each thing, so that rows often compete.
import ./book { Book, Conversion, Landing }
import ./covers { Cover }
import ./fixtures { cod, converts, hake, hands, holds, lands, ling, offers, saithe, southern_cod }
import ./stocks { Name, Stock }
import ./units { Kg, Quota, Rate }

// In order of name.
pub table Boat | label: Name {
  ada          | "Ada"
  bea          | "Bea"
  pia          | "Pia"
  una          | "Una"
}

// In order of stock.
pub table Fish | stock: Stock {
  cod          | cod
  southern_cod | southern_cod
  hake         | hake
  ling         | ling
  saithe       | saithe
}

// A book with few rows draws from fewer, so that they compete as often.
pub type BoatOfThree = Boat where it != :bea
pub type FishOfFour = Fish where it != :southern_cod
pub type FishOfThree = Fish where it != :hake and it != :saithe

pub type Tonnes = Int where 0 <= it <= 9

// An ordinary rate.
pub type Thousandths = Int where 500 <= it <= 3000

// If each rate is the ratio of two stocks' worths, a point of any quota covers a point of any catch
// that it may. So no arrangement wastes quota, or leaves part of a gram.
pub table Worth | kg_per_point: Int {
  low           | 4
  middle        | 2
  high          | 1
}

// `worths` has an item for each fish.
pub fn rule_by_worth(from: Fish, to: Fish, worths: [Worth]) -> Conversion {
  rate = Rate.units(1000 * worths[Int(from)].kg_per_point / worths[Int(to)].kg_per_point)
  converts(from.stock, to.stock, rate)
}

// Leaves out what would get a book refused: a rule from a stock to itself, or a pair's second rule.
pub fn usable(rules: [Conversion]) -> List<Conversion> {
  var pairs = Set<(Stock, Stock)>(), kept = List<Conversion>()
  for rule in rules {
    if rule.from != rule.to and pairs.add((rule.from, rule.to)) { kept.push(rule) }
  }

  kept
}

pub fn ordinary_rules(rules: [(Fish, Fish, Thousandths)]) -> List<Conversion> {
  usable(rules.map(((from, to, rate)) => converts(from.stock, to.stock, Rate.units(rate))))
}

// Three boats that hand each other quota.
pub data Traders {
  held: [(BoatOfThree, FishOfFour, Tonnes, Bool); 12],
  landed: [(BoatOfThree, FishOfFour, Tonnes, Bool); 9],
  rules: [(FishOfFour, FishOfFour, Thousandths); 6],
  handed: [(BoatOfThree, BoatOfThree, FishOfFour, Tonnes); 9],
}

pub fn Traders.book(self) -> Book {
  rules = @rules.map(((from, to, rate)) => converts(from.stock, to.stock, Rate.units(rate)))
  var book = Book { conversions: usable(rules) }
  for (boat, fish, tonnes, is_offered) in @held {
    book.holdings.push(holds(boat.label, fish.stock, Quota(1000 * tonnes)))
    if is_offered {
      book.offers.push(offers(boat.label, fish.stock, Quota(1000 * tonnes), 1))
    }
  }

  for (boat, fish, tonnes, accidental) in @landed {
    book.landings.push(Landing { ..lands(boat.label, fish.stock, Kg(1000 * tonnes)), accidental })
  }

  for (lender, boat, fish, tonnes) in @handed {
    if lender != boat {
      book.handovers.push(hands(lender.label, boat.label, fish.stock, Quota(1000 * tonnes)))
    }
  }

  book
}

// The stocks of quota that could cover one of the shortages, or take over one of the covers from
// quota that could. Catch is covered in whole grams, so a cover of less than `enough` may be too
// little to take over.
pub fn useful_quota(book: Book, shortages: [Stock], covers: [Cover], enough: Kg) -> Set<Stock> {
  var catches = Set.of(shortages), useful = Set<Stock>()
  for _ in Fish.all {
    useful.add_all(catches)
    useful.extend(book.conversions.filter(rule => catches.has(rule.to)).map(rule => rule.from))
    for cover in covers {
      if useful.has(cover.from) and cover.kg >= enough { catches.add(cover.stock) }
    }
  }

  useful
}
