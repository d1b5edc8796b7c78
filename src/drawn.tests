// What the tests draw their books from. There are few of each thing, so that rows often compete.
import ./book { Book, Conversion }
import ./covers { Cover }
import ./fixtures { cod, converts, hake, ling, saithe, southern_cod }
import ./stocks { Name, Stock }
import ./units { Kg, Rate }

// In order of name.
pub table Boat | label: Name {
  ada          | "Ada"
  bea          | "Bea"
  pia          | "Pia"
  una          | "Una"
}

// In order of stock.
pub table Fish | stock: Stock {
  cod          | cod
  southern_cod | southern_cod
  hake         | hake
  ling         | ling
  saithe       | saithe
}

// A book with few rows draws from fewer, so that they compete as often.
pub type BoatOfThree = Boat where it != :bea
pub type FishOfFour = Fish where it != :southern_cod
pub type FishOfThree = Fish where it != :hake and it != :saithe

pub type Tonnes = Int where 0 <= it <= 9

// An ordinary rate.
pub type Thousandths = Int where 500 <= it <= 3000

// If each rate is the ratio of two stocks' worths, a point of any quota covers a point of any catch
// that it may. So no arrangement wastes quota, or leaves part of a gram.
pub table Worth | kg_per_point: Int {
  low           | 4
  middle        | 2
  high          | 1
}

// `worths` has an item for each fish.
pub fn rule_by_worth(from: Fish, to: Fish, worths: [Worth]) -> Conversion {
  rate = Rate.units(1000 * worths[Int(from)].kg_per_point / worths[Int(to)].kg_per_point)
  converts(from.stock, to.stock, rate)
}

// Leaves out what would get a book refused: a rule from a stock to itself, or a pair's second rule.
pub fn usable(rules: [Conversion]) -> List<Conversion> {
  var pairs = Set<(Stock, Stock)>(), kept = List<Conversion>()
  for rule in rules {
    if rule.from != rule.to and pairs.add((rule.from, rule.to)) { kept.push(rule) }
  }

  kept
}

pub fn ordinary_rules(rules: [(Fish, Fish, Thousandths)]) -> List<Conversion> {
  usable(rules.map(((from, to, rate)) => converts(from.stock, to.stock, Rate.units(rate))))
}

// The stocks of quota that could cover one of the shortages, or take over one of the covers from
// quota that could. Catch is covered in whole grams, so a cover of less than `enough` may be too
// little to take over.
pub fn useful_quota(book: Book, shortages: [Stock], covers: [Cover], enough: Kg) -> Set<Stock> {
  var catches = Set.of(shortages), useful = Set<Stock>()
  for _ in Fish.all {
    useful.add_all(catches)
    useful.extend(book.conversions.filter(rule => catches.has(rule.to)).map(rule => rule.from))
    for cover in covers {
      if useful.has(cover.from) and cover.kg >= enough { catches.add(cover.stock) }
    }
  }

  useful
}
