// What quota and catch are counted by.
import unicode
import ./units { Price }

// Names are compared exactly, so a stray space, or another way to type the same letters, would
// make a second boat or species.
pub type Name = Text
  where not it.is_empty() and unicode.trim(it).size == it.size,
    "can't be blank, or begin or end with a space",
    is_plainly_typed(it), "can't have an invisible character, a special space or a separate accent"

fn is_plainly_typed(name: Str) -> Bool {
  name.bytes.all(byte => byte is ' '..='~')
    or (unicode.nfc(name) == name and not name.chars.any(is_hidden))
}

// The character looks like nothing, or like an ordinary space or a line break.
fn is_hidden(c: Char) -> Bool {
  match unicode.category(c) {
    :control | :line_separator | :paragraph_separator => true
    :space_separator => c != ' '
    else => unicode.is_default_ignorable(c)
  }
}

// A species in an area. It's written as in "cod/4a".
pub data Stock { species: Name, area: Name } where not species.has('/')

pub Stock is Ordered

pub Stock is Shown, FromText {
  misfit = "must be a species and an area, as in cod/4a, with no stray space, invisible character or separate accent"

  fn text(self) -> Text { "{@species}/{@area}" }

  fn read(text: Str) -> Stock? {
    (species, area) = text.cut('/')
    Stock { species: try Name.of(species), area: try Name.of(try area) }
  }
}

// One boat's catch of one stock. Accidental and targeted catch are counted apart.
pub data Haul { boat: Name, stock: Stock, accidental: Bool = false }

pub Haul is Ordered

// The values of `accidental`, in the order that a boat's own quota covers them. Targeted catch goes
// first, so that it's the accident that puts a boat over its limit.
pub const targeted_first = [false, true]

// One boat's quota for one stock.
pub data Account { boat: Name, stock: Stock }

pub Account is Ordered

// The quota that one boat offers at one price. A stock's cheapest lots sort first.
pub data Lot { stock: Stock, price: Price, boat: Name }

pub Lot is Ordered

pub fn Lot.account(self) -> Account { Account { boat: @boat, stock: @stock } }

test "a stock is a species and an area" {
  expect Stock.read("cod/4a") == Stock { species: "cod", area: "4a" }
  expect Stock.read("blå lange/4a") == Stock { species: "blå lange", area: "4a" }
  expect Stock.read("cod/4a/north") == Stock { species: "cod", area: "4a/north" }
  expect Stock.read(each("cod", "cod/", "/4a", "cod /4a", "cod/4a\u{a0}", "")) is none
}

test "a stock reads back from its text" (stock: Stock) { expect Stock.read("{stock}") == stock }
