// The year's own covers and loans, which each book hands on to the next.
import ./stocks { Name, Stock }
import ./units { Kg, Money, Price, Rate }

// `kg` of a boat's catch of `stock`, covered by quota of the stock `from`. Only a loan has the last
// three fields.
pub data Entry {
  boat: Name,
  stock: Stock,
  accidental: Bool = false,
  kg: Kg,
  from: Stock,
  rate: Rate,
  lender: Name? = none,
  price: Price? = none,
  fee: Money? = none,
}

// The boat whose quota it was.
pub fn Entry.holder(self) -> Name { @lender else @boat }

// Today's conversions and highest prices don't come into it, since the row may be older than they.
pub spec fn Entry.is_sound(self) -> Bool {
  @kg > 0
    and (@lender is none) == (@price is none)
    and (@lender is none) == (@fee is none)
    and if @from == @stock { @rate == 1 }
}

pub table Fault  | message: Str {
  no_weight      | "has no weight"
  part_of_a_loan | "must have all of lender, price and fee, or none of them"
  own_rate       | "covers a stock by itself at a rate other than 1"
}

pub fn Entry.fault(self) -> Fault? {
  claim (result is none) == @is_sound()

  if @kg == 0 { return :no_weight }
  if (@lender is none) != (@price is none) or (@lender is none) != (@fee is none) {
    return :part_of_a_loan
  }

  if @from == @stock and @rate != 1 { return :own_rate }
  none
}
