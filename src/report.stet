// A settlement or a statement as tables, for people to read.
import unicode { Align }
import ./book { Catch, Conversion, Handover, Holding }
import ./covers { Cover, Loan }
import ./payments { Payment }
import ./record { Entry }
import ./settlement { Settlement }
import ./statements { Balance, Statement, StockLine }
import ./stocks { Stock }
import ./units { Money, Price, Quota }

pub fn render(settled: Settlement) -> Text {
  sections: List<Text> = [
    section(
      "Covered by own quota",
      [:boat, :stock, :live, :from, :quota],
      settled.own.map(cover_row),
    ),
    section(
      "Loans",
      [:borrower, :stock, :live, :from, :quota, :lender, :price, :fee],
      settled.loans.map(loan_row),
    ),
    section("Uncovered", [:boat, :stock, :live], settled.uncovered.map(catch_row)),
    section("Lenders earn", [:boat, :amount], settled.earnings.map(payment_row)),
    section("Borrowers owe", [:boat, :amount], settled.charges.map(payment_row)),
    section("Quota left", [:boat, :from, :quota], settled.remaining.map(holding_row)),
  ]

  var opening = List<Text>()
  if not settled.undone.is_empty() {
    opening.push(
      section(
        "Undone by corrections",
        [:boat, :stock, :live, :from, :quota, :lender, :price, :refund],
        settled.undone.map(undone_row),
      )
    )
  }

  if not settled.handed_over.is_empty() {
    opening.push(
      section("Handed over", [:lender, :boat, :from, :quota], settled.handed_over.map(handover_row))
    )
  }

  (opening + sections).join("\n")
}

pub fn render_statement(year: Statement) -> Text {
  [
    section(
      "Catch and quota so far this year",
      [:boat, :any_stock, :live, :own, :borrowed, :uncovered, :lent, :left],
      year.lines.map(line_row),
    ),
    section("Balances", [:boat, :earnings, :charges, :balance], year.balances.map(balance_row)),
  ].join("\n")
}

table Column | heading: Str | align: Align {
  boat       | "Boat"       | :left
  borrower   | "Borrower"   | :left
  lender     | "Lender"     | :left
  stock      | "Catch"      | :left
  live       | "Live kg"    | :right
  from       | "Quota"      | :left
  quota      | "Quota kg"   | :right
  price      | "Price"      | :right
  fee        | "Fee"        | :right
  refund     | "Refund"     | :right
  amount     | "Amount"     | :right
  any_stock  | "Stock"      | :left
  own        | "Own quota"  | :right
  borrowed   | "Borrowed"   | :right
  uncovered  | "Uncovered"  | :right
  lent       | "Quota lent" | :right
  left       | "Quota left" | :right
  earnings   | "Earnings"   | :right
  charges    | "Charges"    | :right
  balance    | "Balance"    | :right
}

fn section(title: Str, columns: [Column], rows: [List<Text>]) -> Text {
  if rows.is_empty() { return "{title}: none\n" }

  headings = columns.map(column => Text(column.heading))
  "{title}\n" + unicode.format_table([headings] + rows, columns.map(column => column.align))
}

fn cover_row(cover: Cover) -> List<Text> {
  [
    cover.boat,
    label(cover.stock, cover.accidental),
    "{cover.kg}",
    "{cover.from}",
    quota_text(cover.quota),
  ]
}

fn loan_row(loan: Loan) -> List<Text> {
  cover_row(loan.cover) + loan_cells(loan.lender, loan.price, loan.fee)
}

fn undone_row(row: Entry) -> List<Text> {
  route = Conversion { from: row.from, to: row.stock, rate: row.rate }
  cells = cover_row(Cover.new(row.haul(), route, row.kg))
  (some(lender), some(price)) = (row.lender, row.price) else return cells
  cells + loan_cells(lender, price, row.paid())
}

fn loan_cells(lender: Str, price: Price, fee: Money) -> List<Text> {
  [Text(lender), "{price}".trim_suffix("00"), "{fee}"]
}

fn handover_row(row: Handover) -> List<Text> {
  [row.lender, row.boat, "{row.stock}", quota_text(row.kg)]
}

fn catch_row(each: Catch) -> List<Text> {
  [each.boat, label(each.stock, each.accidental), "{each.kg}"]
}

fn payment_row(each: Payment) -> List<Text> { [each.boat, "{each.amount}"] }

fn holding_row(each: Holding) -> List<Text> { [each.boat, "{each.stock}", quota_text(each.kg)] }

fn line_row(line: StockLine) -> List<Text> {
  [
    line.boat,
    "{line.stock}",
    "{line.caught}",
    "{line.own}",
    "{line.borrowed}",
    "{line.uncovered}",
    quota_text(line.lent),
    quota_text(line.left),
  ]
}

fn balance_row(each: Balance) -> List<Text> {
  [each.boat, "{each.earnings}", "{each.charges}", "{each.balance}"]
}

fn label(stock: Stock, accidental: Bool) -> Text {
  if accidental { "{stock} (accidental)" } else { "{stock}" }
}

// Only a conversion leaves parts of a gram, so most amounts don't need the last three places.
fn quota_text(quota: Quota) -> Text { "{quota}".trim_suffix("000") }

expect quota_text(1.5) == "1.500" and quota_text(0.0015) == "0.001500"
