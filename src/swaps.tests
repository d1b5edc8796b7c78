// What holds for a boat's swaps and the pool's alike. swap_order.tests compares both with a model.
import ./fixtures { cod, converts, holds, lands, ling, pool_of, saithe }
import ./settlement { settle }
import ./units { Price, Quota, Rate }

table Bargain | rate: Rate {
  fifth       | 0.2
  quarter     | 0.25
  most        | 0.8
}

type Tenths = Int where 0 <= it <= 9

// Each stock's quota just covers its own catch, with some tenths of a gram over. Nobody holds eel.
test "with only slivers to spare, tonnes of catch stay on their own stocks' quota" (
  over: [Tenths; 3],
  rates: [[Bargain; 4]; 3],
) {
  holder = each("Ada", "Pia")
  stocks = [cod, ling, saithe, Stock { species: "eel", area: "4a" }]
  var book = pool_of(List.filled_by(3, at => {
    (holds(holder, stocks[at], Quota.units(1_000_000_000_000 + 100 * over[at])), Price(1))
  }))

  book.landings = stocks[..].map(stock => lands("Ada", stock, 1_000_000))
  for from, row in rates {
    for to, bargain in row {
      if from != to {
        book.conversions.push(converts(stocks[from], stocks[to], bargain.rate))
      }
    }
  }

  settled = settle(book)
  covers = settled.own + settled.loans.map(loan => loan.cover)
  expect covers.filter(cover => cover.from != cover.stock and cover.kg >= 1) == []
}
