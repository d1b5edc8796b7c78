// The quantities that the pool works in. All are exact decimals.

// A weight of fish, to the gram.
pub type Kg = Decimal(3) where it >= 0, "can't be negative"

// Kilograms of quota. It has the places of a Kg times a Rate, so spending quota never rounds.
pub type Quota = Decimal(6) where it >= 0, "can't be negative"

// Kilograms of quota that it takes to cover a kilogram of catch.
pub type Rate = Decimal(3) where it > 0, "must be above 0"

// Kilograms of live fish for each kilogram of gutted fish.
pub type Factor = Decimal(4) where it >= 1, "must be at least 1"

// Money for each kilogram of quota.
pub type Price = Decimal(4) where it >= 0, "can't be negative"

pub type Money = Decimal(2) where it >= 0, "can't be negative"

// A balance, which is negative for a boat that owes.
pub type SignedMoney = Decimal(2)

// A weight or an amount of money that 64 bits can't hold.
pub data TooLarge {}

TooLarge is Shown {
  fn text(self) -> Text { "the amounts are too large to add up" }
}

// Nothing up to these amounts is too large. They only say what's proved, and more isn't refused for
// passing them. The weights are ten million tonnes, several times what any harbor lands in a year.
pub const safe_catch: Kg = 10_000_000_000
pub const safe_quota: Quota = 10_000_000_000
pub const safe_price: Price = 1_000_000

// Rounds up to the gram, so that no fish goes uncounted.
pub fn live_weight(gutted: Kg, factor: Factor) -> Kg {
  claim if gutted.units * factor.units <= safe_catch.units * 10_000 { succeeds }
  claim if succeeds {
    0 <= result.units * 10_000 - gutted.units * factor.units < 10_000
  }

  gutted.mul(factor, :ceiling) else fail TooLarge {}
}

// The most whole grams that this quota covers.
pub fn Quota.covers(self, rate: Rate) -> Kg { Kg.units(@units / rate.units) }

// The quota that it takes to cover this weight.
pub fn Kg.costs(self, rate: Rate) -> Quota { Quota.units(@units * rate.units) }

// Rounds to the nearest cent, and a tie to the even one.
pub fn fee(quota: Quota, price: Price) -> Money {
  claim if quota <= safe_quota and price <= safe_price { succeeds }
  claim if succeeds { is_fee_for(result, quota, price) }

  Money.units(quota.units.mul_div(price.units, 100_000_000, :half_even) else fail TooLarge {})
}

// The fee is within half a cent of the quota times the price.
pub spec fn is_fee_for(amount: Money, quota: Quota, price: Price) -> Bool {
  -50_000_000 <= amount.units * 100_000_000 - quota.units * price.units <= 50_000_000
}

expect fee(12.5, 1.2) == 15
expect fee(0.025, 1) == 0.02 and fee(0.035, 1) == 0.04
expect Quota(10).covers(3) == 3.333
expect Kg(3.333).costs(3) == 9.999
expect live_weight(100, 1.17) == 117
expect live_weight(0.001, 1.0001) == 0.002
expect live_weight(9_000_000_000_000_000, 2) fails TooLarge {}
