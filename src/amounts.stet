// Weights, percentages and money. All of them are exact, and money is only rounded to be printed.
import big

pub type Kilograms = Decimal(3)
pub type Weight = Kilograms where it >= 0

pub type Percentage = Decimal(4)
pub type Percent = Percentage where 0 <= it <= 100

// A price or a labor rate, as it's written in a file. A negative price is a disposal fee.
pub type Rate = Decimal(4)

// How many carcasses a lot may have, and so how many can be cut alike.
pub const max_carcasses = 1_000_000
pub type Count = Int where 1 <= it <= max_carcasses

// Money is counted in ten-millionths, so that grams times a Rate is a whole number. That product
// can outgrow an Int.
pub data Money { units: big.Integer }

pub spec fn Money.exact(self) -> Int { @units.value() }

pub fn Money.zero() -> Money {
  claim result.exact() == 0

  Money { units: big.Integer.from_int(0) }
}

// What `weight` comes to at `rate` for each kilogram.
pub fn Money.for_weight(weight: Weight, rate: Rate) -> Money {
  claim result.exact() == weight.units * rate.units

  Money { units: big.Integer.from_int(weight.units).mul_int(rate.units) }
}

pub fn Money.flat(rate: Rate) -> Money {
  claim result.exact() == 1000 * rate.units

  Money { units: big.Integer.from_int(rate.units).mul_int(1000) }
}

pub fn Money.plus(self, other: Money) -> Money {
  claim result.exact() == @exact() + other.exact()

  Money { units: @units.add(other.units) }
}

pub fn Money.minus(self, other: Money) -> Money {
  claim result.exact() == @exact() - other.exact()

  Money { units: @units.sub(other.units) }
}

pub fn Money.times(self, count: Count) -> Money {
  claim result.exact() == count * @exact()

  Money { units: @units.mul_int(count) }
}

pub fn Money.exceeds(self, other: Money) -> Bool {
  claim result == (@exact() > other.exact())

  @units.compare(other.units) > 0
}

pub fn Money.is_zero(self) -> Bool {
  claim result == (@exact() == 0)

  @units.is_zero()
}

pub fn Money.text(self) -> Text { with_point(@cents(), 2) }

// Rounds to the nearest cent, with half a cent going away from zero.
fn Money.cents(self) -> big.Integer {
  spec error = 100_000 * result.value() - @exact()
  claim if @exact() >= 0 { -50_000 < error <= 50_000 } else { -50_000 <= error < 50_000 }

  @units.div_rounded(big.Integer.from_int(100_000), :half_up) else panic("the divisor isn't zero")
}

// Shows two decimal places, or as many more as the rate has.
pub fn rate_text(rate: Rate) -> Text { rate.text().trim_suffix("0").trim_suffix("0").with_commas() }

// This takes grams, since the total of several Weights may not fit in one.
pub fn kilograms_text(grams: i128) -> Text { with_point(big.Integer.from_i128(grams), 3) }

pub fn tenths_text(tenths: i128) -> Text { with_point(big.Integer.from_i128(tenths), 1) }

fn with_point(units: big.Integer, places: Int) -> Text {
  digits = units.magnitude.decimal().pad_start(places + 1, '0')
  point = digits.size - places
  sign = if units.negative { "-" } else { "" }
  "{sign}{digits[..point]}.{digits[point..]}".with_commas()
}
