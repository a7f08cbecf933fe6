// The kinds of number that the simulation works in. None of them can be infinite or NaN.

// A number of fish or a weight. Fish are counted in fractions, as is usual in stock models.
pub type Amount = F64 where 0.0 <= it <= F64.max_value(), "must be 0 or more"

pub type Positive = F64 where 0.0 < it <= F64.max_value(), "must be more than 0"

pub type Share = F64 where 0.0 <= it <= 1.0, "must be from 0 to 1"

// The greatest share of trials that may collapse. It's a decimal so that 29 of 100 is exactly 0.29.
pub type Limit = Decimal(9) where 0 <= it <= 1, "must be from 0 to 1"

// A number of years, trials or surveys, or a position among them that's counted from 1.
pub type Count = Int where it >= 1, "must be 1 or more"

// The scenario's numbers led to a result that a float can't hold.
pub data TooLarge {}

// Checks the result of a sum or a product that could have overflowed.
pub fn checked(number: F64) -> Amount {
  require not (number < 0.0)

  Amount.of(number) else fail TooLarge {}
}

expect checked(2.5) == 2.5
expect checked(F64.infinity()) fails TooLarge {}
expect checked(F64.nan()) fails TooLarge {}
