// Amounts of money, which are exact at any size.
import big { Nat }

pub data Amount { cents: Nat }

pub Amount is Shown {
  fn text(self) -> Text {
    parts = @cents.div_rem(Nat.from_u64(100)) else panic("100 isn't zero")
    "{parts.quotient.decimal()}.{parts.remainder.decimal().pad_start(2, '0')}"
  }
}

pub Amount is FromText {
  misfit = "must be an amount, as in 12 or 12.50"

  // Reads digits, optionally followed by a point and exactly two digits.
  fn read(text: Str) -> Amount? {
    (whole, after_point) = text.cut('.')
    fraction = after_point else "00"
    if fraction.size != 2 { return none }
    units = try Nat.parse_decimal(whole, max_digits: whole.size)
    Amount { cents: units.mul(Nat.from_u64(100)).add(try Nat.parse_decimal(fraction)) }
  }
}

pub fn Amount.zero() -> Amount { Amount { cents: Nat.zero() } }

pub fn Amount.plus(self, other: Amount) -> Amount { Amount { cents: @cents.add(other.cents) } }

// Returns none if the other amount is greater.
pub fn Amount.minus(self, other: Amount) -> Amount? {
  Amount { cents: try @cents.checked_sub(other.cents) }
}

pub fn Amount.times(self, count: Nat) -> Amount { Amount { cents: @cents.mul(count) } }

pub fn Amount.is_below(self, other: Amount) -> Bool { @cents.compare(other.cents) < 0 }
