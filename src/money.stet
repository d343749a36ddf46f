// Amounts of money, which are exact at any size.
import big { Nat }

pub data Amount { cents: Nat }

pub spec fn Amount.value(self) -> Int { @cents.value() }

spec fn are_digits(text: [u8]) -> Bool {
  text.size > 0 and every byte in text { '0' <= byte <= '9' }
}

// The cents that a text such as 12 or 12.50 means, if it's an amount.
pub spec fn cents_named(text: [u8]) -> Int? {
  (whole, after_point) = text.cut('.')
  if not are_digits(whole) { return none }
  fraction = after_point else return 100 * value_of_digits(whole, 10)
  if fraction.size != 2 or not are_digits(fraction) { return none }
  100 * value_of_digits(whole, 10) + value_of_digits(fraction, 10)
}

// How an amount is written, which reads back as the same amount.
pub spec fn amount_text(amount: Amount) -> [u8] {
  claim cents_named(result) == amount.value()

  cents = amount.value()
  fraction = [u8('0' + cents % 100 / 10), u8('0' + cents % 10)]
  proof decimal_back(cents / 100)
  proof cut_join(decimal(cents / 100), '.', fraction)
  decimal(cents / 100) + "." + fraction
}

pub Amount is Shown {
  fn text(self) -> Text {
    claim result == amount_text(self)

    parts = @cents.div_rem(Nat.from_u64(100)) else panic("100 isn't zero")
    "{parts.quotient.decimal()}.{parts.remainder.decimal().pad_start(2, '0')}"
  }
}

pub Amount is FromText {
  misfit = "must be an amount, as in 12 or 12.50"

  // Reads digits, optionally followed by a point and exactly two digits.
  fn read(text: Str) -> Amount? {
    claim (result is none) == (cents_named(text) is none)
    claim if result is some(amount) { cents_named(text) == amount.value() }

    (whole, after_point) = text.cut('.')
    fraction = after_point else "00"
    if fraction.size != 2 { return none }
    units = try Nat.parse_decimal(whole, max_digits: whole.size)
    Amount { cents: units.mul(Nat.from_u64(100)).add(try Nat.parse_decimal(fraction)) }
  }
}

pub fn Amount.zero() -> Amount { Amount { cents: Nat.zero() } }

pub fn Amount.plus(self, other: Amount) -> Amount { Amount { cents: @cents.add(other.cents) } }

// Returns none if the other amount is greater.
pub fn Amount.minus(self, other: Amount) -> Amount? {
  Amount { cents: try @cents.checked_sub(other.cents) }
}

pub fn Amount.times(self, count: Nat) -> Amount { Amount { cents: @cents.mul(count) } }

pub fn Amount.is_below(self, other: Amount) -> Bool { @cents.compare(other.cents) < 0 }
