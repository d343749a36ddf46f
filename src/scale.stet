// The company's scale of severities, which runs from the lightest to the worst, and the rules that
// its codes and names have to keep.
import big { Nat }
import ./source { Word }

pub data Severity { code: Text, name: Text }

// The report and the bill call a severity by its name alone, so no two may read the same.
pub spec fn have_own_names(severities: [Severity]) -> Bool {
  every at, severity in severities {
    every earlier in 0..at { severities[earlier].name != severity.name }
  }
}

// The value of a code that's all digits.
pub spec fn number_named(code: [u8]) -> Int? {
  if code.size > 0 and every byte in code { '0' <= byte <= '9' } {
    value_of_digits(code, 10)
  } else {
    none
  }
}

pub spec fn numbers_of(severities: [Severity]) -> [Int?] {
  severities.map(severity => number_named(severity.code))
}

// Each number is above all that come before it, or each is below them. So a scale's numbers never
// disagree about which damage is worse.
pub spec fn run_one_way(numbers: [Int?]) -> Bool { all_go(numbers, 1) or all_go(numbers, -1) }

spec fn all_go(numbers: [Int?], direction: Int) -> Bool {
  every at in 0..numbers.size {
    every earlier in 0..at {
      if numbers[earlier] is some(from) and numbers[at] is some(to) {
        (to - from).sign() == direction
      }
    }
  }
}

// Fails if a severity already has the name, which begins with this word.
pub fn refuse_repeated_name(severities: [Severity], name: Str, start: Word) {
  claim succeeds == every other in severities { other.name != name }
  claim if fails mistake { start.has(mistake) }

  namesake = severities.first_where(other => other.name == name) else return
  fail start.mistake("severity {namesake.code} is already named '{name}'")
}

// Fails if the code is a number that can't come next on the scale. The numbers so far run one way,
// so the last two show which.
pub fn refuse_out_of_order(severities: [Severity], code: Word) {
  proved require run_one_way(numbers_of(severities))
  claim succeeds == run_one_way(numbers_of(severities) + [number_named(code.text)])
  claim if fails mistake { code.has(mistake) }

  if not is_number(code.text) { return }
  at = severities.find_last_where(severity => is_number(severity.code)) else return
  last = severities[at].code
  step = compare_numbers(code.text, last)
  if step == 0 {
    fail code.mistake("severity {code.text} is the same number as {last}")
  }

  earlier = severities[..at].find_last_where(severity => is_number(severity.code)) else return
  direction = compare_numbers(last, severities[earlier].code)
  if step != direction {
    way = if direction > 0 { "rising" } else { "falling" }
    fail code.mistake("severity {code.text} comes after {last}, but the numbers have to keep {way}")
  }
}

fn is_number(code: Str) -> Bool {
  claim result == (number_named(code) is not none)

  code.size > 0 and code.bytes.all(byte => byte.is_digit())
}

// Returns -1, 0 or 1 as the first number is below, equal to or above the second, at any length.
fn compare_numbers(first: Str, second: Str) -> Int {
  claim number_named(first) is some(a)
    and number_named(second) is some(b)
    and result == (a - b).sign()

  parse_number(first).compare(parse_number(second))
}

fn parse_number(digits: Str) -> Nat {
  Nat.parse_decimal(digits, max_digits: digits.size) else panic("the code is all digits")
}

// Digits have no capitals, so a code is the same number as it's written and as it's kept.
pub proof fn same_number(first: [u8], second: [u8]) {
  require first.equals_no_case_ascii(second)
  claim number_named(first) == number_named(second)
}
