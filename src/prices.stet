// The company's price list. A line has a panel's code or `*`, a cell's price at each severity, and
// perhaps the least charge for the panel and the cost of replacing it:
//
//     LFD 12.50 25 60 min 90 max 400
//     *   10 20 45.05
import ./money { Amount, cents_named }
import ./scheme { Scheme }
import ./source { Line, Mistake, Place, Word }

// What damage to one panel costs. There's a price for each severity, from the lightest.
pub data Rates { per_cell: List<Amount>, min: Amount?, max: Amount? }

// A line of the list. Its panel is a position in the scheme's list, or none for `*`.
data Entry { panel: Size?, rates: Rates }

spec fn panel_named(word: Word, scheme: Scheme) -> Int? {
  scheme.panels.find_where(panel => panel.code.equals_no_case_ascii(word.text))
}

// The line is for the panel, or for `*` if that's none.
spec fn is_for(line: Line, panel: Int?, scheme: Scheme) -> Bool {
  word = line.words.first() else return false
  if word.text == "*" {
    panel is none
  } else {
    panel is not none and panel_named(word, scheme) == panel
  }
}

// The panel's own line, or else the one for `*`.
spec fn serves(line: Line, panel: Int, lines: [Line], scheme: Scheme) -> Bool {
  is_for(line, panel, scheme)
    or (is_for(line, none, scheme) and every other in lines { not is_for(other, panel, scheme) })
}

spec fn cents_at(line: Line, at: Int) -> Int? { cents_named((try line.words.get(at)).text) }

spec fn says_min(line: Line, at: Int) -> Bool {
  line.words.get(at) is some(keyword) and keyword.text.lower_ascii() == "min"
}

spec fn gives_rates(line: Line, rates: Rates, severities: Int) -> Bool {
  min_at = severities + 1
  max_at = if says_min(line, min_at) { min_at + 2 } else { min_at }
  rates.per_cell.size == severities
    and (every rank, price in rates.per_cell { cents_at(line, rank + 1) == price.value() })
    and (rates.min is not none) == says_min(line, min_at)
    and (if rates.min is some(least) { cents_at(line, min_at + 1) == least.value() })
    and if rates.max is some(most) {
      cents_at(line, max_at + 1) == most.value()
    } else {
      line.words.size == max_at
    }
}

spec fn has_prices(line: Line, count: Int) -> Bool {
  every at in 1..count + 1 {
    cents_at(line, at) is some(price) and (at == 1 or (cents_at(line, at - 1) else 0) <= price)
  }
}

// The rest of the line is nothing, or a max of at least `least` cents.
spec fn ends_with_any_max(line: Line, at: Int, least: Int) -> Bool {
  keyword = line.words.get(at) else return true
  keyword.text.lower_ascii() == "max"
    and cents_at(line, at + 1) is some(most)
    and least <= most
    and line.words.size == at + 2
}

spec fn ends_well(line: Line, at: Int) -> Bool {
  if not says_min(line, at) { return ends_with_any_max(line, at, 0) }
  cents_at(line, at + 1) is some(least) and ends_with_any_max(line, at + 2, least)
}

spec fn is_valid_entry(line: Line, above: [Line], scheme: Scheme) -> Bool {
  word = line.words.first() else return false
  panel = if word.text == "*" { none } else { panel_named(word, scheme) }
  is_for(line, panel, scheme)
    and (every other in above { not is_for(other, panel, scheme) })
    and has_prices(line, scheme.severities.size)
    and ends_well(line, scheme.severities.size + 1)
}

spec fn is_valid_line(line: Line, above: [Line], scheme: Scheme) -> Bool {
  line.flaw is none and (line.words.is_empty() or is_valid_entry(line, above, scheme))
}

spec fn are_valid_before(lines: [Line], end: Int, scheme: Scheme) -> Bool {
  require 0 <= end <= lines.size

  every at in 0..end { is_valid_line(lines[at], lines[..at], scheme) }
}

spec fn gives_entry(line: Line, entry: Entry, scheme: Scheme) -> Bool {
  is_for(line, entry.panel, scheme) and gives_rates(line, entry.rates, scheme.severities.size)
}

spec fn are_entries_of(entries: [Entry], lines: [Line], scheme: Scheme) -> Bool {
  (every entry in entries {
    any line in lines { gives_entry(line, entry, scheme) }
  })
    and every line in lines {
      line.words.is_empty() or any entry in entries { gives_entry(line, entry, scheme) }
    }
}

// Returns the rates of each of the scheme's panels, in its order.
pub fn parse(lines: [Line], scheme: Scheme) -> List<Rates> {
  // Each panel has the prices, min and max that are on its own line, or else on that of `*`.
  claim if succeeds {
    result.size == scheme.panels.size and every panel, rates in result {
      any line in lines {
        serves(line, panel, lines, scheme) and gives_rates(line, rates, scheme.severities.size)
      }
    }
  }

  // A list is accepted exactly when each line is valid, and each panel has a line that serves it.
  claim succeeds
    == (are_valid_before(lines, lines.size, scheme) and every panel in 0..scheme.panels.size {
      any line in lines { serves(line, panel, lines, scheme) }
    })

  // The mistake that's reported is on the first line that has one.
  claim if fails mistake {
    every at, line in lines {
      if are_valid_before(lines, at, scheme) and not is_valid_line(line, lines[..at], scheme) {
        line.has(mistake)
      }
    }
  }

  var entries = List<Entry>()
  for at, line in lines {
    invariant are_entries_of(entries, lines[..at], scheme) and are_valid_before(lines, at, scheme)

    if not line.words.is_empty() { entries.push(parse_entry(line, entries, scheme)) }
    line.refuse_flaw()
  }

  var all = List<Rates>()
  for at, panel in scheme.panels {
    invariant all.size == at and every done, rates in all {
      any line in lines {
        serves(line, done, lines, scheme) and gives_rates(line, rates, scheme.severities.size)
      }
    }

    entry = entry_for(at, entries) else entry_for(none, entries) else {
      message = "panel {panel.code} has no prices, and there's no line for '*'"
      fail Mistake { place: Place { line: 1, column: 1 }, message }
    }

    all.push(entry.rates)
  }

  all
}

fn entry_for(panel: Size?, entries: [Entry]) -> read Entry? {
  entries.first_where(entry => entry.panel == panel)
}

fn parse_entry(line: Line, above: [Entry], scheme: Scheme) -> Entry {
  claim if succeeds {
    gives_entry(line, result, scheme)
      and (every other in above { other.panel != result.panel })
      and has_prices(line, scheme.severities.size)
      and ends_well(line, scheme.severities.size + 1)
  }

  claim if fails mistake { line.has(mistake) }
  claim if fails and line.flaw is none {
    not is_valid_entry(line, [], scheme) or any other in above { is_for(line, other.panel, scheme) }
  }

  word = line.words[0]
  panel = parse_panel(word, scheme)
  if entry_for(panel, above) is not none { fail word.mistake("{word.text} already has a line") }
  per_cell = parse_prices(line, scheme)
  after_prices = per_cell.size + 1
  least = parse_min(line, after_prices)
  most = parse_max(line, if least is none { after_prices } else { after_prices + 2 }, least)
  Entry { panel, rates: Rates { per_cell, min: least, max: most } }
}

fn parse_panel(word: Word, scheme: Scheme) -> Size? {
  if word.text == "*" { return none }
  panel = scheme.find_panel(word.text)
    else fail word.mistake("there's no panel {word.text} in the specification")
  panel
}

fn parse_prices(line: Line, scheme: Scheme) -> List<Amount> {
  claim succeeds == has_prices(line, scheme.severities.size)
  claim if succeeds {
    result.size == scheme.severities.size
      and every rank, price in result { cents_at(line, rank + 1) == price.value() }
  }

  claim if fails mistake { line.has(mistake) }

  var prices = List<Amount>()
  for rank, severity in scheme.severities {
    invariant prices.size == rank and has_prices(line, rank)
    invariant every done, price in prices { cents_at(line, done + 1) == price.value() }

    price = parse_amount(line, rank + 1, "the price for {severity.name}")
    if prices.last() is some(lighter) and price.is_below(lighter) {
      fail line.words[rank + 1].mistake("{price} is lower than the price before it, {lighter}")
    }

    prices.push(price)
  }

  prices
}

// Reads `min` and an amount, if that word comes next.
fn parse_min(line: Line, at: Size) -> Amount? {
  claim fails == (says_min(line, at) and cents_at(line, at + 1) is none)
  claim if succeeds {
    (result is not none) == says_min(line, at)
      and if result is some(least) { cents_at(line, at + 1) == least.value() }
  }

  claim if fails mistake { line.has(mistake) }

  keyword = try line.words.get(at)
  if keyword.text.lower_ascii() != "min" { return none }
  parse_amount(line, at + 1, "the least charge for the panel")
}

// Reads the rest of the line, which is nothing, or else `max` and an amount that isn't below
// `least`.
fn parse_max(line: Line, at: Size, least: Amount?) -> Amount? {
  claim succeeds == ends_with_any_max(line, at, least?.value() else 0)
  claim if succeeds {
    if result is some(most) {
      cents_at(line, at + 1) == most.value()
    } else {
      line.words.size <= at
    }
  }

  claim if fails mistake { line.has(mistake) }

  keyword = try line.words.get(at)
  if keyword.text.lower_ascii() != "max" {
    fail keyword.mistake(
      if least is none {
        "expected 'min', 'max' or the end of the line, since each severity has its price"
      } else {
        "expected 'max' or the end of the line"
      }
    )
  }

  amount = parse_amount(line, at + 1, "the cost of replacing the panel")
  if least is some(lowest) and amount.is_below(lowest) {
    fail line.words[at + 1].mistake("{amount} is lower than this line's min, {lowest}")
  }

  if line.words.get(at + 2) is some(surplus) {
    fail surplus.mistake("expected the end of the line")
  }

  amount
}

fn parse_amount(line: Line, at: Size, meaning: Str) -> Amount {
  claim succeeds == (cents_at(line, at) is not none)
  claim if succeeds { cents_at(line, at) == result.value() }
  claim if fails mistake { line.has(mistake) }

  if at >= line.words.size and not line.is_cut_short {
    fail line.words[line.words.size - 1].mistake("the line ends without {meaning}")
  }

  word = line.word(at)
  Amount.read(word.text) else fail word.mistake("expected {meaning}, as in 12 or 12.50")
}
