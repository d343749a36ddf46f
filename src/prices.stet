// The company's price list. A line has a panel's code or `*`, a cell's price at each severity, and
// perhaps the cost of replacing the panel:
//
//     LFD 12.50 25 60 max 400
//     *   10 20 45.05
import ./money { Amount }
import ./scheme { Scheme }
import ./source { Line, Mistake, Place, Word }

// What damage to one panel costs. There's a price for each severity, from the lightest.
pub data Rates { per_cell: List<Amount>, max: Amount? }

// A line of the list. Its panel is a position in the scheme's list, or none for `*`.
data Entry { panel: Size?, rates: Rates }

// Returns the rates of each of the scheme's panels, in its order.
pub fn parse(lines: [Line], scheme: Scheme) -> List<Rates> {
  var entries = List<Entry>()
  for line in lines {
    if not line.words.is_empty() { entries.push(parse_entry(line, entries, scheme)) }
    line.refuse_flaw()
  }

  var all = List<Rates>()
  for at, panel in scheme.panels {
    entry = entry_for(at, entries) else entry_for(none, entries) else {
      message = "panel {panel.code} has no prices, and there's no line for '*'"
      fail Mistake { place: Place { line: 1, column: 1 }, message }
    }

    all.push(entry.rates)
  }

  all
}

fn entry_for(panel: Size?, entries: [Entry]) -> read Entry? {
  entries.first_where(entry => entry.panel == panel)
}

fn parse_entry(line: Line, above: [Entry], scheme: Scheme) -> Entry {
  word = line.words[0]
  panel = parse_panel(word, scheme)
  if entry_for(panel, above) is not none { fail word.mistake("{word.text} already has a line") }
  per_cell = parse_prices(line, scheme)
  Entry { panel, rates: Rates { per_cell, max: parse_max(line, per_cell.size + 1) } }
}

fn parse_panel(word: Word, scheme: Scheme) -> Size? {
  if word.text == "*" { return none }
  panel = scheme.find_panel(word.text)
    else fail word.mistake("there's no panel {word.text} in the specification")
  panel
}

fn parse_prices(line: Line, scheme: Scheme) -> List<Amount> {
  var prices = List<Amount>()
  for rank, severity in scheme.severities {
    price = parse_amount(line, rank + 1, "the price for {severity.name}")
    if prices.last() is some(lighter) and price.is_below(lighter) {
      fail line.words[rank + 1].mistake("{price} is lower than the price before it, {lighter}")
    }

    prices.push(price)
  }

  prices
}

// Reads the rest of the line, which is nothing, or else `max` and an amount.
fn parse_max(line: Line, at: Size) -> Amount? {
  keyword = try line.words.get(at)
  if keyword.text.lower_ascii() != "max" {
    fail keyword.mistake("expected 'max' or the end of the line, since each severity has its price")
  }

  amount = parse_amount(line, at + 1, "the cost of replacing the panel")
  if line.words.get(at + 2) is some(surplus) {
    fail surplus.mistake("expected the end of the line")
  }

  amount
}

fn parse_amount(line: Line, at: Size, meaning: Str) -> Amount {
  if at >= line.words.size and not line.is_cut_short {
    fail line.words[line.words.size - 1].mistake("the line ends without {meaning}")
  }

  word = line.word(at)
  Amount.read(word.text) else fail word.mistake("expected {meaning}, as in 12 or 12.50")
}
