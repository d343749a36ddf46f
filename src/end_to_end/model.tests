// Compares whole reports and bills with a slow model's, on generated sheets and prices.
//
// The model works one cell at a time from the spec's words, and shares no code with the program.
// Its grids are small, so that generated marks often overlap.
import server/scenarios { CommandResult, run_command, write_file }
import ../main { with_tool }

table ModelPanel | code: Str | title: Str {
  left           | "LFD"     | "Left front door"
  right          | "RFD"     | "Right front door"
}

table ModelSeverity | code: Int {
  scuff             | 1
  scratch           | 2
  dent              | 3
}

type ModelColumn = Int where 1 <= it <= 4
type ModelRow = Int where 1 <= it <= 3

data ModelMark {
  panel: ModelPanel,
  columns: (ModelColumn, ModelColumn),
  rows: (ModelRow, ModelRow),
  severity: ModelSeverity,
}

fn ordered(pair: (Int, Int)) -> (Int, Int) { (min(pair.0, pair.1), max(pair.0, pair.1)) }

fn model_range(columns: (Int, Int), rows: (Int, Int)) -> Text {
  first = "{["A", "B", "C", "D"][columns.0 - 1]}{rows.0}"
  last = "{["A", "B", "C", "D"][columns.1 - 1]}{rows.1}"
  if first == last { first } else { "{first}-{last}" }
}

fn ModelMark.code(self) -> Text {
  "{@panel.code}:{model_range(ordered(@columns), ordered(@rows))}:{@severity.code}"
}

fn ModelMark.has(self, column: Int, row: Int) -> Bool {
  (columns, rows) = (ordered(@columns), ordered(@rows))
  columns.0 <= column <= columns.1 and rows.0 <= row <= rows.1
}

// Returns the code of the cell's worst severity, or 0 if it has no damage.
fn model_worst(marks: [ModelMark], panel: ModelPanel, column: Int, row: Int) -> Int {
  here = marks.filter(mark => mark.panel == panel and mark.has(column, row))
  here.map(mark => mark.severity.code).max() else 0
}

// Returns the ranges of the mark's cells whose worst severity at checkout was `was`. A range is a
// whole run of such cells in a row, repeated down as far as it goes.
fn model_ranges(mark: ModelMark, before: [ModelMark], was: Int) -> List<Text> {
  var chosen = Set<(Int, Int)>()
  for row in 1..=3 {
    for column in 1..=4 {
      worst = model_worst(before, mark.panel, column, row)
      if mark.has(column, row) and worst == was { chosen.add((column, row)) }
    }
  }

  var ranges = List<Text>()
  for top in 1..=3 {
    for left in 1..=4 {
      for right in left..=4 {
        if not is_run(chosen, left, right, top) or is_run(chosen, left, right, top - 1) { continue }
        var bottom = top
        while is_run(chosen, left, right, bottom + 1) { bottom += 1 }
        ranges.push(model_range((left, right), (top, bottom)))
      }
    }
  }

  ranges
}

fn is_run(cells: Set<(Int, Int)>, left: Int, right: Int, row: Int) -> Bool {
  for column in left..=right {
    if not cells.has((column, row)) { return false }
  }

  not cells.has((left - 1, row)) and not cells.has((right + 1, row))
}

fn model_report(before: [ModelMark], after: [ModelMark]) -> Text {
  var text = "", reported = 0
  for index, mark in after {
    var lines = ""
    for was in 0..mark.severity.code {
      cells = model_ranges(mark, before, was).join(", ")
      if cells.is_empty() { continue }
      lines += if was == 0 {
        "  new:   {cells}\n"
      } else {
        "  worse: {cells} (was {ModelSeverity.all[was - 1].name})\n"
      }
    }

    if lines.is_empty() { continue }
    reported += 1
    text += "{mark.code()}  {mark.panel.title}, {mark.severity.name} "
    text += "(return sheet, line {index + 1})\n{lines}\n"
  }

  noun = if after.size == 1 { "mark" } else { "marks" }
  text += if reported == 0 {
    "No new damage.\n"
  } else {
    "New or worse: {reported} of {after.size} return {noun}.\n"
  }

  if before.is_empty() { text += "The checkout sheet has no marks.\n" }
  if after.is_empty() { text += "The return sheet has no marks.\n" }
  text
}

// Amounts are in steps of 55 cents, so that a sum often lands exactly on a limit.
const model_step = 55

type ModelRise = Int where 0 <= it <= 3
type ModelLimit = Int where 0 <= it <= 40

// Each severity costs its rise more than the one before it, and the max is its `room` more than any
// min, so that every generated line is valid.
data ModelRates { rises: [ModelRise; 4], min: ModelLimit?, room: ModelLimit? }

fn ModelRates.min_cents(self) -> Int? { (try @min) * model_step }

fn ModelRates.max_cents(self) -> Int? { (@min_cents() else 0) + (try @room) * model_step }

fn ModelRates.cents(self, code: Int) -> Int { @rises[..code].sum() * model_step }

fn ModelRates.line(self, panel: Str) -> Text {
  amounts = [1, 2, 3, 4].map(code => model_amount(@cents(code))).join(" ")
  least = if @min_cents() is some(cents) { "min {model_amount(cents)}" } else { "" }
  most = if @max_cents() is some(cents) { "max {model_amount(cents)}" } else { "" }
  "{panel} {amounts} {least} {most}\n"
}

fn model_amount(cents: Int) -> Text { "{cents / 100}.{(cents % 100).zero_pad(2)}" }

// Returns the panel's part of the bill, and what it comes to.
fn model_panel_bill(
  panel: ModelPanel,
  before: [ModelMark],
  after: [ModelMark],
  rates: ModelRates,
) -> (Text, Int) {
  var listed = List<(Int, Int)>(), cost = 0, old_damage = 0
  for row in 1..=3 {
    for column in 1..=4 {
      (was, now) = (model_worst(before, panel, column, row), model_worst(after, panel, column, row))
      old_damage += rates.cents(was)
      if after.any(
        mark => mark.panel == panel and mark.has(column, row) and mark.severity.code > was
      ) {
        listed.push((now, was))
        cost += rates.cents(now) - rates.cents(was)
      }
    }
  }

  if listed.is_empty() { return ("", 0) }
  var text = "{panel.code}  {panel.title}\n"
  for now in 1..=3 {
    for was in 0..now {
      count = listed.count(cell => cell == (now, was))
      if count == 0 { continue }
      state = if was == 0 { "new" } else { "was {ModelSeverity.all[was - 1].name}" }
      price = rates.cents(now) - rates.cents(was)
      text += "  {ModelSeverity.all[now - 1].name}, {state}: "
      text += "{count} x {model_amount(price)} = {model_amount(count * price)}\n"
    }
  }

  var due = cost
  if rates.min_cents() is some(least) and 0 < cost < least { due = least }
  if rates.max_cents() is some(most) { due = min(due, max(most - old_damage, 0)) }
  if due > cost { text += "  raised to {model_amount(due)}\n" }
  if due < cost { text += "  limited to {model_amount(due)}\n" }
  (text, due)
}

// The right door has a line of its own in the price list, and the left one is served by `*`.
fn model_bill(
  before: [ModelMark],
  after: [ModelMark],
  own: ModelRates,
  others: ModelRates,
  excess: Int?,
) -> Text {
  (left_text, left_cost) = model_panel_bill(:left, before, after, others)
  (right_text, right_cost) = model_panel_bill(:right, before, after, own)
  var due = left_cost + right_cost
  var text = "Charges\n{left_text}{right_text}Total: {model_amount(due)}\n"
  if excess is some(most) and most < due {
    text += "Limited to the excess: {model_amount(most)}\n"
    due = most
  }

  text + "To pay: {model_amount(due)}\n"
}

fn write_sheets(before: [ModelMark], after: [ModelMark]) {
  write_file("out", before.map(mark => mark.code()).join(" "))
  write_file("back", after.map(mark => mark.code()).join("\n"))
}

test "the whole report matches the model" (before: List<ModelMark>, after: List<ModelMark>)
    with scenarios {
  with_tool(() => {
    write_sheets(before, after)
    expect run_command("out back spec") == CommandResult { stdout: model_report(before, after) }
  })
}

test "the whole bill matches the model" (
  before: List<ModelMark>,
  after: List<ModelMark>,
  own: ModelRates,
  others: ModelRates,
  excess_steps: ModelLimit?,
) with scenarios {
  excess = excess_steps.map(steps => steps * model_step)
  option = if excess is some(most) { "--excess {model_amount(most)}" } else { "" }
  expected = "{model_report(before, after)}\n{model_bill(before, after, own, others, excess)}"
  with_tool(() => {
    write_file("prices", others.line("*") + own.line("RFD"))
    write_sheets(before, after)
    expect run_command("--prices prices {option} out back spec")
      == CommandResult { stdout: expected }
  })
}
