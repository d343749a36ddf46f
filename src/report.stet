// Writes the report that the clerk reads.
import ./compare { Finding, Patch, times_listed }
import ./grid { Cell, area_text }
import ./scheme { Scheme }
import ./sheet { Mark, mark_text }

pub spec fn severity_name(rank: Int, scheme: Scheme) -> [u8] {
  severity = scheme.severities.get(rank) else return []
  severity.name
}

spec fn heading_text(mark: Mark, scheme: Scheme) -> [u8] {
  panel = scheme.panels.get(mark.panel) else return []
  mark_text(mark, scheme)
    + "  {panel.name}, "
    + severity_name(mark.severity, scheme)
    + " (return sheet, line {mark.line})\n"
}

// The line for some patches with the same checkout severity. It has the range of each one.
spec fn group_text(group: [Patch], scheme: Scheme) -> [u8] {
  cells = group.map(patch => area_text(patch.area)).join(", ")
  patch = group.first() else return []
  was = patch.was else return "  new:   ".bytes + cells + "\n"
  "  worse: ".bytes + cells + " (was " + severity_name(was, scheme) + ")\n"
}

spec fn ending_text(reported: Int, checkout: Int, returned: Int) -> [u8] {
  noun = if returned == 1 { " return mark" } else { " return marks" }
  count = decimal_with_commas(reported) + " of " + decimal_with_commas(returned) + noun
  (if reported == 0 { "No new damage.\n".bytes } else { "New or worse: ".bytes + count + ".\n" })
    + (if checkout == 0 { "The checkout sheet has no marks.\n" } else { "" })
    + (if returned == 0 { "The return sheet has no marks.\n" } else { "" })
}

pub fn write(checkout: [Mark], returned: [Mark], scheme: Scheme) -> Text {
  // The report is an entry for each finding, in order, then the true counts, and nothing else.
  spec found = compare.findings(checkout, returned)
  claim result
    == found.flat_map(finding => entry(finding, scheme).bytes + "\n")
      + ending_text(found.size, checkout.size, returned.size)

  // A customer whose car has only old damage is told so, ahead of anything else.
  claim if every mark in returned { not compare.has_new_damage(mark, checkout) } {
    result.starts_with("No new damage.\n")
  }

  findings = compare.findings(checkout, returned)
  var report = ""
  for at, finding in findings {
    // The proof finds this by itself, but only after a long search.
    invariant report == findings[..at].flat_map(done => entry(done, scheme).bytes + "\n")

    report.add("{entry(finding, scheme)}\n")
  }

  report.add(ending(findings.size, checkout.size, returned.size))
  report
}

fn entry(finding: Finding, scheme: Scheme) -> Text {
  // An entry is the mark's heading, and then a line for each group of its cells.
  claim result
    == heading_text(finding.mark, scheme)
      + by_checkout_severity(finding.patches).flat_map(group => group_text(group, scheme))

  mark = finding.mark
  panel = scheme.panels[mark.panel].name
  severity = scheme.severities[mark.severity].name
  var text = "{mark.code(scheme)}  {panel}, {severity} (return sheet, line {mark.line})\n"
  for group in by_checkout_severity(finding.patches) { text.add(group_line(group, scheme)) }
  text
}

// The new cells come first, and then the worse ones, from the lightest at checkout.
fn by_checkout_severity(patches: [Patch]) -> List<List<Patch>> {
  // Grouping loses no patch and repeats none, so each cell is listed as often as it was.
  claim is_permutation(result.flat_map(group => group), patches)
  claim every cell: Cell {
    result.sum(group => times_listed(group, cell)) == times_listed(patches, cell)
  }

  // What a line says of its first patch is true of them all.
  claim every group in result {
    group.size > 0 and every patch in group { patch.was == group[0].was }
  }

  sorted = patches.sorted_by(patch => (patch.was is not none, patch.was else 0))
  groups = sorted.chunks_by(patch => patch.was).map(group => copy group)
  prove identical(groups.flat_map(group => group), sorted)
  prove every cell: Cell {
    groups.sum(group => times_listed(group, cell)) == times_listed(sorted, cell)
  } by {
    listings_add_up(groups, cell)
  }

  groups
}

fn group_line(group: [Patch], scheme: Scheme) -> Text {
  claim result == group_text(group, scheme)

  cells = group.map(patch => patch.area.code()).join(", ")
  match group[0].was {
    none => "  new:   {cells}\n"
    some(was) => "  worse: {cells} (was {scheme.severities[was].name})\n"
  }
}

fn ending(reported: Int, checkout: Int, returned: Int) -> Text {
  claim result == ending_text(reported, checkout, returned)

  var text = summary(reported, returned)

  // A sheet that was never filled in looks like a clean car, so the clerk is told.
  if checkout == 0 { text.add("The checkout sheet has no marks.\n") }
  if returned == 0 { text.add("The return sheet has no marks.\n") }
  text
}

fn summary(reported: Int, returned: Int) -> Text {
  if reported == 0 { return "No new damage.\n" }
  "New or worse: {reported.with_commas()} of {returned.with_noun("return mark", "return marks")}.\n"
}

proof fn listings_add_up(groups: [List<Patch>], cell: Cell) {
  claim groups.sum(group => times_listed(group, cell))
    == times_listed(groups.flat_map(group => group), cell)

  if groups.size > 0 { listings_add_up(groups[..groups.size - 1], cell) }
}
