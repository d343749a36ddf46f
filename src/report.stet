// Writes the report that the clerk reads.
import ./compare { Finding, Patch }
import ./scheme { Scheme }
import ./sheet { Mark }

pub fn write(checkout: [Mark], returned: [Mark], scheme: Scheme) -> Text {
  findings = compare.findings(checkout, returned)
  var report = ""
  for finding in findings { report.add("{entry(finding, scheme)}\n") }
  report.add(summary(findings.size, returned.size))

  // A sheet that was never filled in looks like a clean car, so the clerk is told.
  if checkout.is_empty() { report.add("The checkout sheet has no marks.\n") }
  if returned.is_empty() { report.add("The return sheet has no marks.\n") }
  report
}

fn entry(finding: Finding, scheme: Scheme) -> Text {
  mark = finding.mark
  panel = scheme.panels[mark.panel].name
  severity = scheme.severities[mark.severity].name
  var text = "{mark.code(scheme)}  {panel}, {severity} (return sheet, line {mark.line})\n"

  // The new cells come first, and then the worse ones, from the lightest at checkout.
  patches = finding.patches.sorted_by(patch => (patch.was is not none, patch.was else 0))
  for group in patches.chunks_by(patch => patch.was) {
    cells = group.map(patch => patch.area.code()).join(", ")
    text.add(match group[0].was {
      none => "  new:   {cells}\n"
      some(was) => "  worse: {cells} (was {scheme.severities[was].name})\n"
    })
  }

  text
}

fn summary(reported: Int, returned: Int) -> Text {
  if reported == 0 { return "No new damage.\n" }
  "New or worse: {reported.with_commas()} of {returned.with_noun("return mark", "return marks")}.\n"
}
