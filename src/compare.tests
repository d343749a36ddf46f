import ./scheme
import ./sheet
import ./source

const company = scheme.parse("""
  panel HD 6x6 Hood
  panel RF 6x6 Roof
  severity 0 scuff
  severity 1 scratch
  severity 2 dent
  """)

fn marks(codes: Str) -> List<Mark> { sheet.parse(source.words(codes), company) }

// Returns each finding's patches, with any earlier severity after a slash.
fn compare(checkout: Str, returned: Str) -> List<Text> {
  findings(marks(checkout), marks(returned)).map(finding => finding.patches.map(show).join(" "))
}

fn show(patch: Patch) -> Text {
  if patch.was is some(severity) { "{patch.area.code()}/{severity}" } else { patch.area.code() }
}

test "a mark that was covered at an equal or greater severity is left out" {
  expect compare("HD:B2:1", "HD:B2:1").is_empty()
  expect compare("HD:A1-C3:2", "HD:B2:1").is_empty()
  expect compare("HD:B2:1", "").is_empty()
}

test "several marks can give the cover together" {
  expect compare("HD:A1-A2:1 HD:B1:2 HD:B2-C3:1", "HD:A1-B2:1").is_empty()
  expect compare("HD:A1-A2:1 HD:B1:0 HD:B2-C3:1", "HD:A1-B2:1") == ["B1/0"]
}

test "two light marks don't add up to a worse one" {
  expect compare("HD:B2:1 HD:B2:1", "HD:B2:2") == ["B2/1"]
}

test "another panel gives no cover" { expect compare("RF:B2:2", "HD:B2:0") == ["B2"] }

test "a mark that has spread is reported with just its new cells" {
  expect compare("HD:B2-C2:1", "HD:B2-D2:1") == ["D2"]
  expect compare("HD:B2:1", "HD:A1-C3:1") == ["A1-C1 A2 C2 A3-C3"]
}

test "a cell is compared with the worst of its checkout marks" {
  checkout = each("HD:B2:0 HD:B2:1", "HD:B2:1 HD:B2:0")
  expect compare(checkout, "HD:B2:2") == ["B2/1"]
  expect compare(checkout, "HD:B2:1").is_empty()
}

test "return marks don't cover each other" {
  expect compare("", "HD:A1-B1:2 HD:B1:1") == ["A1-B1", "B1"]
}
