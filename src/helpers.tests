// Builds the values that several modules' tests start from.
import ./money { Amount }
import ./scheme { Scheme }
import ./sheet { Mark }
import ./source

pub fn scheme_of(specification: Str) -> Scheme { scheme.parse(source.lines(specification)) }

pub fn marks(codes: Str, company: Scheme) -> List<Mark> {
  sheet.parse(source.lines(codes), company)
}

pub fn amount(text: Str) -> Amount { Amount.read(text) else panic("the test gives an amount") }
