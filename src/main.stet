// newdamage [--prices FILE [--excess AMOUNT]] CHECKOUT RETURN SPEC
//
// Reads the files and prints the report, and the bill if there's a price list. Only this module
// reaches outside the program.
import cli
import io
import system
import ./bill
import ./invoice
import ./money { Amount }
import ./prices { Rates }
import ./report
import ./scheme { Scheme }
import ./sheet { Mark }
import ./source { Line, Mistake }

// Prints the marks on a rental car's return sheet that are new or worse since checkout. A mark is
// written PANEL:CELLS:SEVERITY, as in LFD:B2:1 or HD:A1-C2:3.
data Options {
  checkout: cli.File,       // the sheet from checkout
  returned: cli.File,       // the sheet from return
  specification: cli.File,  // the company's panels, grid sizes and severity scale
  prices: cli.File?,        // the price list, to print the customer's bill too
  excess: Amount?,          // the most that this customer pays
} where excess is none or prices is not none, "--excess needs --prices"

Options is cli.Cli {
  checkout as "CHECKOUT",
  returned as "RETURN",
  specification as "SPEC",
  prices as "--prices FILE",
  excess as "--excess AMOUNT"
}

// The ways that a run can fail. Each one holds the message for the user.
type Failure = same_file(Text) | malformed(Text) | read_failed(Text) | write_failed(Text)

// Where two paths lead. It's `unknown` if the disk can't say.
type Identity = one_file | two_files | unknown(io.Error)

fn identify(first: cli.File, second: cli.File) -> Identity {
  is_same = io.is_same_file(first.path(), second.path()) catch e { return :unknown(e) }
  if is_same { :one_file } else { :two_files }
}

fn read_lines(file: cli.File) -> List<Line> {
  claim if succeeds {
    any io.read(path, _) returned contents {
      path == file.path() and result == source.lines(contents)
    }
  }

  // No file is refused for its size.
  claim if fails {
    any io.read(path, max_bytes) failed _ { path == file.path() and max_bytes == system.no_limit }
  }

  contents = io.read(file.path()) catch e { fail Failure.read_failed(e.unquoted()) }
  source.lines(contents)
}

// Reads the file with the parser for its kind, and puts the file's name ahead of any mistake.
fn parse_file<T: Owned>(file: cli.File, parse: fn([Line]) -> T fails Mistake) -> T {
  lines = read_lines(file)
  parse(lines) catch mistake {
    fail Failure.malformed("{file.text()}: {mistake.describe()}")
  }
}

spec fn were_read(lines: [Line], file: cli.File) -> Bool {
  any read_lines(opened) returned found { opened == file and identical(found, lines) }
}

fn output(
  checkout: [Mark],
  returned: [Mark],
  company: Scheme,
  price_list: List<Rates>?,
  excess: Amount?,
) -> Text {
  // It's the whole report, and then a blank line and the whole bill if there's a price list.
  claim result
    == if price_list is some(rates) {
      report.write(checkout, returned, company).bytes
        + "\n"
        + invoice.write(bill.work_out(checkout, returned, company, rates, excess), company).bytes
    } else {
      report.write(checkout, returned, company).bytes
    }

  var text = report.write(checkout, returned, company)
  if price_list is some(rates) {
    due = bill.work_out(checkout, returned, company, rates, excess)
    text.add("\n{invoice.write(due, company)}")
  }

  text
}

fn print_output(text: Str) {
  claim if succeeds { io.printed() == text.bytes }
  claim if fails { io.with_stdout failed _ }

  io.with_stdout(add => add(text)) catch e {
    fail Failure.write_failed("the report is incomplete: {e.text()}")
  }
}

fn run(options: Options) {
  // Nothing is printed until both sheets, and any price list, have been read without a mistake.
  claim before io.with_stdout(_) {
    (any sheet.parse(lines, _) returned _ { were_read(lines, options.checkout) })
      and any sheet.parse(lines, _) returned _ { were_read(lines, options.returned) }
  }

  claim before io.with_stdout(_) {
    if options.prices is some(list) {
      any prices.parse(lines, _) returned _ { were_read(lines, list) }
    }
  }

  // Nor is anything printed unless the sheets are known to be two files.
  claim before io.with_stdout(_) {
    io.is_same_file(options.checkout.path(), options.returned.path()) returned false
  }

  claim never uses Stdout except [io.with_stdout]

  // What's printed is the whole report, and the whole bill if there's a price list, with each file
  // in its own role.
  claim if succeeds {
    any scheme.parse(spec_lines) returned rules {
      any sheet.parse(out_lines, out_rules) returned marks_out {
        any sheet.parse(back_lines, back_rules) returned marks_back {
          were_read(spec_lines, options.specification)
            and were_read(out_lines, options.checkout)
            and were_read(back_lines, options.returned)
            and out_rules == rules
            and back_rules == rules
            and if options.prices is some(list) {
              any prices.parse(list_lines, list_rules) returned listed {
                were_read(list_lines, list)
                  and list_rules == rules
                  and io.printed()
                    == output(marks_out, marks_back, rules, listed, options.excess).bytes
              }
            } else {
              io.printed() == output(marks_out, marks_back, rules, none, options.excess).bytes
            }
        }
      }
    }
  }

  // It stops only for sheets that are one file or may be, a file that can't be read or has a
  // mistake, or output that can't be written.
  claim if fails {
    io.is_same_file(options.checkout.path(), options.returned.path()) returned true
      or io.is_same_file(options.checkout.path(), options.returned.path()) failed _
      or read_lines(options.specification) failed _
      or (options.prices is some(list) and read_lines(list) failed _)
      or read_lines(options.checkout) failed _
      or read_lines(options.returned) failed _
      or (any scheme.parse(lines) failed _ { were_read(lines, options.specification) })
      or (any prices.parse(lines, _) failed _ {
        options.prices is some(list) and were_read(lines, list)
      })
      or (any sheet.parse(lines, _) failed _ {
        were_read(lines, options.checkout) or were_read(lines, options.returned)
      })
      or print_output failed _
  }

  sheets = identify(options.checkout, options.returned)
  if sheets is :one_file {
    fail Failure.same_file(
      "the two sheets, {options.checkout.text()} and {options.returned.text()}, are the same file"
    )
  }

  company = parse_file(options.specification, scheme.parse)
  price_list = if options.prices is some(file) {
    parse_file(file, lines => prices.parse(lines, company))
  } else {
    none
  }

  checkout = parse_file(options.checkout, lines => sheet.parse(lines, company))
  returned = parse_file(options.returned, lines => sheet.parse(lines, company))

  // This waits until now, so that a sheet that can't be opened doesn't hide an earlier mistake.
  if sheets is :unknown(e) { fail Failure.read_failed(e.unquoted()) }

  print_output(output(checkout, returned, company, price_list, options.excess))
}

// Prints the message on standard error, with any control characters escaped, and returns the code.
fn report_error(exit_code: u8, message: Str) -> u8 {
  io.report(exit_code, "newdamage: {system.unquoted_line(message)}")
}

fn main() -> u8 {
  // Apart from the help, only `run` prints, and it gets the files that the command line named.
  claim never uses Stdout except [run, cli.read, cli.report]
  claim run.calls.size <= 1
  claim before run(given) {
    any cli.read<Options>(_, _, _, _, _) returned named { given == named }
  }

  // A valid command line is always run, and ends with 0 exactly when the comparison ran to its end.
  claim not cli.read<Options>(_, _, _, _, _) returned _ or run called
  claim if cli.read<Options>(_, _, _, _, _) returned _ { (result == 0) == run returned _ }

  options = cli.read<Options>("newdamage", reject_repeats: true) catch e { return cli.report(e) }
  run(options) catch failure {
    return match failure {
      :malformed(message) => report_error(1, message)
      :same_file(message) | :read_failed(message) => report_error(2, message)
      :write_failed(message) => report_error(3, message)
    }
  }

  0
}
