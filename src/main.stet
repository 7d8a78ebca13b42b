// renewal-compare [--changes] [--totals] --codes TABLE EXPIRING QUOTE...
//
// Every file is read and checked before anything is printed, so a sheet is never short of a quote.
import cli
import csv
import io
import system
import ./codes { CodeTable, codes_of_each }
import ./elements { ElementTree, Invalid, Node }
import ./exports { Export }
import ./offer { Role }
import ./policy { Policy }
import ./report { View, render }

// Compares an expiring policy's XML with renewal quotes, and prints them side by side.
data Options {
  expiring: cli.File,
  quotes: Quotes,
  codes: cli.File,  // the broker's CSV, with the columns insurer, code, coverage and applies_to
  changes: Bool,    // list only what each quote changes, in place of the sheet
  totals: Bool,     // add up the limits on the buildings, after the summary
}

type Quotes = List<cli.File> where it.size > 0

Options is cli.Cli {
  expiring as "EXPIRING", quotes as "QUOTE", codes as "--codes TABLE"
}

type BadInput { message: Text }

fn read_table(file: cli.File) -> CodeTable {
  CodeTable.read(io.read_text(file.path())) catch e {
    message = match e {
      io.Error(error) => error.unquoted()
      csv.ParseError(error) => "{file}, line {error.line}: {error.kind.message()}"
      codes.InvalidRow(row) => "{file}, line {row.line}: {row.message}"
    }

    fail BadInput { message }
  }
}

fn read_policy(file: cli.File) -> Policy {
  {
    document = ElementTree.parse(io.read(file.path()))
    Policy.read(Node { elements: document })
  } catch e {
    fail match e {
      io.Error(error) => BadInput { message: error.unquoted() }
      elements.Malformed(malformed) => BadInput {
        message: "{file}: can't be read as XML: {malformed.message}",
      }
      Invalid(invalid) => invalid_in(file, invalid)
    }
  }
}

fn invalid_in(file: cli.File, invalid: Invalid) -> BadInput {
  BadInput { message: "{file}, {invalid.position}: {invalid.message}" }
}

// The first file is the expiring policy. They're all read before any is worked out, since what a
// code that the table lacks covers depends on the others.
fn read_exports(files: [cli.File], code_table: CodeTable) -> List<Export> {
  var policies = List<Policy>()
  for file in files {
    policy = read_policy(file) catch e {
      // A fault in an earlier file is named first.
      _ = exports_of(files, policies, code_table)
      fail e
    }

    policies.push(policy)
  }

  exports_of(files, policies, code_table)
}

fn exports_of(
  files: [cli.File],
  take policies: List<Policy>,
  code_table: CodeTable,
) -> List<Export> {
  meanings = codes_of_each(policies, code_table)
  var worked_out = List<Export>()
  for at, policy in take policies {
    role: Role = if at == 0 { :expiring } else { :quote }
    export = Export("{files[at]}", policy, role, meanings[at]) catch e {
      fail invalid_in(files[at], e)
    }

    worked_out.push(export)
  }

  worked_out
}

fn make_report(options: Options) -> Text {
  var quotes = read_exports([options.expiring] + options.quotes, read_table(options.codes))
  expiring = quotes.remove(0)
  currency = expiring.listed.policy.currency
  if quotes.first_where(quote => quote.listed.policy.currency != currency) is some(other) {
    fail BadInput {
      message: "{other.file} is in {other.listed.policy.currency}, and {expiring.file} is in {currency}",
    }
  }

  view: View = if options.changes { :changes } else { :sheet }
  render(expiring, quotes, view, has_totals: options.totals)
}

fn main() -> u8 {
  options = cli.read<Options>("renewal-compare") catch e { return cli.report(e) }
  text = make_report(options) catch e {
    return io.report(2, "renewal-compare: {system.unquoted_line(e.message)}")
  }

  io.write_stdout(text) catch e {
    return io.report(3, "renewal-compare: the sheet is incomplete: {e}")
  }

  0
}
