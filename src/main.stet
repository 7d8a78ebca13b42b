// renewal-compare [--changes] [--totals] --codes TABLE EXPIRING QUOTE...
//
// Every file is read and checked before anything is printed, so a sheet is never short of a quote.
import cli
import csv
import io
import system
import ./codes { CodeTable }
import ./elements { ElementTree, Node }
import ./offer { Offer, Role }
import ./policy { Policy }
import ./sheet { Export }

// Compares an expiring policy's XML with renewal quotes, and prints them side by side.
data Options {
  expiring: cli.File,
  quotes: Quotes,
  codes: cli.File,  // the broker's CSV, with the columns insurer, code, coverage and applies_to
  changes: Bool,    // list only what each quote changes, in place of the sheet
  totals: Bool,     // add up the limits on the buildings, after the summary
}

type Quotes = List<cli.File> where it.size > 0

Options is cli.Cli {
  expiring as "EXPIRING", quotes as "QUOTE", codes as "--codes TABLE"
}

type BadInput { message: Text }

fn read_table(file: cli.File) -> CodeTable {
  CodeTable.read(io.read_text(file.path())) catch e {
    message = match e {
      io.Error(error) => error.unquoted()
      csv.ParseError(error) => "{file}, line {error.line}: {error.kind.message()}"
      codes.InvalidRow(row) => "{file}, line {row.line}: {row.message}"
    }

    fail BadInput { message }
  }
}

fn read_export(file: cli.File, role: Role, code_table: CodeTable) -> Export {
  {
    document = ElementTree.parse(io.read(file.path()))
    Export {
      file: "{file}",
      offer: Offer(Policy.read(Node { elements: document }), role, code_table),
    }
  } catch e {
    message = match e {
      io.Error(error) => error.unquoted()
      elements.Malformed(malformed) => "{file}: can't be read as XML: {malformed.message}"
      elements.Invalid(invalid) => "{file}, {invalid.position}: {invalid.message}"
    }

    fail BadInput { message }
  }
}

fn make_sheet(options: Options) -> Text {
  code_table = read_table(options.codes)
  expiring = read_export(options.expiring, :expiring, code_table)
  quotes = options.quotes.map(file => read_export(file, :quote, code_table))
  currency = expiring.offer.policy.currency
  if quotes.first_where(quote => quote.offer.policy.currency != currency) is some(other) {
    fail BadInput {
      message: "{other.file} is in {other.offer.policy.currency}, and {expiring.file} is in {currency}",
    }
  }

  if options.changes {
    sheet.render_changes(expiring, quotes, has_totals: options.totals)
  } else {
    sheet.render(expiring, quotes, has_totals: options.totals)
  }
}

fn main() -> u8 {
  options = cli.read<Options>("renewal-compare") catch e { return cli.report(e) }
  text = make_sheet(options) catch e {
    return io.report(2, "renewal-compare: {system.unquoted_line(e.message)}")
  }

  io.write_stdout(text) catch e {
    return io.report(3, "renewal-compare: the sheet is incomplete: {e}")
  }

  0
}
