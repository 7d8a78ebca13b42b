// renewal-compare EXPIRING QUOTE...
import cli
import io
import system
import ./elements { ElementTree, Node }
import ./policy { Policy }

// Compares an expiring policy with renewal quotes.
data Options { expiring: cli.File, quotes: Quotes }

type Quotes = List<cli.File> where it.size > 0

Options is cli.Cli { expiring as "EXPIRING", quotes as "QUOTE" }

type BadInput { message: Text }

fn read_export(file: cli.File) -> Policy {
  {
    document = ElementTree.parse(io.read(file.path()))
    Policy.read(Node { elements: document })
  } catch e {
    message = match e {
      io.Error(error) => error.unquoted()
      elements.Malformed(malformed) => "{file}: can't be read as XML: {malformed.message}"
      elements.Invalid(invalid) => "{file}, {invalid.position}: {invalid.message}"
    }

    fail BadInput { message }
  }
}

fn main() -> u8 {
  options = cli.read<Options>("renewal-compare") catch e { return cli.report(e) }
  for file in [options.expiring] + options.quotes {
    _ = read_export(file) catch e {
      return io.report(2, "renewal-compare: {system.unquoted_line(e.message)}")
    }
  }

  0
}
