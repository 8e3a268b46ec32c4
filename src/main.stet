// The command line. Only this module reads files or prints.
import cli
import io
import system
import ./input { Mistake }
import ./wordlist

// Reads a table of related words.
data Options { wordlist: cli.File }

Options is cli.Cli { wordlist as "TABLE" }

fn main() -> u8 {
  options = cli.read<Options>("famtree") catch error { return cli.report(error) }
  output = run(options) catch mistake {
    return io.report(2, "famtree: {system.unquoted_line(mistake.message)}")
  }

  io.with_stdout(add => add(output)) catch error {
    return io.report(3, "famtree: the output is incomplete: {error}")
  }

  0
}

fn run(options: Options) -> Text {
  words = load(options.wordlist, text => wordlist.parse(text))
  "{words.names.size} languages, {words.meanings.size} meanings\n"
}

// Reads and parses a file, and puts its name before any mistake.
fn load<T: Owned>(file: cli.File, parse: fn(Str) -> T fails Mistake) -> T {
  text = io.read_text(file.path()) catch error { fail Mistake { message: "{error.unquoted()}" } }
  parse(text.trim_prefix("\u{feff}")) catch mistake {
    fail Mistake { message: "{file.text()}: {mistake.message}" }
  }
}
