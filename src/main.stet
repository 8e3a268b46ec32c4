// The command line. Only this module reads files or prints.
import cli
import io
import system
import ./input { Mistake }
import ./newick
import ./parsimony
import ./wordlist

// Finds the language family tree that needs the fewest word replacements.
data Options { command: Command }

type Command =
  | score(words: cli.File, tree: cli.File)  // count the fewest changes that a Newick tree needs

Options is cli.Cli { command as "COMMAND" }

fn main() -> u8 {
  options = cli.read<Options>("famtree") catch error { return cli.report(error) }
  output = run(options.command) catch mistake {
    return io.report(2, "famtree: {system.unquoted_line(mistake.message)}")
  }

  io.with_stdout(add => add(output)) catch error {
    return io.report(3, "famtree: the output is incomplete: {error}")
  }

  0
}

fn run(command: Command) -> Text {
  match command {
    :score(words_file, tree_file) => {
      words = load(words_file, text => wordlist.parse(text))
      tree = load(tree_file, text => newick.parse(text, words))
      "{parsimony.score(tree, words.meanings)}\n"
    }
  }
}

// Reads and parses a file, and puts its name before any mistake.
fn load<T: Owned>(file: cli.File, parse: fn(Str) -> T fails Mistake) -> T {
  text = io.read_text(file.path()) catch error { fail Mistake { message: "{error.unquoted()}" } }
  parse(text.trim_prefix("\u{feff}")) catch mistake {
    fail Mistake { message: "{file.text()}: {mistake.message}" }
  }
}
