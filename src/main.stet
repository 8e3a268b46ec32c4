// The command line. Only this module reads files or prints.
import cli
import cores
import io
import system
import ./analysis
import ./changes
import ./drawing
import ./groups { Groups }
import ./input { Mistake }
import ./labeled { Labeled }
import ./newick
import ./parsimony
import ./report
import ./wordlist { Wordlist }

// Finds the language family tree that needs the fewest word replacements.
data Options { command: Command }

type Command =
  | search(words: cli.File, SearchOptions)  // find a short tree for a table of related words
  | score(words: cli.File, tree: cli.File)  // count the fewest changes that a Newick tree needs
  | changes(words: cli.File, tree: cli.File, ChangesOptions)  // show each branch's changes

type Count = Int where it >= 0
type Positive = Int where it >= 1
type Percent = Int where 0 <= it <= 100

data SearchOptions {
  groups: cli.File?,         // groups to keep together: a name and its members on each row
  outgroup: Text?,           // the language or group that branches off first
  seed: u64 = 1,             // the seed for all random choices
  starts: Positive = 20,     // how many random starting trees to improve
  resamples: Count = 100,    // how many resampled tables to measure support on
  min_support: Percent = 0,  // leave out each branch whose support is below N percent
  newick: Bool,              // print the tree in the Newick format, and its score on standard error
  threads: Positive?,        // use no more than N threads, instead of one for each core
}
  where min_support == 0 or resamples > 0,
    "--min-support has no support to go by with --resamples 0"

data ChangesOptions {
  meanings: List<Text>,  // keep only the columns with this heading
  newick: Bool,          // print Newick, with each branch's number of changes as its length
}

Options is cli.Cli { command as "COMMAND" }
SearchOptions is cli.Cli { outgroup as "--outgroup NAME" }
ChangesOptions is cli.Cli { meanings as "--meaning NAME" }

fn main() -> u8 {
  options = read_options() catch error { return cli.report(error) }
  printed = run(options.command) catch mistake {
    return io.report(2, "famtree: {system.unquoted_line(mistake.message)}")
  }

  // The tree is still worth printing if its score or a warning is lost.
  lost_messages = not printed.messages.is_empty() and Stderr.write(printed.messages) is :failed(_)
  io.with_stdout(add => add(printed.output)) catch error {
    return io.report(3, "famtree: the output is incomplete: {error}")
  }

  if lost_messages { 3 } else { 0 }
}

// The library keeps only an option's last value. With a List it would keep them all, but the help
// would then say that the option can be repeated.
fn read_options() -> Options {
  options = cli.read<Options>("famtree")

  // Before `--`, whatever looks like an option is one, since such a value has to follow an `=`.
  all_names = Env.args().map(argument => "{argument.cut('=').0}")
  names = all_names[..all_names.find("--") else all_names.size]
  for option in ["--groups", "--outgroup"] {
    if names.count(name => name == option) > 1 {
      fail cli.invalid("famtree", "{system.unquoted_line(option)} can only be given once")
    }
  }

  options
}

fn run(command: Command) -> Printed {
  match command {
    :search(words_file, options) => run_search(words_file, options)
    :score(words_file, tree_file) => {
      words = load(words_file, text => wordlist.parse(text))
      tree = load(tree_file, text => newick.parse(text, words))
      proof parsimony.fits_the_table(tree, words)
      Printed { output: "{parsimony.score(tree, words.meanings)}\n" }
    }
    :changes(words_file, tree_file, options) => run_changes(words_file, tree_file, options)
  }
}

fn run_search(words_file: cli.File, options: SearchOptions) -> Printed {
  if options.threads is some(threads) { cores.at_most(threads) }
  words = load(words_file, text => wordlist.parse(text))
  fixed = if options.groups is some(file) {
    load(file, text => groups.parse(text, words))
  } else {
    Groups.empty(words.names.size)
  }

  results(words, fixed, options)
}

fn run_changes(words_file: cli.File, tree_file: cli.File, options: ChangesOptions) -> Printed {
  words = load(words_file, text => wordlist.parse(text))
  (tree, labels) = load(tree_file, text => newick.parse_with_labels(text, words))
  meanings = changes.select(words.meanings, options.meanings)
  proof parsimony.fits_the_table(tree, words)
  listing = changes.list(tree, labels, words.names, meanings)
  summary = listing.summary(words.names.size)
  format_tree(listing.tree, summary, warnings: "", as_newick: options.newick)
}

// What a command prints on standard output, and on standard error.
type Printed { output: Text, messages: Text = "" }

// Newick is for other programs to read, so its summary goes to standard error.
fn format_tree(take tree: Labeled, summary: Str, warnings: Str, as_newick: Bool) -> Printed {
  tree.put_in_order()
  if as_newick {
    Printed { output: newick.write(tree), messages: "{summary}\n{warnings}" }
  } else {
    Printed { output: drawing.write(summary, tree), messages: warnings }
  }
}

// With no ports, this can't ask for the number of cores, the time or a random number.
fn results(words: Wordlist, fixed: Groups, options: SearchOptions) -> Printed uses nothing {
  proved require words.is_complete()

  settings = analysis.Settings {
    outgroup: options.outgroup,
    seed: options.seed,
    starts: options.starts,
    resamples: options.resamples,
    min_support: options.min_support,
  }

  found = analysis.analyze(words, fixed, settings)
  tree =
    report.labeled_tree(found, words, fixed, percent_sign: if options.newick { "" } else { "%" })
  format_tree(tree, report.summary(found, words), report.warnings(words), as_newick: options.newick)
}

// One seed gives one result, whatever `--threads` says.
pub proof fn threads_make_no_difference(
  words: Wordlist,
  fixed: Groups,
  options: SearchOptions,
  threads: Positive?,
) {
  require words.is_complete()
  claim if results(words, fixed, options) returns one
      and results(words, fixed, SearchOptions { ..options, threads }) returns other {
    one == other
  }
}

// Reads and parses a file, and puts its name before any mistake.
fn load<T: Owned>(file: cli.File, parse: fn(Str) -> T fails Mistake) -> T {
  text = io.read_text(file.path()) catch error { fail Mistake { message: "{error.unquoted()}" } }
  parse(text.trim_prefix("\u{feff}")) catch mistake {
    fail Mistake { message: "{file.text()}: {mistake.message}" }
  }
}
