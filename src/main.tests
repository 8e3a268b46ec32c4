// Runs the real main on a simulated machine. The helpers come first, and then the tests of the
// options. Each other subject has a file in command_tests/.
import random
import server/scenarios { CommandResult, run_command, write_file }
import ./samples

pub const four_rows = """
  language,hand,dog,water
  English,hand,dog,water
  French,manus,hound,aqua
  German,hand,hound,water
  Italian,manus,hound,?
  """

pub const best_of_four = "((English,German),(French,Italian));"
pub const repeated_row = "language,dog\nA,x\nA,y"

// The machine starts with no files.
pub fn with_program(scene: fn()) { scenarios.run(main, autostart: false, scene) }

// These three save the table as t.csv, the groups as g.csv and the tree as t.nwk.
pub fn run_search_on(
  words_text: Str,
  options: Str = "",
  groups_text: Str? = none,
) -> CommandResult {
  write_file("t.csv", words_text)
  var command = "search t.csv"
  if groups_text is some(text) {
    write_file("g.csv", text)
    command.add(" --groups g.csv")
  }

  run_command("{command} {options}".trim())
}

pub fn run_score_on(words_text: Str, tree_text: Str) -> CommandResult {
  write_file("t.csv", words_text)
  write_file("t.nwk", tree_text)
  run_command("score t.csv t.nwk")
}

pub fn run_changes_on(words_text: Str, tree_text: Str, options: Str = "") -> CommandResult {
  write_file("t.csv", words_text)
  write_file("t.nwk", tree_text)
  run_command("changes t.csv t.nwk {options}".trim())
}

pub fn refusal(message: Str) -> CommandResult {
  CommandResult { exit_code: 2, stderr: "famtree: {message}\n" }
}

test "a number that's out of range is refused" with scenarios {
  with_program(() => {
    for option in [
      "--starts 0",
      "--resamples -1",
      "--threads 0",
      "--seed -1",
      "--seed 18446744073709551616",
    ] {
      expect run_search_on(four_rows, option).exit_code == 2
    }
  })
}

fn plain_options() -> SearchOptions {
  SearchOptions { groups: none, outgroup: none, newick: true, threads: none }
}

test "more starts find a shorter tree in noise" {
  var rng = random.new(1)
  noise = samples.wordlist_of(30, samples.random_meanings(edit rng, 30, 40, 4))
  scores = [1, 20].map(starts => {
    options = SearchOptions { ..plain_options(), starts: Positive(starts), resamples: 0 }
    printed = results(noise, Groups.empty(30), options)
    parsimony.score(newick.parse(printed.output, noise), noise.meanings)
  })

  expect scores[1] < scores[0]
}

test "another seed draws other resamples for the same tree" {
  printed = results(wordlist.parse(four_rows), Groups.empty(4), SearchOptions {
    ..plain_options(),
    seed: 2,
  })

  expect printed.output.starts_with("(English,((French,Italian)")
  expect not printed.output.contains("67")
}

const five_rows = """
  language,dog,hand
  English,dog,hand
  Irish,madra,lam
  Welsh,kwon,lam
  Swedish,kwon,hand
  Icelandic,kwon,hand
  """

fn with_two_files_of_groups(scene: fn()) {
  with_program(() => {
    write_file("a.csv", "Islands,English,Irish\n")
    write_file("b.csv", "Nordic,Swedish,Icelandic\n")
    scene()
  })
}

fn given_twice(option: Str) -> CommandResult {
  refusal("{option} can only be given once (see --help)")
}

test "a second --groups or --outgroup doesn't replace the first" with scenarios {
  with_two_files_of_groups(() => {
    expect run_search_on(five_rows, "--groups a.csv --groups b.csv") == given_twice("--groups")
    expect run_search_on(five_rows, "--outgroup=Irish --newick --outgroup Welsh")
      == given_twice("--outgroup")
  })
}

test "each group and outgroup that's given is obeyed, or else refused" (seed: u32) with scenarios {
  var rng = random.new(seed)

  // Each has an option, a value, and what the tree then has in it.
  choices = [
    ("--groups", "a.csv", "(English,Irish)Islands"),
    ("--groups", "b.csv", "(Swedish,Icelandic)Nordic"),
    ("--outgroup", "Welsh", ",Welsh);"),
    ("--seed", "2", ""),
    ("--starts", "3", ""),
  ]
  given = List.filled_by(rng.between(1, 4), _ => choices[rng.below(choices.size)])
  options = given.map(((option, value, _)) => option + ["=", " "][rng.below(2)] + value).join(" ")
  repeated = ["--groups", "--outgroup"].filter(option => given.count(one => one.0 == option) > 1)
  with_two_files_of_groups(() => {
    printed = run_search_on(five_rows, "--newick --resamples 0 {options}")
    if repeated.is_empty() {
      expect printed.exit_code == 0 and given.all(((_, _, part)) => printed.stdout.contains(part))
    } else {
      expect repeated.any(option => printed == given_twice(option))

      // The mistake comes before any in a file.
      expect run_search_on(repeated_row, options) == printed
      expect run_command("search missing.csv {options}") == printed
    }
  })
}

test "of any other option, the last value still counts" with scenarios {
  with_program(() => {
    first = "--seed 5 --starts 1 --resamples 7 --min-support 100 --threads 1 --newick"
    last = "--seed 2 --starts 3 --resamples 50 --min-support 10 --threads 2 --newick"
    printed = run_search_on(four_rows, "{first} {last}")
    expect printed.exit_code == 0 and printed == run_search_on(four_rows, last)
  })
}

test "a file or a name that looks like an option isn't a second one" with scenarios {
  with_program(() => {
    write_file("--outgroup", "language,dog\nA,x\nB,x\n--outgroup,x\n")
    printed = run_command("search --newick --outgroup=--outgroup -- --outgroup")
    expect printed.exit_code == 0 and printed.stdout == "((A,B),--outgroup);\n"
  })
}
