// The warnings that `search` gives about a language that the table can't place.
import random { Rng }
import server/scenarios { CommandResult }
import ../main { refusal, run_score_on, run_search_on, with_program }

test "a language with hardly any known words gets a warning" with scenarios {
  sparse = """
    taxon,m1,m2,m3,m4,m5,m6,m7,m8,m9,m10,m11
    Greek,a,a,a,a,a,a,a,a,a,a,a
    Latin,a,a,a,a,a,a,a,a,a,b,b
    Thracian,a/b,a/?,-,,?,?,?,?,?,?,?
    """
  drawing = """
    2 changes for 3 languages and 11 meanings

    ┐
    ├── Greek
    └─┐
      ├── Latin
      └── Thracian

    """
  with_program(() => {
    expect run_search_on(sparse, "--resamples 0") == CommandResult {
      stdout: drawing,
      stderr: "warning: Thracian is known for only 1 of 11 meanings, so its place may be chance\n",
    }

    expect run_score_on(sparse, "(Greek,(Latin,Thracian));") == CommandResult { stdout: "2\n" }
    expect run_search_on(sparse, "--outgroup Basque")
      == refusal("the outgroup Basque isn't a language or a fixed group")
  })
}

test "an isolate gets a warning, and keeps its place and its support" with scenarios {
  slavic = List.filled_by(20, i => "Slavic{i + 1}")
  rows = slavic.map(name => "{name},b,b,b\n").join("")
  words_text = "language,dog,eye,two\nGreek,a,a,a\nIrish,a,a,a\nWelsh,a,a,a\n{rows}Basque,c,c,c\n"
  messages = """
    6 changes for 24 languages and 3 meanings, with support from 100 resamples
    warning: Basque shares a word for only 0 of 3 meanings, so its place may be chance

    """
  with_program(() => {
    expect run_search_on(words_text, "--min-support 70 --newick") == CommandResult {
      stdout: "(Greek,(Irish,Welsh,({slavic.join(",")},Basque)94));\n",
      stderr: messages,
    }
  })
}

test "a word isn't shared with the same language, or with an unknown cell" with scenarios {
  words_text = """
    language,m1,m2,m3,m4,m5,m6,m7,m8,m9,m10,m11
    Greek,a,a,g,g,g,g,g,g,g,g,g
    Basque,z/a,q/q,y,z,z,z,z,z,z,z,z
    Latin,a,a,a,a,a,a,a,a,a,a,a
    Thracian,a,?,y/?,?,?,?,?,?,?,?,?
    French,a,a,a,a,a,a,a,a,a,a,a
    """
  warnings = """
    warning: Basque shares a word for only 1 of 11 meanings, so its place may be chance
    warning: Thracian is known for only 1 of 11 meanings, so its place may be chance

    """
  with_program(() => {
    printed = run_search_on(words_text, "--newick", "Other,Basque,Thracian\nItalic,Latin,French\n")
    expect printed.stdout == "(Greek,((Basque,Thracian)Other,(Latin,French)Italic));\n"
    expect printed.exit_code == 0 and printed.stderr.cut('\n').1 == warnings
  })
}

test "a warning follows the summary, even for a language in a fixed group" with scenarios {
  messages = """
    2 changes for 4 languages and 2 meanings
    warning: Pictish is known for only 0 of 2 meanings, so its place may be chance

    """
  rows = "English,dog,hand\nGerman,kwon,hand\nWelsh,kwon,lam\nPictish,?,?\n"
  words_text = "language,dog,hand\n{rows}"
  with_program(() => {
    expect run_search_on(words_text, "--newick --resamples 0", "Brittonic,Welsh,Pictish\n")
      == CommandResult {
        stdout: "(English,(German,(Welsh,Pictish)Brittonic));\n",
        stderr: messages,
      }
  })
}

test "a warning's numbers and plural are written as in the summary" with scenarios {
  (known, meaning_count, share) =
    each((0, 1, "0 of 1 meaning"), (1000, 10_010, "1,000 of 10,010 meanings"))
  rows = [known + 1, known].map(count => ",a".repeat(count) + ",?".repeat(meaning_count - count))
  words_text = "language{",meaning".repeat(meaning_count)}\nL0{rows[0]}\nL1{rows[1]}\n"
  warnings = """
    warning: L0 shares a word for only {share}, so its place may be chance
    warning: L1 is known for only {share}, so its place may be chance

    """
  with_program(() => {
    expect run_search_on(words_text, "--starts 1 --resamples 0").stderr == warnings
  })
}

// Language Li is known for known_counts[i] of the meanings. The last column isn't a meaning.
fn table_knowing(edit rng: Rng, known_counts: [Int], meaning_count: Size) -> Text {
  known = ["a", "b", "a/b", "a/b/c", "c/c", "NA", "0"]
  unknown = ["?", "-", "", " ", "a/?", "-/b"]
  var text = "language{",meaning".repeat(meaning_count)},\n"
  for i, count in known_counts {
    var cells = List.filled_by(meaning_count, at => {
      if at < count { known[rng.below(known.size)] } else { unknown[rng.below(unknown.size)] }
    })

    rng.shuffle(edit cells)
    text.add("L{i},{cells.join(",")},\n")
  }

  text
}

// Works from the table's text, and compares the language with each other one in turn.
fn meanings_shared_by(language: Size, words_text: Str) -> Int {
  rows = words_text.lines()[1..].map(line => line.split(',').list()[1..].map(known_words))
  var count = 0
  for column, own in rows[language] {
    var others = List<Text>()
    for other, row in rows {
      if other != language { others.extend(row[column]) }
    }

    if own.any(word => others.has(word)) { count += 1 }
  }

  count
}

fn known_words(cell: Str) -> List<Text> {
  labels = cell.split('/').map(label => "{label.trim()}")
  if labels.any(label => label is "" | "?" | "-") { [] } else { labels }
}

test "just the languages under a tenth get a warning, once each" (seed: u32) with scenarios {
  var rng = random.new(seed)
  meaning_count = 10 * rng.between(1, 4) + rng.between(-1, 1)
  known_counts = List.filled_by(rng.between(3, 7), _ => {
    if rng.chance(0.3) { rng.between(0, meaning_count) } else { rng.below(6) }
  })

  words_text = table_knowing(edit rng, known_counts, meaning_count)
  var warnings = ""
  for i, known in known_counts {
    reasons = [("is known", known), ("shares a word", meanings_shared_by(i, words_text))]
    (reason, count) =
      reasons.first_where(one => F64(one.1) / F64(meaning_count) < 0.1) else continue
    warnings.add("warning: L{i} {reason} for only {count} of {meaning_count} meanings")
    warnings.add(", so its place may be chance\n")
  }

  choices = ["--outgroup L2", "--resamples 0", "--newick"]
  options = "--starts 1 {rng.sample(choices, rng.between(0, 3)).join(" ")}"
  groups_text: Str? = if rng.chance(0.5) { "Pair,L0,L1" } else { none }
  with_program(() => {
    printed = run_search_on(words_text, options, groups_text)
    (_, after_summary) = printed.stderr.cut('\n')
    expect (if options.contains("--newick") { after_summary } else { printed.stderr }) == warnings
    expect printed.exit_code == 0
  })
}
