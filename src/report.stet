// The words that `search` prints: its summary, its warnings and its families' labels.
import ./analysis { Analysis }
import ./groups { Groups }
import ./labeled { Labeled }
import ./wordlist { Wordlist }

pub fn summary(analysis: Analysis, words: Wordlist) -> Text {
  var text = totals(analysis.score, words.names.size, words.meanings.size)
  resamples = analysis.support.resamples
  if resamples > 0 {
    text.add(", with support from {resamples.with_noun("resample", "resamples")}")
  }

  text
}

// The summary of `changes` begins in the same way.
pub fn totals(change_count: Int, language_count: Int, meaning_count: Int) -> Text {
  score = change_count.with_noun("change", "changes")
  meanings = meaning_count.with_noun("meaning", "meanings")
  "{score} for {language_count.with_commas()} languages and {meanings}"
}

// Returns a line for each language that's known for fewer than a tenth of the meanings, or else
// shares a word for fewer than a tenth.
pub fn warnings(words: Wordlist) -> Text {
  meanings = words.meanings.size.with_noun("meaning", "meanings")
  shared = shared_meaning_counts(words)
  var text = ""
  for language, name in words.names {
    known = words.meanings.count(meaning => not meaning.cell(language).is_empty())
    reasons = [("is known", known), ("shares a word", shared[language])]
    too_few = reasons.first_where(((_, count)) => count * 10 < words.meanings.size)
    if too_few is some((reason, count)) {
      share = "{count.with_commas()} of {meanings}"
      text.add("warning: {name} {reason} for only {share}, so its place may be chance\n")
    }
  }

  text
}

// Counts, for each language, the meanings for which one of its words is also another language's.
fn shared_meaning_counts(words: Wordlist) -> List<Int> {
  var counts = List.filled(words.names.size, 0)
  for meaning in words.meanings {
    // A cell has each of its classes only once, so this counts languages.
    var users = List.filled(meaning.class_count, 0)
    for language in 0..counts.size {
      for class in meaning.cell(language) { users[class] += 1 }
    }

    for language, edit count in counts {
      if meaning.cell(language).any(class => users[class] > 1) { count += 1 }
    }
  }

  counts
}

// Each family is labeled with its support, or with its name if it's a fixed group.
pub fn labeled_tree(
  analysis: Analysis,
  words: Wordlist,
  fixed: Groups,
  percent_sign: Str,
) -> Labeled {
  labels = labeled.label_families(analysis.tree, family => {
    analysis.support.percent_for(family).map(percent => "{percent}{percent_sign}")
      else fixed.name_of(family)
  })

  Labeled.of(analysis.tree, words.names, labels)
}
