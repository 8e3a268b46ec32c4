import ./plain
import ./samples { any_meanings, random_groups }
import ./wordlist { Meaning }

// Each column has a letter for each of the languages A to E. Returns the support for A with B, in
// the tree ((A,B),C,(D,E)).
fn support_for_pair(columns: Str, fixed_rows: Str, resamples: Int) -> Int? {
  rows = List.filled_by(5, row => {
    "{Char("ABCDE"[row])},{columns.words().map(column => column[row..row + 1]).join(",")}"
  })

  words = wordlist.parse("{",meaning".repeat(columns.words().count())}\n{rows.join("\n")}")
  var best = Topology(5, 0, 1)
  for language in 2..5 { best.add(language, language - 1) }
  support =
    measure(best, Patterns(5, words.meanings), groups.parse(fixed_rows, words), 1, resamples)
  support.percent_for(BitSet.of([0, 1]))
}

test "a branch that every meaning shows has full support" {
  expect support_for_pair("xxyyy xxyyy", "", 300) == 100
}

test "a branch that the words say nothing about, or contradict, has none" {
  columns = each("xxxxx", "?????", "vwxyz", "xxxyy", "x?yyy", "??xyy", "xyxyy")
  expect support_for_pair(columns, "", 50) == 0
}

test "a branch that one meaning of ten shows is backed as often as that's drawn" {
  // The chance is 1 - 0.9^10, or 65%, and 1,000 resamples have a standard error of 1.5 points.
  percent = support_for_pair("xxyyy" + " xxxxx".repeat(9), "", 1000) else panic("it was measured")
  expect 61 <= percent <= 69
}

test "a fixed branch has no figure, from either side" {
  expect support_for_pair("xxyyy", each("G,A,B", "G,C,D,E"), 5) is none
}

test "there's no figure without resamples" { expect support_for_pair("xxyyy", "", 0) is none }

// The plain version compares the languages on each side of a branch.
test "a branch gets a vote from just the resamples that have it, and not by a tie" (seed: u32) {
  var rng = random.new(seed)
  language_count = rng.between(4, 14)
  patterns = Patterns(language_count, any_meanings(edit rng, language_count, 12))
  fixed = if rng.chance(0.5) {
    Groups.empty(language_count)
  } else {
    random_groups(edit rng, language_count)
  }

  best = search.best_of(patterns, fixed, seed, 1).topology
  trees = List.filled_by(4, resample => {
    var stream = random.stream(seed, -1 - resample)
    packed = patterns.pack(draw_weights(edit stream, patterns.meaning_count()))
    search.from_random_start(packed, fixed, edit stream).tree
  })

  support = measure(best, patterns, fixed, seed, trees.size)
  best.each_branch((_, side) => {
    if [side, side.complement(language_count)].any(part => fixed.name_of(part) is not none) {
      expect support.percent_for(side) is none
    } else if 1 < side.count() < language_count - 1 {
      votes =
        trees.count(tree => tree.topology.find_branch(side) is some(end) and tree.beats_rivals(end))
      expect support.percent_for(side) == 25 * votes
    }
  })
}

test "a resample's search is the plain search of the meanings that were drawn" (seed: u32) {
  var rng = random.new(seed)
  language_count = rng.between(8, 12)
  meanings = any_meanings(edit rng, language_count, 12)
  fixed = random_groups(edit rng, language_count)
  weights = draw_weights(edit rng, meanings.size)
  var drawn = List<Meaning>(), same_rng = copy rng
  for i, meaning in meanings { drawn.grow_by(weights[i], meaning) }

  expect search_resample(Patterns(language_count, meanings), fixed, weights, edit rng).tree.topology
    == plain.from_random_start(drawn, fixed, edit same_rng)
}
