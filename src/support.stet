// The bootstrap. It draws the meanings again with replacement, searches each such resample afresh,
// and counts how often each branch of the best tree comes back.
import bitset { BitSet }
import parallel
import random { Rng }
import ./audit { Audited, is_one_side }
import ./groups { Groups }
import ./packing { Patterns, scores_exactly, weighted_minimum }
import ./scored_tree { ScoredTree }
import ./search
import ./topology { End, Topology, branch_side }
import ./tree { has_each_once }

// The branches that can be voted for. Their languages are numbered in the best tree's order, so
// each of its subtrees has a run of numbers with no gap, and that identifies it in any other tree.
type Ballot { numbers: List<Size>, branch_by_span: Map<Span, Size> }

// The lowest and highest numbers in a subtree, and how many it has.
type Span { first: Size, last: Size, count: Size }

pub type Support {
  language_count: Size,
  pub readonly resamples: Int,
  votes: Map<List<u64>, Int>,  // by the key of the languages on one side of a branch
}

pub fn measure(
  best: Topology,
  patterns: Patterns,
  fixed: Groups,
  seed: u64,
  resamples: Int,
) -> Support {
  require best.language_count == patterns.language_count
  require best.language_count == fixed.of_language.size

  (ballot, keys) = ballot_for(best, fixed)
  tallies = parallel.fold(
    resamples,
    search.max_parts,
    List.filled(keys.size, 0),
    (edit tally, resample) => {
      var rng = random.stream(seed, -1 - resample)  // The starts have the streams from 0 up.
      vote(edit tally, ballot, patterns, fixed, edit rng)
    },
    (edit tally, take later) => {
      for branch, count in later { tally[branch] += count }
    },
  )

  var votes = Map<List<u64>, Int>()
  for branch, key in take keys { votes.put(key, tallies[branch]) }
  Support { language_count: best.language_count, resamples, votes }
}

// Returns none if there were no resamples, or if every tree has to have the family's branch.
pub fn Support.percent_for(self, family: BitSet) -> Int? {
  if @resamples == 0 { return none }
  percent(try @votes.get(branch_side(family, @language_count).key()), @resamples)
}

fn percent(votes: Int, resamples: Int) -> Int {
  require 0 <= votes <= resamples, resamples > 0

  // It never overstates the support, and is within one point of it.
  claim result * resamples <= 100 * votes < (result + 1) * resamples
  claim (result == 100) == (votes == resamples)

  100 * votes / resamples
}

// Also returns each branch's key. A vote for the branch of one language or of a fixed group would
// mean nothing, so those are left out.
fn ballot_for(best: Topology, fixed: Groups) -> (Ballot, List<List<u64>>) {
  var forced = Set<List<u64>>()
  for group in fixed.largest_first {
    forced.add(branch_side(group.members, best.language_count).key())
  }

  var numbers = List<Size>.filled(best.language_count, 0)
  for number, language in best.rooted_at(0).languages() { numbers[language] = number }

  spans = spans_of(best, best.forks_from_top(), numbers)
  var branch_by_span = Map<Span, Size>(), keys = List<List<u64>>()
  best.each_branch((end, side) => {
    if 1 < side.count() < best.language_count - 1 and not forced.has(side.key()) {
      branch_by_span.put(spans[end], keys.size)
      keys.push(side.key())
    }
  })

  (Ballot { numbers, branch_by_span }, keys)
}

// Returns a list by end, which has the spans of the languages and of these forks.
fn spans_of(tree: Topology, forks_from_top: [End], numbers: [Size]) -> List<Span> {
  var spans = numbers.map(number => Span { first: number, last: number, count: 1 })
  spans.grow_to(tree.end_count(), Span { first: 0, last: 0, count: 0 })
  for fork in reverse forks_from_top {
    (left, right) = tree.children(fork)
    spans[fork] = Span {
      first: min(spans[left].first, spans[right].first),
      last: max(spans[left].last, spans[right].last),
      count: spans[left].count + spans[right].count,
    }
  }

  spans
}

fn vote(edit tally: [Int], ballot: Ballot, patterns: Patterns, fixed: Groups, edit rng: Rng) {
  tree = search_resample(
    patterns,
    fixed,
    draw_weights(edit rng, patterns.meaning_count()),
    edit rng,
  ).tree
  forks = tree.topology.forks_from_top()
  add_votes(edit tally, ballot, tree, forks, spans_of(tree.topology, forks, ballot.numbers))
}

// A search settles ties by chance, so a branch that ties with another pairing gets no vote.
fn add_votes(edit tally: [Int], ballot: Ballot, tree: ScoredTree, forks: [End], spans: [Span]) {
  claim every branch, votes in tally {
    votes == (old tally)[branch] + forks.count(fork => ballot.is_backed(branch, tree, fork, spans))
  }

  for at, fork in forks {
    invariant every branch, votes in tally {
      votes
        == (old tally)[branch]
          + forks[..at].count(done => ballot.is_backed(branch, tree, done, spans))
    }

    if ballot.branch_by_span.get(spans[fork]) is some(branch) {
      tally[branch] += Int(tree.beats_rivals(fork))
    }
  }
}

// The fork has the branch's span, and its rivals score worse (see `ties.untied_means_shorter`).
spec fn Ballot.is_backed(self, branch: Int, tree: ScoredTree, fork: End, spans: [Span]) -> Bool {
  spans.get(fork) is some(span)
    and @branch_by_span.get(span) is some(found)
    and found == branch
    and tree.is_untied(fork)
}

// Like the tree that's printed, a resample's has each language once, an exact score and the groups.
fn search_resample(patterns: Patterns, fixed: Groups, weights: [Int], edit rng: Rng) -> Audited {
  claim has_each_once(result.shape.leaves(), patterns.language_count)
  claim result.score == weighted_minimum(result.shape, patterns.meanings, weights)
  claim every group in fixed.largest_first {
    is_one_side(result.shape, group.members, patterns.language_count)
  }

  claim scores_exactly(result.tree.subtrees.table, patterns.meanings, weights)

  search.from_random_start(patterns.pack(weights), fixed, edit rng)
}

// Returns how many times each meaning was drawn.
fn draw_weights(edit rng: Rng, meaning_count: Size) -> List<Int> {
  claim result.size == meaning_count and result.sum() == meaning_count

  var weights = List.filled(meaning_count, 0)
  for _ in 0..meaning_count { weights[rng.below(meaning_count)] += 1 }
  weights
}
