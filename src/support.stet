// The bootstrap. It draws the meanings again with replacement, searches each such resample afresh,
// and counts how often each branch of the best tree comes back.
import bitset { BitSet }
import parallel
import random { Rng }
import ./groups { Groups }
import ./packing { Patterns }
import ./search
import ./topology { Topology, branch_side }

// Each branch's position in a tally of votes, by the key of the languages on one side of it.
type Ballot = Map<List<u64>, Size>

pub type Support {
  language_count: Size,
  pub readonly resamples: Int,
  ballot: Ballot,
  votes: List<Int>,
}

pub fn measure(
  best: Topology,
  patterns: Patterns,
  fixed: Groups,
  seed: u64,
  resamples: Int,
) -> Support {
  require best.language_count == patterns.language_count
  require best.language_count == fixed.of_language.size

  ballot = ballot_for(best, fixed)
  votes = parallel.fold(
    resamples,
    search.max_parts,
    List.filled(ballot.size, 0),
    (edit tally, resample) => {
      var rng = random.stream(seed, -1 - resample)  // The starts have the streams from 0 up.
      vote(edit tally, ballot, patterns, fixed, edit rng)
    },
    (edit tally, take later) => {
      for branch, count in later { tally[branch] += count }
    },
  )

  Support { language_count: best.language_count, resamples, ballot, votes }
}

// Returns none if there were no resamples, or if every tree has to have the family's branch.
pub fn Support.percent_for(self, family: BitSet) -> Int? {
  if @resamples == 0 { return none }
  branch = try @ballot.get(branch_side(family, @language_count).key())
  percent(@votes[branch], @resamples)
}

fn percent(votes: Int, resamples: Int) -> Int {
  require 0 <= votes <= resamples, resamples > 0

  // It never overstates the support, and is within one point of it.
  claim result * resamples <= 100 * votes < (result + 1) * resamples
  claim (result == 100) == (votes == resamples)

  100 * votes / resamples
}

// A vote for the branch of one language or of a fixed group would mean nothing, so those are left
// out.
fn ballot_for(best: Topology, fixed: Groups) -> Ballot {
  var forced = Set<List<u64>>(), ballot = Ballot()
  for group in fixed.largest_first {
    forced.add(branch_side(group.members, best.language_count).key())
  }

  best.each_branch((_, side) => {
    if 1 < side.count() < best.language_count - 1 and not forced.has(side.key()) {
      ballot.put(side.key(), ballot.size)
    }
  })

  ballot
}

fn vote(edit tally: [Int], ballot: Ballot, patterns: Patterns, fixed: Groups, edit rng: Rng) {
  packed = patterns.pack(draw_weights(edit rng, patterns.meaning_count()))
  tree = search.from_random_start(packed, fixed, edit rng)

  // A search settles ties by chance, so a branch that's only there by a tie gets no vote.
  tree.topology.each_branch((end, side) => {
    if ballot.get(side.key()) is some(branch) { tally[branch] += Int(tree.beats_rivals(end)) }
  })
}

// Returns how many times each meaning was drawn.
fn draw_weights(edit rng: Rng, meaning_count: Size) -> List<Int> {
  claim result.size == meaning_count and result.sum() == meaning_count

  var weights = List.filled(meaning_count, 0)
  for _ in 0..meaning_count { weights[rng.below(meaning_count)] += 1 }
  weights
}
