// The search for a short tree. It improves a starting tree by cutting and reattaching branches,
// which is known as subtree pruning and regrafting.
//
// The result doesn't depend on the threads. Work is split into the same pieces however many there
// are, each start has its own random numbers, and a tie goes to the earliest start or cut.
import parallel
import random { Rng }
import ./addition
import ./audit { Audited, is_one_side }
import ./cuts { Cuts }
import ./groups { Groups }
import ./packing { Patterns }
import ./running_score { RunningScore }
import ./scored_tree { ScoredTree }
import ./subtrees { Subtrees }
import ./topology { Topology }

// Starts and resamples are shared out in at most this many parts, which bounds the results in
// memory.
pub const max_parts = 256

pub data Found { topology: Topology, score: Int }

// Returns the best tree from several random starts.
pub fn best_of(patterns: Patterns, fixed: Groups, seed: u64, starts: Int) -> Found {
  require starts >= 1

  weights = List.filled(patterns.meaning_count(), 1)
  nothing: Found? = none
  best = parallel.fold(
    starts,
    max_parts,
    nothing,
    (edit kept, start) => {
      var rng = random.stream(seed, start)
      found = from_random_start(patterns.pack(weights), fixed, edit rng)
      keep_shorter(edit kept, Found { topology: found.tree.topology, score: found.score })
    },
    (edit kept, take later) => keep_shorter(edit kept, later),
  )

  best else panic("every start finds a tree")
}

fn keep_shorter(edit kept: Found?, take later: Found?) {
  if later is some(found) and (kept is not some(best) or found.score < best.score) { kept = later }
}

pub fn from_random_start(take subtrees: Subtrees, fixed: Groups, edit rng: Rng) -> Audited {
  claim result.tree.subtrees.table == (old subtrees).table
  claim every group in fixed.largest_first {
    is_one_side(result.shape, group.members, result.tree.subtrees.language_count)
  }

  start = addition.starting_tree(edit subtrees, fixed, edit rng)
  var tree = ScoredTree(start, subtrees)
  var cuts = Cuts(tree), running = RunningScore(tree)
  while cuts.best_move(tree) is some(move) {
    expected = running.total(tree) - move.saving
    touched = tree.move(move.subtree, move.target)
    running.note_move(tree, move.subtree, touched)
    if running.total(tree) != expected { panic("a move didn't save the changes that it promised") }
    cuts.note_changes(tree, touched)
  }

  expected = running.total(tree)
  audited = audit.check(tree, fixed)
  if audited.score != expected { panic("the running score is wrong") }
  audited
}
