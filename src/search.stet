// The search for a short tree. It improves a starting tree by cutting and reattaching branches,
// which is known as subtree pruning and regrafting.
//
// The result doesn't depend on the threads. Work is split into the same pieces however many there
// are, each start has its own random numbers, and every tie goes to the earliest piece.
import parallel
import random { Rng }
import ./addition
import ./groups { Groups }
import ./packing { Packed }
import ./placement { Place, Walk, Walker }
import ./scored_tree { ScoredTree }
import ./subtrees { Subtrees }
import ./topology { End, Topology }

// This is enough work to be worth handing to another thread.
const cuts_per_batch = 64

// Starts and resamples are shared out in at most this many parts, which bounds the results in
// memory.
pub const max_parts = 256

pub data Found { topology: Topology, score: Int }

type Move { subtree: End, target: End, saving: Int }

// Returns the best tree from several random starts.
pub fn best_of(packed: Packed, fixed: Groups, seed: u64, starts: Int) -> Found {
  require starts >= 1

  nothing: Found? = none
  best = parallel.fold(
    starts,
    max_parts,
    nothing,
    (edit kept, start) => {
      var rng = random.stream(seed, start)
      tree = from_random_start(packed, fixed, edit rng)
      keep_shorter(edit kept, Found { topology: tree.topology, score: tree.score() })
    },
    (edit kept, take later) => keep_shorter(edit kept, later),
  )

  best else panic("every start finds a tree")
}

fn keep_shorter(edit kept: Found?, take later: Found?) {
  if later is some(found) and (kept is not some(best) or found.score < best.score) { kept = later }
}

pub fn from_random_start(packed: Packed, fixed: Groups, edit rng: Rng) -> ScoredTree {
  var subtrees = Subtrees(packed)
  start = addition.starting_tree(edit subtrees, fixed, edit rng)
  var tree = ScoredTree(start, subtrees)
  while best_move(tree) is some(move) {
    expected = tree.score() - move.saving
    tree.move(move.subtree, move.target)
    if tree.score() != expected { panic("a move didn't save the changes that it promised") }
  }

  tree
}

// One round: tries every cut, on all threads, and returns the move that saves the most changes.
fn best_move(tree: ScoredTree) -> Move? {
  first_fork = tree.topology.language_count
  end_count = tree.topology.end_count()
  moves = parallel.filled_by((end_count - first_fork).ceil_div(cuts_per_batch), batch => {
    start = first_fork + batch * cuts_per_batch
    best_move_among(tree, start, min(start + cuts_per_batch, end_count))
  })

  moves.filter_map(move => move).min_by(move => -move.saving)
}

// Tries cutting off the subtree that's across from each of these ends.
fn best_move_among(tree: ScoredTree, start: End, stop: End) -> Move? {
  var walker = Walker(), best: Move? = none
  for fork in start..stop {
    subtree = tree.topology.across(fork)
    (left, right) = tree.topology.children(fork)
    walk = Walk { moved: subtree, left, right, group: tree.topology.group_at(fork) }
    if walker.best_place(tree.topology, tree.subtrees, walk, best?.saving else 0)
        is some(Place { target, saving }) {
      best = Move { subtree, target, saving }
    }
  }

  best
}
