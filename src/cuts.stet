// What each cut can save, kept from one round to the next. A cut is named by its fork's end, and
// cuts off the subtree that's across from it.
//
// A move changes few sets, so a round only tries again the cuts whose walks read any of them.
import ./placement { Walk, Walker }
import ./scored_tree { ScoredTree }
import ./topology { End }

// This is enough work to be worth handing to another thread.
const cuts_per_batch = 256

// A cut with a longer walk is tried in every round. It would nearly always need to be, and
// remembering such walks could take memory for every pair of languages.
const longest_watched_walk = 48

// A cut that's tried again leaves its old watches behind. When there are this many for each end,
// it's time to start afresh.
const most_watches = 16

pub data Move { subtree: End, target: End, saving: Int }

type Improvement { cut: End, saving: Int }

// One link in the list of cuts whose walks entered a subtree. Link 0 ends a list.
type Watch { cut: End, next: Size }

pub type Cuts {
  improvements: List<Improvement>,
  stale: List<End>,
  is_stale: List<Bool>,     // for each end
  first_watch: List<Size>,  // for each end
  watches: List<Watch>,
  batches: List<Batch>,
}

// What one thread has found. Each cut's walk has a run of the walker's `entered`.
type Batch { walker: Walker, trials: List<Trial> }
type Trial { cut: End, saving: Int, entered_count: Size }

pub fn Cuts.new(tree: ScoredTree) -> Cuts {
  end_count = tree.topology.end_count()
  var cuts = Cuts {
    improvements: [],
    stale: [],
    is_stale: List.filled(end_count, false),
    first_watch: List.filled(end_count, 0),
    watches: [Watch { cut: 0, next: 0 }],
    batches: [],
  }

  cuts.start_afresh(tree)
  cuts
}

// One round: returns the move that saves the most changes. A tie goes to the earliest cut.
pub fn Cuts.best_move(edit self, tree: ScoredTree) -> Move? {
  @try_stale(tree)
  Improvement { cut, saving } = try @improvements.min_by(found => (-found.saving, found.cut))

  walk = walk_for(tree, cut)
  place = @batches[0].walker.best_place(tree.topology, tree.subtrees, walk, saving - 1)
  if place is not some(found) or found.saving != saving { panic("a cut's saving is out of date") }
  Move { subtree: walk.moved, target: found.target, saving }
}

// Takes note of a move, given the ends whose children it changed in any way.
pub fn Cuts.note_changes(edit self, tree: ScoredTree, touched: [End]) {
  if @watches.size > most_watches * @first_watch.size { @start_afresh(tree) }
  for end in touched {
    @mark_fork_stale(tree, end)
    var at = replace(edit @first_watch[end], 0)
    while at != 0 {
      Watch { cut, next } = @watches[at]
      @mark_stale(cut)
      at = next
    }
  }
}

fn Cuts.start_afresh(edit self, tree: ScoredTree) {
  @first_watch.fill(0)
  @watches.truncate(1)

  // In this order, each walk mostly reads what the one before it did.
  for fork in tree.topology.forks_from_top() { @mark_fork_stale(tree, fork) }
}

// Tries the stale cuts, on all threads.
fn Cuts.try_stale(edit self, tree: ScoredTree) {
  @improvements.retain(found => not @is_stale[found.cut])
  stale = replace(edit @stale, [])
  batch_count = stale.size.ceil_div(cuts_per_batch)
  while @batches.size < batch_count { @batches.push(Batch { walker: Walker(), trials: [] }) }
  @batches[..batch_count].parallel_each((i, edit batch) => {
    batch.try_cuts(tree, stale.chunk_up_to(i, cuts_per_batch))
  })

  for batch in @batches[..batch_count] {
    var at: Size = 0
    for Trial { cut, saving, entered_count } in batch.trials {
      if saving > 0 { @improvements.push(Improvement { cut, saving }) }
      if entered_count > longest_watched_walk {
        @stale.push(cut)
      } else {
        @is_stale[cut] = false
        for end in batch.walker.entered[at..at + entered_count] {
          @watches.push(Watch { cut, next: @first_watch[end] })
          @first_watch[end] = @watches.size - 1
        }

        at += entered_count
      }
    }
  }
}

simd fn Batch.try_cuts(edit self, tree: ScoredTree, cuts: [End]) {
  @trials.clear()
  @walker.entered.clear()
  for cut in cuts {
    before = @walker.entered.size
    place = @walker.best_place(tree.topology, tree.subtrees, walk_for(tree, cut), 0)
    entered_count = @walker.entered.size - before
    if entered_count > longest_watched_walk { @walker.entered.truncate(before) }
    @trials.push(Trial { cut, saving: place?.saving else 0, entered_count })
  }
}

inline fn walk_for(tree: ScoredTree, cut: End) -> Walk {
  (left, right) = tree.topology.children(cut)
  Walk { moved: tree.topology.across(cut), left, right, group: tree.topology.group_at(cut) }
}

// Each of a fork's cuts reads all three of the subtrees around it.
inline fn Cuts.mark_fork_stale(edit self, tree: ScoredTree, fork: End) {
  (left, right) = tree.topology.beside(fork)
  for cut in [fork, left, right] { @mark_stale(cut) }
}

inline fn Cuts.mark_stale(edit self, cut: End) {
  if not replace(edit @is_stale[cut], true) { @stale.push(cut) }
}
