// What each cut can save, kept from one round to the next. A cut is named by its fork's end, and
// cuts off the subtree that's across from it.
//
// A move changes few sets, so a round only tries again the cuts whose walks read any of them.
// And a walk only goes where it could match the best move that's known. If it can't, the cut waits
// for a round in which less will do.
import parallel
import ./placement { Place, Walk, Walker }
import ./scored_tree { ScoredTree }
import ./topology { End }

// This is enough work to be worth handing to another thread.
const cuts_per_batch = 256

// A cut with a longer walk is tried in every round. It would nearly always need to be, and
// remembering such walks could take memory for every pair of languages.
const longest_watched_walk = 48

// A cut that's tried again leaves its old watches behind. When there are this many for each end,
// it's time to start afresh.
const most_watches = 16

pub data Move { subtree: End, target: End, saving: Int }

// One link in the list of cuts whose walks entered a subtree. Link 0 ends a list.
type Watch { cut: End, next: Size }

pub type Cuts {
  stale: List<End>,  // with room for every cut, and one spare
  stale_count: Size,

  // These have an item for each end. A cut has either an exact saving or a hope, which is the most
  // that it could save.
  is_stale: List<Bool>,
  savings: List<Int>,
  hopes: List<Int>,
  first_watch: List<Size>,

  watches: List<Watch>,
}

// What one thread has found. Each cut's walk has a run of `entered`, unless it's too long.
type Batch { trials: List<Trial>, entered: List<End> }
type Trial { cut: End, place: Place, entered_count: Size }

pub fn Cuts.new(tree: ScoredTree) -> Cuts {
  end_count = tree.topology.end_count()
  var cuts = Cuts {
    stale: List.filled(end_count + 1, 0),
    stale_count: 0,
    is_stale: List.filled(end_count, false),
    savings: List.filled(end_count, 0),
    hopes: List.filled(end_count, 0),
    first_watch: List.filled(end_count, 0),
    watches: [Watch { cut: 0, next: 0 }],
  }

  cuts.watches.reserve(4 * end_count)
  cuts.start_afresh(tree)
  cuts
}

// One round: returns the move that saves the most changes. A tie goes to the earliest cut.
pub simd fn Cuts.best_move(edit self, tree: ScoredTree) -> Move? {
  stale = copy @stale[..replace(edit @stale_count, 0)]
  for cut in stale { (@is_stale[cut], @savings[cut], @hopes[cut]) = (false, 0, 0) }
  var most = @try_cuts(tree, stale, @savings.max() else 0)

  var hopeful = List<End>()
  if (@hopes.max() else 0) >= max(most, 1) {
    for cut, hope in @hopes {
      if hope >= max(most, 1) { hopeful.push(cut) }
    }

    most = @try_cuts(tree, hopeful, most)
  }

  if most == 0 { return none }
  walk = Walk.for_cut(tree.topology, @savings.find(most) else panic("some cut saves the most"))
  var walker = Walker.for_table(tree.subtrees)
  Place { target, saving } = walker.best_place(tree, walk, most)
  if target is not some(found) or saving != most { panic("a cut's saving is out of date") }
  Move { subtree: walk.moved, target: found, saving }
}

// Takes note of a move, given the ends whose children it changed in any way.
pub fn Cuts.note_changes(edit self, tree: ScoredTree, touched: [End]) {
  if @watches.size > most_watches * @first_watch.size { @start_afresh(tree) }
  for end in touched {
    @mark_fork_stale(tree, end)
    var at = replace(edit @first_watch[end], 0)
    while at != 0 {
      Watch { cut, next } = @watches[at]
      @mark_stale(cut)
      at = next
    }
  }
}

fn Cuts.start_afresh(edit self, tree: ScoredTree) {
  @first_watch.fill(0)
  @watches.truncate(1)

  // In this order, each walk mostly reads what the one before it did.
  for fork in tree.topology.forks_from_top() { @mark_fork_stale(tree, fork) }
}

// Tries the cuts on all threads. Takes the largest saving that's known, and returns what it is now.
fn Cuts.try_cuts(edit self, tree: ScoredTree, cuts: [End], known: Int) -> Int {
  batches = parallel.filled_by(cuts.size.ceil_div(cuts_per_batch), i => {
    try_batch(tree, cuts.chunk_up_to(i, cuts_per_batch), known)
  })

  var most = known
  for batch in batches {
    var at: Size = 0
    for Trial { cut, place, entered_count } in batch.trials {
      saving = if place.target is none { 0 } else { place.saving }
      (@savings[cut], @hopes[cut]) = (saving, place.saving - saving)
      most = max(most, saving)
      if entered_count > longest_watched_walk {
        @mark_stale(cut)
        continue
      }

      for end in batch.entered[at..at + entered_count] {
        @watches.push(Watch { cut, next: @first_watch[end] })
        @first_watch[end] = @watches.size - 1
      }

      at += entered_count
    }
  }

  most
}

simd fn try_batch(tree: ScoredTree, cuts: [End], known: Int) -> Batch {
  var walker = Walker.for_table(tree.subtrees), trials = List<Trial>(), least = max(known, 1)
  trials.reserve(cuts.size)
  walker.entered.reserve(4 * cuts.size)
  for cut in cuts {
    before = walker.entered.size
    place = walker.best_place(tree, Walk.for_cut(tree.topology, cut), least)
    least = max(least, place.saving)
    entered_count = walker.entered.size - before
    if entered_count > longest_watched_walk { walker.entered.truncate(before) }
    trials.push(Trial { cut, place, entered_count })
  }

  Batch { trials, entered: walker.entered }
}

// Each of a fork's cuts reads all three of the subtrees around it.
inline fn Cuts.mark_fork_stale(edit self, tree: ScoredTree, fork: End) {
  (left, right) = tree.topology.beside(fork)
  for cut in [fork, left, right] { @mark_stale(cut) }
}

// Whether a cut is stale already is hard to predict, so this has no branch.
inline fn Cuts.mark_stale(edit self, cut: End) {
  @stale[@stale_count] = cut
  @stale_count += Int(not replace(edit @is_stale[cut], true))
}
