// An unrooted tree, with the Fitch sets of the subtree at each end of each branch.
//
// An edit only marks the subtrees that it changes as stale, so refresh an end before reading it. If
// a subtree is stale, so is every subtree that contains it.
import ./fitch { Row, Subtree, empty_row }
import ./groups { GroupId, whole_table }
import ./packing { Packed }
import ./topology { End, Topology }
import ./wordlist { Language }

pub type ScoredTree {
  pub readonly packed: read Packed,
  pub readonly topology: Topology,
  sets: List<Row>,
  known: List<Row>,
  is_fresh: List<Bool>,
}

// Starts with one branch, between two languages.
pub fn ScoredTree.new(packed: Packed, first: Language, second: Language) -> ScoredTree {
  language_count = packed.language_count
  end_count = language_count + 3 * (language_count - 2)
  var sets = List.filled(end_count * packed.width, empty_row)
  sets[..packed.sets.size].copy_from(packed.sets)
  ScoredTree {
    packed,
    topology: Topology(language_count, first, second),
    sets,
    known: sets,
    is_fresh: List.filled_by(end_count, end => end < language_count),
  }
}

// The classes that the subtree's root may have in a shortest history of that subtree alone.
pub inline fn ScoredTree.sets_of(self, end: End) -> [Row] {
  require @is_fresh[end]

  @sets.chunk(end, @packed.width)
}

pub inline fn ScoredTree.subtree(self, end: End) -> Subtree {
  Subtree { sets: @sets_of(end), known: @known.chunk(end, @packed.width) }
}

// The score of the whole tree, which has to have language 0 in it.
pub simd fn ScoredTree.score(self) -> Int {
  var total = @packed.unavoidable_changes, pairs: List<(End, End)> = [(0, @topology.across(0))]
  while pairs.pop() is some((left, right)) {
    total += fitch.changes(@packed.blocks, @sets_of(left), @sets_of(right))
    for end in [left, right] {
      if not @topology.is_language(end) { pairs.push(@topology.children(end)) }
    }
  }

  total
}

// Four subtrees meet at an inner branch, and can be paired in three ways. Returns whether this way
// needs fewer changes than both of the others.
pub simd fn ScoredTree.beats_rivals(self, end: End) -> Bool {
  (a, b) = @topology.children(end)
  (c, d) = @topology.children(@topology.across(end))
  fitch.is_best_pairing(@packed.blocks, @sets_of(a), @sets_of(b), @sets_of(c), @sets_of(d))
}

pub fn ScoredTree.add(edit self, language: Language, target: End, group: GroupId = whole_table) {
  @topology.add(language, target, group)
  @mark_fork_stale(@topology.across(language))
}

pub fn ScoredTree.move(edit self, subtree: End, target: End) {
  fork = @topology.across(subtree)
  @mark_fork_stale(fork)
  @topology.move(subtree, target)
  @mark_fork_stale(fork)
}

pub fn ScoredTree.refresh_all(edit self) {
  for end in 0..@topology.end_count() { @refresh(end) }
}

pub simd fn ScoredTree.refresh(edit self, end: End) {
  if @is_fresh[end] { return }
  (left, right) = @topology.children(end)
  @refresh(left)
  @refresh(right)

  width = @packed.width
  _ = fitch.join(@packed.blocks, edit @sets, left * width, right * width, end * width)
  fitch.unite(width, edit @known, left * width, right * width, end * width)
  @is_fresh[end] = true
}

// Marks every subtree that has this fork in it.
fn ScoredTree.mark_fork_stale(edit self, fork: End) {
  (left, right) = @topology.beside(fork)
  var pending: List<End> = [fork, left, right]
  while pending.pop() is some(end) {
    @is_fresh[end] = false
    next = @topology.across(end)
    if @topology.is_language(next) { continue }
    (one, other) = @topology.beside(next)
    if @is_fresh[one] { pending.push(one) }
    if @is_fresh[other] { pending.push(other) }
  }
}
