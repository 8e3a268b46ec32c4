// An unrooted tree, with the Fitch sets of the subtree at each end of each branch.
//
// An edit only marks the subtrees that it changes as stale, so refresh an end before reading it. If
// a subtree is stale, so is every subtree that contains it.
import ./fitch { Row, empty_row }
import ./groups { GroupId, whole_table }
import ./packing { Packed }
import ./topology { End, Topology }
import ./wordlist { Language }

pub type ScoredTree {
  pub readonly packed: read Packed,
  pub readonly topology: Topology,
  sets: List<Row>,
  known: List<Row>,
  changes: List<Int>,
  is_fresh: List<Bool>,
  scratch: List<Row>,
}

// Starts with one branch, between two languages.
pub fn ScoredTree.new(packed: Packed, first: Language, second: Language) -> ScoredTree {
  language_count = packed.language_count
  end_count = language_count + 3 * (language_count - 2)
  var sets = List.filled(end_count * packed.width, empty_row)
  for language in 0..language_count {
    packed.write_sets(language, edit sets.chunk(language, packed.width))
  }

  var known = List.filled(sets.size, empty_row)
  known[..packed.known.size].copy_from(packed.known)
  ScoredTree {
    packed,
    topology: Topology(language_count, first, second),
    sets,
    known,
    changes: List.filled(end_count, 0),
    is_fresh: List.filled_by(end_count, end => end < language_count),
    scratch: List.filled(packed.width, empty_row),
  }
}

// The classes that the subtree's root may have in a shortest history of that subtree alone.
pub inline fn ScoredTree.sets_of(self, end: End) -> [Row] {
  require @is_fresh[end]

  @sets.chunk(end, @packed.width)
}

// The classes that any language in the subtree is known to have.
pub inline fn ScoredTree.known_in(self, end: End) -> [Row] {
  require @is_fresh[end]

  @known.chunk(end, @packed.width)
}

// The score of the whole tree, which has to have language 0 in it.
pub fn ScoredTree.score(self) -> Int {
  rest = @topology.across(0)
  var root = List.filled(@packed.width, empty_row)
  @packed.unavoidable_changes
    + @changes[rest]
    + fitch.join(@packed.blocks, @sets_of(0), @sets_of(rest), edit root)
}

// The changes that are added by attaching `moved` to a branch between the other two subtrees.
pub simd fn ScoredTree.attachment_cost(self, moved: End, left: End, right: End) -> Int {
  fitch.attachment_cost(@packed.blocks, @sets_of(moved), @sets_of(left), @sets_of(right))
}

// Four subtrees meet at an inner branch, and can be paired in three ways. Returns whether this way
// needs fewer changes than both of the others.
pub fn ScoredTree.beats_rivals(self, end: End) -> Bool {
  (a, b) = @topology.children(end)
  (c, d) = @topology.children(@topology.across(end))
  @pairing_cost(a, b, c, d) < min(@pairing_cost(a, c, b, d), @pairing_cost(a, d, b, c))
}

fn ScoredTree.pairing_cost(self, a: End, b: End, c: End, d: End) -> Int {
  blocks = @packed.blocks
  var left = List.filled(@packed.width, empty_row), right = copy left, root = copy left
  within_pairs = fitch.join(blocks, @sets_of(a), @sets_of(b), edit left)
    + fitch.join(blocks, @sets_of(c), @sets_of(d), edit right)
  within_pairs + fitch.join(blocks, left, right, edit root)
}

pub fn ScoredTree.add(edit self, language: Language, target: End, group: GroupId = whole_table) {
  @topology.add(language, target, group)
  @mark_fork_stale(@topology.across(language))
}

pub fn ScoredTree.move(edit self, subtree: End, target: End) {
  fork = @topology.across(subtree)
  @mark_fork_stale(fork)
  @topology.move(subtree, target)
  @mark_fork_stale(fork)
}

pub fn ScoredTree.refresh_all(edit self) {
  for end in 0..@topology.end_count() { @refresh(end) }
}

pub fn ScoredTree.refresh(edit self, end: End) {
  if @is_fresh[end] { return }
  (left, right) = @topology.children(end)
  @refresh(left)
  @refresh(right)

  width = @packed.width
  added =
    fitch.join(@packed.blocks, @sets.chunk(left, width), @sets.chunk(right, width), edit @scratch)
  @sets.chunk(end, width).copy_from(@scratch)
  fitch.unite(@known.chunk(left, width), @known.chunk(right, width), edit @scratch)
  @known.chunk(end, width).copy_from(@scratch)
  @changes[end] = @changes[left] + @changes[right] + added
  @is_fresh[end] = true
}

// Marks every subtree that has this fork in it.
fn ScoredTree.mark_fork_stale(edit self, fork: End) {
  (left, right) = @topology.beside(fork)
  var pending: List<End> = [fork, left, right]
  while pending.pop() is some(end) {
    @is_fresh[end] = false
    next = @topology.across(end)
    if @topology.is_language(next) { continue }
    (one, other) = @topology.beside(next)
    if @is_fresh[one] { pending.push(one) }
    if @is_fresh[other] { pending.push(other) }
  }
}
