// The shape of an unrooted tree, in which moving a branch takes constant time.
import bitset { BitSet }
import ./groups { GroupId, whole_table }
import ./tree { Tree }
import ./wordlist { Language }

// Each branch has two ends. An end also stands for a subtree: all that would stay with it if its
// branch were cut. The first ends are the languages, and after those each fork has three in a row.
pub type End = Size

// A language that hasn't been added yet is across from itself. Each fork belongs to the smallest
// fixed group that it's inside, and a move that keeps the groups never changes which that is.
pub type Topology { pub readonly language_count: Size, ends: List<Links> }
  claim @ends.size >= @language_count
    and every end in 0..@language_count { @ends[end].group == no_group }

// A walk reads these at every step, so an end's children are stored although they could be worked
// out. A language is its own two children.
type Links { across: u32, left: u32, right: u32, group: i32 }

const no_group = -1

// Starts with one branch, between two languages.
pub fn Topology.new(language_count: Size, first: Language, second: Language) -> Topology {
  var ends = List<Links>()
  ends.reserve(full_end_count(language_count))
  for end in 0..language_count {
    ends.push(Links { across: u32(end), left: u32(end), right: u32(end), group: no_group })
  }

  var topology = Topology { language_count, ends }
  topology.link(first, second)
  topology
}

// The number of ends once every language has been added.
pub fn full_end_count(language_count: Size) -> Size { language_count + 3 * (language_count - 2) }

pub fn Topology.end_count(self) -> Size {
  claim result == @size()

  @ends.size
}

pub inline fn Topology.branch_count(self) -> Size { 2 * @fork_count() + 1 }

pub inline fn Topology.is_language(self, end: End) -> Bool { end < @language_count }

// Returns the other end of the same branch, which stands for the rest of the tree.
pub inline fn Topology.across(self, end: End) -> End {
  claim result == @other_end(end)

  @ends[end].across
}

// Returns the other two ends at the same fork.
pub inline fn Topology.beside(self, end: End) -> (End, End) {
  require not @is_language(end)

  turn = (end - @language_count) % 3
  (end + 1 - 3 * Int(turn == 2), end - 1 + 3 * Int(turn == 0))
}

// Returns the two subtrees that this one is made of, or a language twice.
pub inline fn Topology.children(self, end: End) -> (End, End) {
  claim result.0 == @left_of(end) and result.1 == @right_of(end)

  (@ends[end].left, @ends[end].right)
}

pub inline fn Topology.group_at(self, fork: End) -> GroupId { @ends[fork].group }

pub inline fn Topology.is_fork_of(self, end: End, group: GroupId) -> Bool {
  claim result == @is_fork_in(end, group)

  @ends[end].group == group
}

// Forks are numbered from 0, in the order that they were made.
pub inline fn Topology.fork_of(self, end: End) -> Size {
  require not @is_language(end)

  (end - @language_count) / 3
}

// Attaches a new language to the middle of the target's branch.
pub fn Topology.add(edit self, language: Language, target: End, group: GroupId = whole_table) {
  require @across(language) == language

  fork = @ends.size
  @ends.grow_by(3, Links {
    across: u32(fork),
    left: u32(fork),
    right: u32(fork),
    group: i32(group),
  })

  @link(language, fork)
  @insert_fork(fork, target)
}

// Cuts off a subtree, with the fork that holds it, and attaches it to the middle of the target's
// branch. That branch has to be outside the subtree, and not at that fork.
pub fn Topology.move(edit self, subtree: End, target: End) {
  fork = @across(subtree)
  (left, right) = @children(fork)
  @link(left, right)
  @insert_fork(fork, target)
}

// Returns the subtree of each fork that leads away from language 0, each before those inside it.
pub fn Topology.forks_from_top(self) -> List<End> {
  var forks = List<End>(), pending: List<End> = [@across(0)]
  forks.reserve(@fork_count())
  while pending.pop() is some(end) {
    if @is_language(end) { continue }
    forks.push(end)
    (left, right) = @children(end)
    pending.push(left)
    pending.push(right)
  }

  forks
}

// Returns the subtrees that lead from a child of `top` down to the target, which has to be inside
// it. The nearest are tried first, since most moves are short.
pub fn Topology.path_to(self, top: End, target: End) -> List<End> {
  var reached: List<(End, Size)> = [(top, 0)], at: Size = 0
  while reached[at].0 != target {
    if not @is_language(reached[at].0) {
      (left, right) = @children(reached[at].0)
      reached.push((left, at))
      reached.push((right, at))
    }

    at += 1
  }

  var path = List<End>()
  while at > 0 {
    (end, parent) = reached[at]
    path.push(end)
    at = parent
  }

  path.reverse()
  path
}

// Calls `visit` for each branch, with the subtree that leads away from language 0, and its
// languages.
pub fn Topology.each_branch(self, visit: fn(End, BitSet)) {
  var ends: List<End> = [@across(0)], parents_first = List<End>()
  while ends.pop() is some(end) {
    parents_first.push(end)
    if @is_language(end) { continue }
    (left, right) = @children(end)
    ends.extend([left, right])
  }

  var finished = List<BitSet>()
  for end in reverse parents_first {
    if @is_language(end) {
      finished.push(BitSet.of([end]))
    } else {
      sibling = finished.remove(finished.size - 1)
      finished[finished.size - 1].add_all(sibling)
    }

    visit(end, finished[finished.size - 1])
  }
}

// A branch divides the languages in two. Given either part, returns the one that `each_branch`
// reports.
pub fn branch_side(part: BitSet, language_count: Size) -> BitSet {
  if part.has(0) { part.complement(language_count) } else { part }
}

// Returns the branch that divides these languages from all the others, if there is one.
pub fn Topology.find_branch(self, languages: BitSet) -> End? {
  wanted = branch_side(languages, @language_count)
  var found: End? = none
  @each_branch((end, side) => {
    if side.key() == wanted.key() { found = end }
  })

  found
}

// Returns the tree with its root in the middle of this end's branch.
pub fn Topology.rooted_at(self, end: End) -> Tree {
  claim @is_rooted_as(result)

  :family([@subtree(end), @subtree(@across(end))])
}

fn Topology.subtree(self, end: End) -> Tree {
  claim @spells(end, result)

  if @is_language(end) { return :language(end) }
  (left, right) = @children(end)
  :family([@subtree(left), @subtree(right)])
}

// The links, for claims. Past the last end they're -1.
pub spec fn Topology.size(self) -> Int { @ends.size }

pub spec fn Topology.other_end(self, end: Int) -> Int {
  if @ends.get(end) is some(links) { links.across } else { -1 }
}

pub spec fn Topology.left_of(self, end: Int) -> Int {
  if @ends.get(end) is some(links) { links.left } else { -1 }
}

pub spec fn Topology.right_of(self, end: Int) -> Int {
  if @ends.get(end) is some(links) { links.right } else { -1 }
}

pub spec fn Topology.is_fork_in(self, end: Int, group: Int) -> Bool {
  end >= @language_count and @ends.get(end) is some(links) and links.group == group
}

// This is the end's subtree, with its children in their stored order.
pub spec fn Topology.spells(self, end: Int, tree: Tree) -> Bool {
  match tree {
    :language(language) => language == end and end < @language_count
    :family([left, right]) => @language_count <= end < @size()
      and @spells(@left_of(end), left)
      and @spells(@right_of(end), right)
    :family(_) => false
  }
}

// The tree is this one, with a root on one of its branches.
pub spec fn Topology.is_rooted_as(self, tree: Tree) -> Bool {
  tree is :family([one, other])
    and any end in 0..@size() { @spells(end, one) and @spells(@other_end(end), other) }
}

pub proof fn spelled_tree_is_binary(topology: Topology, end: Int, tree: Tree) {
  require topology.spells(end, tree)
  claim tree.is_binary()

  if tree is :family([left, right]) {
    spelled_tree_is_binary(topology, topology.left_of(end), left)
    spelled_tree_is_binary(topology, topology.right_of(end), right)
  }
}

inline fn Topology.fork_count(self) -> Size { (@ends.size - @language_count) / 3 }

fn Topology.insert_fork(edit self, fork: End, target: End) {
  (left, right) = @beside(fork)
  @link(right, @across(target))
  @link(left, target)
}

fn Topology.link(edit self, one: End, other: End) {
  @point(one, other)
  @point(other, one)
}

inline fn Topology.point(edit self, end: End, to: End) {
  @ends[end].across = u32(to)
  if @is_language(end) { return }
  (next, previous) = @beside(end)
  @ends[next].right = u32(to)
  @ends[previous].left = u32(to)
}
