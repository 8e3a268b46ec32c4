// Fitch's rule, on 64 meanings in each machine word.
//
// For each meaning, a subtree has the set of classes that its root may have in a shortest history.
// A
// *plane* is a u64 whose bit m says whether one class is in the set of meaning m. A *block* has all
// the planes of up to 64 meanings, and a subtree's sets are its blocks, one after another.

// A row is as many planes as fit in a vector register.
pub const row_size = 4
pub type Row = [u64; row_size]
pub const empty_row: Row = [0; row_size]

pub const block_size = 64

// A meaning counts as many times as it was drawn in a resample. Its bits in `ones` and `twos` are
// the binary digits of that weight, so unused bits weigh nothing.
pub const max_weight = 3
pub data Block { first_row: Size, end_row: Size, ones: u64, twos: u64 }

// Writes the sets of the parent of two subtrees, and returns the changes that joining them adds.
pub simd fn join(blocks: [Block], left: [Row], right: [Row], edit parent: [Row]) -> Int {
  require left.size == parent.size, right.size == parent.size

  var changes = 0
  for block in blocks {
    disjoint = block.disjoint(left, right)
    for row in block.first_row..block.end_row {
      parent[row] = join_rows(left[row], right[row], disjoint)
    }

    changes += block.weigh(disjoint)
  }

  changes
}

pub simd fn unite(left: [Row], right: [Row], edit union: [Row]) {
  require left.size == union.size, right.size == union.size

  for row in 0..union.size {
    for k in 0..row_size { union[row][k] = left[row][k] | right[row][k] }
  }
}

// Returns the changes that are added by attaching a subtree to the branch between two others.
pub inline fn attachment_cost(blocks: [Block], moved: [Row], left: [Row], right: [Row]) -> Int {
  require left.size == moved.size, right.size == moved.size

  var changes = 0
  for block in blocks {
    disjoint = block.disjoint(left, right)
    var shared = empty_row
    for row in block.first_row..block.end_row {
      branch = join_rows(left[row], right[row], disjoint)
      for k in 0..row_size { shared[k] |= moved[row][k] & branch[k] }
    }

    changes += block.weigh(in_no_plane(shared))
  }

  changes
}

// Writes the parent's sets as `join` does, and meanwhile weighs the meanings in which `moved` has
// no class in common with either the parent or `known`. Returns false as soon as that reaches the
// limit, and then leaves the parent unfinished.
pub inline fn join_within_limit(
  blocks: [Block],
  left: [Row],
  right: [Row],
  edit parent: [Row],
  moved: [Row],
  known: [Row],
  limit: Int,
) -> Bool {
  require left.size == parent.size, right.size == parent.size
  require moved.size == parent.size, known.size == parent.size

  var unmatched = 0
  for block in blocks {
    disjoint = block.disjoint(left, right)
    var shared = empty_row
    for row in block.first_row..block.end_row {
      joined = join_rows(left[row], right[row], disjoint)
      parent[row] = joined
      for k in 0..row_size { shared[k] |= moved[row][k] & (joined[k] | known[row][k]) }
    }

    unmatched += block.weigh(in_no_plane(shared))
    if unmatched >= limit { return false }
  }

  true
}

// Returns the meanings whose two sets have no class in common.
inline fn Block.disjoint(self, left: [Row], right: [Row]) -> u64 {
  var shared = empty_row
  for row in @first_row..@end_row {
    for k in 0..row_size { shared[k] |= left[row][k] & right[row][k] }
  }

  in_no_plane(shared)
}

inline fn join_rows(left: Row, right: Row, disjoint: u64) -> Row {
  var joined = empty_row
  for k in 0..row_size { joined[k] = join_planes(left[k], right[k], disjoint) }
  joined
}

// Fitch's rule: the parent gets the classes that its children share, or if there are none, all of
// them.
inline fn join_planes(left: u64, right: u64, disjoint: u64) -> u64 {
  (left & right) | ((left | right) & disjoint)
}

inline fn in_no_plane(row: Row) -> u64 {
  var found: u64 = 0
  for k in 0..row_size { found |= row[k] }
  ~found
}

inline fn Block.weigh(self, meanings: u64) -> Int {
  (meanings & @ones).count_ones() + 2 * (meanings & @twos).count_ones()
}
