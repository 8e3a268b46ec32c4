// Fitch's rule, on 32 meanings at once.
//
// For each meaning, a subtree has the set of classes that its root may have in a shortest history.
// A *row* is a vector with a 16-bit lane for each of 32 meanings, and each bit says whether one
// class is in that meaning's set. A *block* has enough rows for all the classes of those meanings,
// and a subtree's sets are its blocks, one after another.
//
// An unknown word has the empty set. Fitch's rule then takes the other child's set, just as if it
// had every class. It does make a cost too high, but by the same amount at every place that a
// subtree could go, so only ever compare costs for one subtree.
import hint

pub const block_size = 32
pub const classes_per_row = 16
pub type Row = [u16; block_size]

// As a constant, this would be loaded from memory wherever it starts a sum.
pub inline fn empty_row() -> Row { [0; block_size] }

// A meaning weighs as much as the number of times that it was drawn in a resample, and an unused
// lane weighs nothing. A heavier meaning takes several lanes.
pub const max_weight = 7
pub data Block { weights: Row, first_row: u32, end_row: u32 }

// A subtree's sets, and the classes that any language in it is known to have.
pub data Subtree { sets: [Row], known: [Row] }

// What it costs to attach a subtree to one branch, and the least that it can cost on or inside
// each of the two subtrees that come next.
pub data Costs { here: Int, left_bound: Int, right_bound: Int }

// Writes the sets of the parent of two subtrees, and returns whether that changed them. The
// numbers say where in `rows` each one's sets start.
pub inline fn join(
  blocks: [Block],
  edit rows: [Row],
  left: Size,
  right: Size,
  parent: Size,
) -> Bool {
  var difference = empty_row()
  for block in blocks {
    var shared = empty_row()
    block.each_row(row => {
      shared = either(shared, both(rows[left + row], rows[right + row]))
    })

    disjoint = where_empty(shared, [u16.max_value(); block_size])
    block.each_row(row => {
      joined = two_of(rows[left + row], rows[right + row], disjoint)
      before = rows[parent + row]
      for k in 0..block_size { difference[k] |= joined[k] ^ before[k] }
      rows[parent + row] = joined
    })
  }

  var any_difference: u16 = 0
  for lane in difference { any_difference |= lane }
  any_difference != 0
}

pub inline fn unite(width: Size, edit rows: [Row], left: Size, right: Size, union: Size) {
  for row in 0..width {
    rows[union + row] = either(rows[left + row], rows[right + row])
  }
}

// Returns the changes that joining two subtrees adds to the score. This one is exact.
pub inline fn changes(blocks: [Block], left: [Row], right: [Row]) -> Int {
  require left.size == right.size

  var total = Sum {}
  for i, block in blocks {
    var shared = empty_row(), on_left = empty_row(), on_right = empty_row()
    block.each_row(row => {
      shared = either(shared, both(left[row], right[row]))
      on_left = either(on_left, left[row])
      on_right = either(on_right, right[row])
    })

    total.add(i, where_empty(shared, where_filled(on_left, where_filled(on_right, block.weights))))
  }

  total.value()
}

// Tries attaching `moved` to the branch between two subtrees. Writes the weights of the meanings
// that would need a change there.
//
// Further inside a subtree, a shortest history can only have a class that it can have here, or one
// that a language in that subtree is known to have. That gives the bounds. Most words are confined
// to one family, so they rule out nearly all of the tree.
pub inline fn try_branch(
  blocks: [Block],
  moved: [Row],
  left: Subtree,
  right: Subtree,
  edit missed: [Row],
) -> Costs {
  require left.sets.size == moved.size, left.known.size == moved.size
  require right.sets.size == moved.size, right.known.size == moved.size
  require missed.size == blocks.size

  var here = Sum {}, left_bound = Sum {}, right_bound = Sum {}
  for i, block in blocks {
    var in_two = Tally {}, moved_in_one = empty_row(), on_left = empty_row(), on_right = empty_row()
    block.each_row(row => {
      in_two.add(both(left.sets[row], right.sets[row]), moved[row])
      moved_in_one = either(moved_in_one, both(either(left.sets[row], right.sets[row]), moved[row]))
      on_left = either(on_left, both(left.known[row], moved[row]))
      on_right = either(on_right, both(right.known[row], moved[row]))
    })

    unmatched = where_empty(in_two.matches_or(moved_in_one), block.weights)
    missed[i] = unmatched
    here.add(i, unmatched)
    left_bound.add(i, where_empty(on_left, unmatched))
    right_bound.add(i, where_empty(on_right, unmatched))
  }

  Costs { here: here.value(), left_bound: left_bound.value(), right_bound: right_bound.value() }
}

// Like `try_branch`, for the branch from a fork that a walk has passed to the fork of `left` and
// `right`. The passed fork's other subtree is `sibling`. `trail` has the sets of all that's behind
// the walk, and `missed` the weights of the meanings that would need a change right at a fork. This
// reads their first halves, which are for the passed fork, and writes their second halves.
//
// A shortest history can give a fork any class that's in the most of its three neighbors' sets, and
// can give the middle of a branch any class that either of its forks can have.
pub inline fn try_fork(
  blocks: [Block],
  moved: [Row],
  sibling: [Row],
  left: Subtree,
  right: Subtree,
  edit trail: [Row],
  edit missed: [Row],
) -> Costs {
  require sibling.size == moved.size, trail.size == 2 * moved.size
  require left.sets.size == moved.size, left.known.size == moved.size
  require right.sets.size == moved.size, right.known.size == moved.size
  require missed.size == 2 * blocks.size

  var here = Sum {}, left_bound = Sum {}, right_bound = Sum {}
  for i, block in blocks {
    var shared = empty_row()
    block.each_row(row => { shared = either(shared, both(trail[row], sibling[row])) })

    disjoint = where_empty(shared, [u16.max_value(); block_size])
    var in_three = Tally {}, in_two = Tally {}, moved_in_one = empty_row()
    var on_left = empty_row(), on_right = empty_row()
    block.each_row(row => {
      joined = two_of(trail[row], sibling[row], disjoint)
      (one, other, wanted) = (left.sets[row], right.sets[row], moved[row])
      in_three.add(both(joined, both(one, other)), wanted)
      in_two.add(two_of(joined, one, other), wanted)
      moved_in_one = either(moved_in_one, both(either(joined, either(one, other)), wanted))
      on_left = either(on_left, both(left.known[row], wanted))
      on_right = either(on_right, both(right.known[row], wanted))
      trail[moved.size + row] = joined
    })

    unmatched = where_empty(in_three.matches_or(in_two.matches_or(moved_in_one)), block.weights)
    here.add(i, both(unmatched, missed[i]))
    missed[blocks.size + i] = unmatched
    left_bound.add(i, where_empty(on_left, unmatched))
    right_bound.add(i, where_empty(on_right, unmatched))
  }

  Costs { here: here.value(), left_bound: left_bound.value(), right_bound: right_bound.value() }
}

// Four subtrees can be paired in three ways. Returns whether pairing `first` with `a` needs fewer
// changes than pairing it with `b` or with `c`.
pub inline fn is_best_pairing(blocks: [Block], first: [Row], a: [Row], b: [Row], c: [Row]) -> Bool {
  require a.size == first.size, b.size == first.size, c.size == first.size

  // Next to one of the three, `first` can match what their fork has. It can also match that
  // subtree's own set, but only if the subtree's branch has a change.
  var gain_at_a = Sum {}, gain_at_b = Sum {}, gain_at_c = Sum {}
  for i, block in blocks {
    var in_three = Tally {}, in_two = Tally {}
    var with_a = empty_row(), with_b = empty_row(), with_c = empty_row()
    var b_and_c = empty_row(), a_and_c = empty_row(), a_and_b = empty_row()
    block.each_row(row => {
      in_three.add(both(a[row], both(b[row], c[row])), first[row])
      in_two.add(two_of(a[row], b[row], c[row]), first[row])
      with_a = either(with_a, both(first[row], a[row]))
      with_b = either(with_b, both(first[row], b[row]))
      with_c = either(with_c, both(first[row], c[row]))
      b_and_c = either(b_and_c, both(b[row], c[row]))
      a_and_c = either(a_and_c, both(a[row], c[row]))
      a_and_b = either(a_and_b, both(a[row], b[row]))
    })

    at_fork = in_two.matches_or(either(with_a, either(with_b, with_c)))
    missed = where_empty(either(in_three.classes, at_fork), block.weights)
    gain_at_a.add(i, where_filled(with_a, where_filled(b_and_c, missed)))
    gain_at_b.add(i, where_filled(with_b, where_filled(a_and_c, missed)))
    gain_at_c.add(i, where_filled(with_c, where_filled(a_and_b, missed)))
  }

  gain_at_a.value() > max(gain_at_b.value(), gain_at_c.value())
}

// Adds up a row of weights for each block. The lanes are emptied before even their total could
// overflow 16 bits, so nothing here wraps.
type Sum { lanes: Row = empty_row(), emptied: Int = 0 }

const blocks_per_sum = 256
expect blocks_per_sum * block_size * max_weight <= u16.max_value()

inline fn Sum.add(edit self, block_number: Size, weights: Row) {
  for k in 0..block_size { @lanes[k] = @lanes[k] +% weights[k] }
  if block_number % blocks_per_sum == blocks_per_sum - 1 {
    hint.cold_path()
    (@emptied, @lanes) = (@value(), empty_row())
  }
}

inline fn Sum.value(self) -> Int {
  var total: u16 = 0
  for lane in @lanes { total = total +% lane }
  @emptied + total
}

// The rows of a block's sets, merged so that a lane is empty only if its whole set is. `matches` is
// the same for the classes that the sets share with the moved subtree.
type Tally { classes: Row = empty_row(), matches: Row = empty_row() }

inline fn Tally.add(edit self, classes: Row, moved: Row) {
  @classes = either(@classes, classes)
  @matches = either(@matches, both(classes, moved))
}

// Returns the matches, but for a meaning whose set is empty, those of the next best classes.
inline fn Tally.matches_or(self, next_best: Row) -> Row {
  var chosen = empty_row()
  for k in 0..block_size {
    chosen[k] = if @classes[k] == 0 { next_best[k] } else { @matches[k] }
  }

  chosen
}

inline fn both(one: Row, other: Row) -> Row {
  var row = empty_row()
  for k in 0..block_size { row[k] = one[k] & other[k] }
  row
}

inline fn either(one: Row, other: Row) -> Row {
  var row = empty_row()
  for k in 0..block_size { row[k] = one[k] | other[k] }
  row
}

// With a third row that's full in the lanes of the disjoint meanings, this is Fitch's rule: the
// parent gets the classes that its children share, or if there are none, all of them.
inline fn two_of(a: Row, b: Row, c: Row) -> Row { either(both(a, b), both(either(a, b), c)) }

// Keeps the values in the lanes where `row` is empty, and clears the rest.
inline fn where_empty(row: Row, values: Row) -> Row {
  var kept = empty_row()
  for k in 0..block_size {
    kept[k] = if row[k] == 0 { values[k] } else { 0 }
  }

  kept
}

inline fn where_filled(row: Row, values: Row) -> Row {
  var kept = empty_row()
  for k in 0..block_size {
    kept[k] = if row[k] == 0 { 0 } else { values[k] }
  }

  kept
}

// Most blocks have one row, and few have more than four. A `for` would be unrolled for long runs,
// and setting that up takes longer than the work.
inline fn Block.each_row(self, visit: fn(Size)) {
  var row: Size = @first_row
  visit(row)
  row += 1
  if row >= @end_row { return }
  loop {
    visit(row)
    row += 1
    if row >= @end_row { return }
  }
}
