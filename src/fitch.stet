// Fitch's rule, on 32 meanings at once.
//
// For each meaning, a subtree has the set of classes that its root may have in a shortest history.
// A *row* is a vector with a 16-bit lane for each of 32 meanings, and each bit says whether one
// class is in that meaning's set. A *block* has enough rows for all the classes of those meanings,
// and a subtree's sets are its blocks, one after another.
//
// An unknown word has the empty set. Fitch's rule then takes the other child's set, just as if it
// had every class. It does make a cost too high, but by the same amount at every place that a
// subtree could go, so only ever compare costs for one subtree.
part lanes, proofs/fitch

import ./classes {
  Classes, all_meet, bits, changes_in_pairs, covers, gains, is_known, is_open, is_shut_out, joined,
  majority, meet, meets_two, misses, need_a_change, picked,
}

pub const block_size = 32
pub const classes_per_row = 16
pub type Row = [u16; block_size]

// As a constant, this would be loaded from memory wherever it starts a sum.
pub inline fn empty_row() -> Row { [0; block_size] }

// A meaning weighs as much as the number of times that it was drawn in a resample, and an unused
// lane weighs nothing. A heavier meaning takes several lanes.
pub const max_weight = 7

pub data Block { weights: Row, first_row: u32, end_row: u32 }
  where first_row < end_row and every weight in weights { weight <= max_weight }

// A subtree's sets, and the classes that any language in it is known to have.
pub data Subtree { sets: [Row], known: [Row] }

// A subtree is *open* in a meaning if its children's sets share no class. That's noted among the
// known classes, in the lowest bit of a block's first row, so classes are numbered from the next.
const open_bit: u16 = 1
pub const first_class = 1

// What it costs to attach the moved subtree to another's branch, and the least that it can cost on
// any branch inside that one.
pub data Costs { on_branch: Int, inside: Int }

// These are the costs on the branch between `behind` and `ahead`, which has the `known` classes.
pub spec fn Costs.are_for(
  self,
  blocks: [Block],
  moved: [Row],
  behind: [Row],
  ahead: [Row],
  known: [Row],
) -> Bool {
  opaque

  @on_branch == weigh(blocks, lane => misses(lane.of(moved), lane.of(behind), lane.of(ahead)))
    and @inside == weigh(
      blocks,
      lane => is_shut_out(lane.of(moved), lane.of(behind), lane.of(ahead), lane.of(known)),
    )
}

// Writes the sets of the parent of two subtrees and where it's open, and returns whether any of
// that changed. The numbers say where in `rows` each part starts.
pub inline fn join(
  blocks: [Block],
  edit rows: [Row],
  left: Size,
  right: Size,
  parent: Size,
  parent_known: Size,
) -> Bool {
  spec parts = Parts { left, right, parent, parent_known }
  spec is_apart = is_layout(blocks, parts.room())
  claim keeps_start(old rows, rows, min(parent, parent_known))
  claim if is_apart {
    in_each_lane(blocks, lane => {
      (one, other) = (lane.at(old rows, left), lane.at(old rows, right))
      lane.at(rows, parent) == joined(one, other)
        and is_open(lane.at(rows, parent_known)) != meet(one, other)
    })
  }

  claim if is_apart { result == (rows != old rows) }

  var difference = empty_row()
  for i, block in blocks {
    spec done = if i == 0 { 0 } else { blocks[i - 1].end_row }

    invariant if is_apart {
      in_each_lane(blocks[..i], lane => parts.are_joined(lane, old rows, rows))
    }

    invariant if is_apart { parts.keeps_others(old rows, rows, 0, done) }
    invariant if is_apart { is_clear(difference) == (rows == old rows) }

    block.join(edit rows, left, right, parent, parent_known, edit difference)
  }

  var any_difference: u16 = 0
  for k, lane in difference {
    invariant (any_difference == 0) == every earlier in 0..k { difference[earlier] == 0 }

    any_difference |= lane
  }

  any_difference != 0
}

inline fn Block.join(
  self,
  edit rows: [Row],
  left: Size,
  right: Size,
  parent: Size,
  parent_known: Size,
  edit difference: Row,
) {
  spec parts = Parts { left, right, parent, parent_known }
  spec is_apart = @end_row <= parts.room()
  claim keeps_start(old rows, rows, min(parent, parent_known))
  claim if is_apart {
    every index in 0..block_size {
      parts.are_joined(Lane { block: self, index }, old rows, rows)
    }
  }

  claim if is_apart { parts.keeps_others(old rows, rows, @first_row, @end_row) }
  claim if is_apart {
    is_clear(difference) == (is_clear(old difference) and rows == old rows)
  }

  var shared = empty_row()
  @each_row(row => {
    invariant @merges(
      shared,
      row,
      (r, k) => bits_at(rows, left + r, k) & bits_at(rows, right + r, k),
    )

    shared = either(shared, both(rows[left + row], rows[right + row]))
  })

  proof shows_any(self, shared, (r, k) => bits_at(rows, left + r, k) & bits_at(rows, right + r, k))
  prove @shows(shared, lane => meet(lane.at(rows, left), lane.at(rows, right)))
  disjoint = where_empty(shared, full_row())
  @each_row(row => {
    invariant every r in 0..rows.size {
      parent + @first_row <= r < parent + row or rows[r] == (old rows)[r]
    }

    invariant if is_apart {
      is_clear(difference) == (is_clear(old difference) and rows == old rows)
    }

    invariant if is_apart {
      every r in @first_row..row {
        every k in 0..block_size {
          bits_at(rows, parent + r, k) == picked(
            bits_at(old rows, left + r, k),
            bits_at(old rows, right + r, k),
            shared[k] != 0,
          )
        }
      }
    }

    joined_row = two_of(rows[left + row], rows[right + row], disjoint)
    prove if is_apart {
      rows[left + row] == (old rows)[left + row] and rows[right + row] == (old rows)[right + row]
    }

    prove every k in 0..block_size {
      joined_row[k] == picked(rows[left + row][k], rows[right + row][k], shared[k] != 0)
    }

    overwrite(edit rows[parent + row], joined_row, edit difference)
  })

  var known = copy rows[parent_known + @first_row]
  for k in 0..block_size { known[k] = (known[k] & ~open_bit) | (disjoint[k] & open_bit) }
  overwrite(edit rows[parent_known + @first_row], known, edit difference)
}

// Returns whether a fork's known classes include all of a child's. Only a check needs this.
pub fn covers_child(blocks: [Block], known: [Row], child: Subtree) -> Bool {
  claim if result {
    in_each_lane(blocks, lane => covers(lane.of(known), lane.of(child.known), lane.of(child.sets)))
  }

  blocks.all(block => block.covers_child(known, child))
}

fn Block.covers_child(self, known: [Row], child: Subtree) -> Bool {
  claim if result {
    every index in 0..block_size {
      lane = Lane { block: self, index }
      covers(lane.of(known), lane.of(child.known), lane.of(child.sets))
    }
  }

  is_covered = every row in @first_row..@end_row {
    every k in 0..block_size {
      uncovered(known[row][k], child.known[row][k], child.sets[row][k], row == @first_row) == 0
    }
  }

  if is_covered {
    proof rows_are_covered(self, known, child.known, child.sets)
  }

  is_covered
}

fn uncovered(known: u16, child_known: u16, child: u16, is_first_row: Bool) -> u16 {
  mask = if is_first_row { ~open_bit } else { u16.max_value() }
  ((child_known & mask) | child) & ~(known & mask)
}

// If both subtrees are forks, this spoils the note of where their union is open.
pub inline fn unite(width: Size, edit rows: [Row], left: Size, right: Size, union: Size) {
  claim keeps_start(old rows, rows, union)

  for row in 0..width {
    rows[union + row] = either(rows[left + row], rows[right + row])
  }
}

// Returns the changes that joining two subtrees adds to the score. This one is exact.
pub inline fn changes(blocks: [Block], left: [Row], right: [Row]) -> Int {
  require left.size == right.size
  claim result == weigh(blocks, lane => need_a_change(lane.of(left), lane.of(right)))

  var total = Sum {}
  for i, block in blocks {
    invariant total.holds(
      i,
      weigh(blocks[..i], lane => need_a_change(lane.of(left), lane.of(right))),
    )

    var shared = empty_row(), on_left = empty_row(), on_right = empty_row()
    block.each_row(row => {
      invariant block.merges_shared(shared, row, left, right)
      invariant block.merges(on_left, row, (r, k) => bits_at(left, r, k))
      invariant block.merges(on_right, row, (r, k) => bits_at(right, r, k))

      shared = either(shared, both(left[row], right[row]))
      on_left = either(on_left, left[row])
      on_right = either(on_right, right[row])
    })

    proof shows_shared(block, shared, left, right)
    proof shows_known(block, on_left, left)
    proof shows_known(block, on_right, right)
    changed = where_empty(shared, where_filled(on_left, where_filled(on_right, block.weights)))
    proof weighs(block, changed, lane => need_a_change(lane.of(left), lane.of(right)))
    total.add(i, changed)
  }

  total.value()
}

// Tries attaching `moved` to the branch between two subtrees, and returns the costs for each.
pub inline fn try_branch(
  blocks: [Block],
  moved: [Row],
  left: Subtree,
  right: Subtree,
) -> (Costs, Costs) {
  require left.sets.size == moved.size, left.known.size == moved.size
  require right.sets.size == moved.size, right.known.size == moved.size
  claim result.0.are_for(blocks, moved, right.sets, left.sets, left.known)
  claim result.1.are_for(blocks, moved, left.sets, right.sets, right.known)

  var on_branch = Sum {}, inside_left = Sum {}, inside_right = Sum {}
  for i, block in blocks {
    invariant have_costs(
      on_branch,
      inside_left,
      blocks[..i],
      moved,
      lane => lane.of(right.sets),
      left,
    )
    invariant have_costs(
      on_branch,
      inside_right,
      blocks[..i],
      moved,
      lane => lane.of(left.sets),
      right,
    )

    var branch = Branch {}, in_left = empty_row(), in_right = empty_row()
    block.each_row(row => {
      invariant branch.has_rows(block, row, (r, k) => bits_at(left.sets, r, k), right.sets, moved)
      invariant block.merges_shared(in_left, row, left.known, moved)
      invariant block.merges_shared(in_right, row, right.known, moved)

      branch.add(left.sets[row], right.sets[row], moved[row])
      in_left = either(in_left, both(left.known[row], moved[row]))
      in_right = either(in_right, both(right.known[row], moved[row]))
    })

    matches = branch.matches()
    proof shows_matches(
      block,
      branch,
      matches,
      (r, k) => bits_at(left.sets, r, k),
      lane => lane.of(left.sets),
      right.sets,
      moved,
    )
    proof either_way(block, matches, moved, left.sets, right.sets)
    proof weighs_costs(block, matches, in_left, moved, lane => lane.of(right.sets), left)
    proof weighs_costs(block, matches, in_right, moved, lane => lane.of(left.sets), right)
    on_branch.add(i, where_empty(matches, block.weights))
    inside_left.add(i, block.missed_inside(left, in_left, matches))
    inside_right.add(i, block.missed_inside(right, in_right, matches))
  }

  proof sums_make_the_costs(
    on_branch,
    inside_left,
    blocks,
    moved,
    right.sets,
    lane => lane.of(right.sets),
    left,
  )
  proof sums_make_the_costs(
    on_branch,
    inside_right,
    blocks,
    moved,
    left.sets,
    lane => lane.of(left.sets),
    right,
  )
  cost = on_branch.value()
  (
    Costs { on_branch: cost, inside: inside_left.value() },
    Costs { on_branch: cost, inside: inside_right.value() },
  )
}

// Tries attaching `moved` to the branches of a fork's two children, given the sets of all that's
// behind the fork. Writes the sets of all that's behind the left child, and then the right.
pub inline fn try_fork(
  blocks: [Block],
  moved: [Row],
  behind: [Row],
  left: Subtree,
  right: Subtree,
  edit behind_children: [Row],
) -> (Costs, Costs) {
  require behind.size == moved.size, behind_children.size == 2 * moved.size
  require left.sets.size == moved.size, left.known.size == moved.size
  require right.sets.size == moved.size, right.known.size == moved.size
  proved require is_layout(blocks, moved.size)
  claim are_joined(blocks, behind_children[..moved.size], behind, right.sets)
  claim are_joined(blocks, behind_children[moved.size..], behind, left.sets)
  claim result.0.are_for(blocks, moved, behind_children[..moved.size], left.sets, left.known)
  claim result.1.are_for(blocks, moved, behind_children[moved.size..], right.sets, right.known)

  var on_left = Sum {}, inside_left = Sum {}, on_right = Sum {}, inside_right = Sum {}
  for i, block in blocks {
    invariant have_costs(
      on_left,
      inside_left,
      blocks[..i],
      moved,
      lane => joined(lane.of(behind), lane.of(right.sets)),
      left,
    )
    invariant have_costs(
      on_right,
      inside_right,
      blocks[..i],
      moved,
      lane => joined(lane.of(behind), lane.of(left.sets)),
      right,
    )
    invariant every done in blocks[..i] {
      done.has_written(behind_children, done.end_row, behind, left.sets, right.sets)
    }

    var with_left = empty_row(), with_right = empty_row()
    block.each_row(row => {
      invariant block.merges_shared(with_left, row, behind, left.sets)
      invariant block.merges_shared(with_right, row, behind, right.sets)

      with_left = either(with_left, both(behind[row], left.sets[row]))
      with_right = either(with_right, both(behind[row], right.sets[row]))
    })

    proof shows_shared(block, with_left, behind, left.sets)
    proof shows_shared(block, with_right, behind, right.sets)
    spec before = behind_children
    left_is_disjoint = where_empty(with_left, full_row())
    right_is_disjoint = where_empty(with_right, full_row())
    var left_branch = Branch {}, right_branch = Branch {}
    var in_left = empty_row(), in_right = empty_row()
    block.each_row(row => {
      invariant left_branch.has_rows(
        block,
        row,
        (r, k) => block.joined_at(behind, right.sets, r, k),
        left.sets,
        moved,
      )
      invariant right_branch.has_rows(
        block,
        row,
        (r, k) => block.joined_at(behind, left.sets, r, k),
        right.sets,
        moved,
      )
      invariant block.merges_shared(in_left, row, left.known, moved)
      invariant block.merges_shared(in_right, row, right.known, moved)
      invariant block.has_written(behind_children, row, behind, left.sets, right.sets)
      invariant every r in 0..block.first_row {
        behind_children[r] == before[r]
          and behind_children[moved.size + r] == before[moved.size + r]
      }

      behind_left = two_of(behind[row], right.sets[row], right_is_disjoint)
      behind_right = two_of(behind[row], left.sets[row], left_is_disjoint)
      spec (left_was, right_was) = (left_branch, right_branch)
      left_branch.add(behind_left, left.sets[row], moved[row])
      right_branch.add(behind_right, right.sets[row], moved[row])
      proof gains_a_row(
        block, row, left_was, left_branch, moved, behind, right.sets, left.sets, with_right,
      )
      proof gains_a_row(
        block, row, right_was, right_branch, moved, behind, left.sets, right.sets, with_left,
      )
      in_left = either(in_left, both(left.known[row], moved[row]))
      in_right = either(in_right, both(right.known[row], moved[row]))
      prove block.merges_shared(in_left, row + 1, left.known, moved)
      prove block.merges_shared(in_right, row + 1, right.known, moved)
      behind_children[row] = behind_left
      behind_children[moved.size + row] = behind_right
    })

    (left_matches, right_matches) = (left_branch.matches(), right_branch.matches())
    proof weighs_child(block, left_branch, in_left, moved, behind, right.sets, left)
    proof weighs_child(block, right_branch, in_right, moved, behind, left.sets, right)
    on_left.add(i, where_empty(left_matches, block.weights))
    on_right.add(i, where_empty(right_matches, block.weights))
    inside_left.add(i, block.missed_inside(left, in_left, left_matches))
    inside_right.add(i, block.missed_inside(right, in_right, right_matches))
  }

  proof rows_make_the_sets(blocks, behind_children, behind, left.sets, right.sets)
  proof sums_make_the_costs(
    on_left,
    inside_left,
    blocks,
    moved,
    behind_children[..moved.size],
    lane => joined(lane.of(behind), lane.of(right.sets)),
    left,
  )
  proof sums_make_the_costs(
    on_right,
    inside_right,
    blocks,
    moved,
    behind_children[moved.size..],
    lane => joined(lane.of(behind), lane.of(left.sets)),
    right,
  )
  (
    Costs { on_branch: on_left.value(), inside: inside_left.value() },
    Costs { on_branch: on_right.value(), inside: inside_right.value() },
  )
}

// Returns the weights of the meanings that are sure to need a change on every branch inside a
// subtree, given the moved subtree's matches with its known classes and with its own branch.
//
// A shortest history only has a class inside a subtree if one of its languages does, or if the
// class is on its branch and the subtree is open. Most words are confined to one family, so this
// rules out nearly all of the tree.
inline fn Block.missed_inside(self, subtree: Subtree, in_known: Row, on_branch: Row) -> Row {
  claim every k in 0..block_size {
    is_let_in = on_branch[k] != 0 and bits_at(subtree.known, @first_row, k) & open_bit != 0
    result[k] == if in_known[k] != 0 or is_let_in { 0 } else { @weights[k] }
  }

  let_in = both(where_filled(on_branch, [open_bit; block_size]), subtree.known[@first_row])
  where_empty(either(in_known, let_in), @weights)
}

// The changes that it takes to pair `a` with `b`, and `c` with `d`, and to join the pairs.
pub spec fn pairing_cost(blocks: [Block], a: [Row], b: [Row], c: [Row], d: [Row]) -> Int {
  weighted_sum(blocks, lane => changes_in_pairs(lane.of(a), lane.of(b), lane.of(c), lane.of(d)))
}

// Four subtrees can be paired in three ways. Returns whether pairing `first` with `a` needs fewer
// changes than pairing it with `b` or with `c`.
pub inline fn is_best_pairing(blocks: [Block], first: [Row], a: [Row], b: [Row], c: [Row]) -> Bool {
  require a.size == first.size, b.size == first.size, c.size == first.size
  claim result
    == (pairing_cost(blocks, first, a, b, c)
      < min(pairing_cost(blocks, first, b, a, c), pairing_cost(blocks, first, c, a, b)))

  // Next to one of the three, `first` can match what their fork has. It can also match that
  // subtree's own set, but only if the subtree's branch has a change.
  var gain_at_a = Sum {}, gain_at_b = Sum {}, gain_at_c = Sum {}
  for i, block in blocks {
    invariant gain_at_a.holds(i, gain(blocks[..i], first, a, b, c))
    invariant gain_at_b.holds(i, gain(blocks[..i], first, b, a, c))
    invariant gain_at_c.holds(i, gain(blocks[..i], first, c, a, b))

    var in_three = empty_row(), first_in_two = empty_row()
    var with_a = empty_row(), with_b = empty_row(), with_c = empty_row()
    var b_and_c = empty_row(), a_and_c = empty_row(), a_and_b = empty_row()
    block.each_row(row => {
      invariant block.merges_three(in_three, first_in_two, row, first, a, b, c)
      invariant block.merges_pairs(with_a, b_and_c, row, first, a, b, c)
      invariant block.merges_pairs(with_b, a_and_c, row, first, b, a, c)
      invariant block.merges_pairs(with_c, a_and_b, row, first, c, a, b)

      in_three = either(in_three, both(a[row], both(b[row], c[row])))
      first_in_two = either(first_in_two, both(first[row], two_of(a[row], b[row], c[row])))
      with_a = either(with_a, both(first[row], a[row]))
      with_b = either(with_b, both(first[row], b[row]))
      with_c = either(with_c, both(first[row], c[row]))
      b_and_c = either(b_and_c, both(b[row], c[row]))
      a_and_c = either(a_and_c, both(a[row], c[row]))
      a_and_b = either(a_and_b, both(a[row], b[row]))
    })

    // With no class in two of the sets, the fork can have any of theirs, and no branch gains.
    missed = where_empty(either(in_three, first_in_two), block.weights)
    proof leaves_the_missed(block, in_three, first_in_two, first, a, b, c)
    proof weighs_gain(block, with_a, b_and_c, missed, first, a, b, c)
    proof weighs_gain(block, with_b, a_and_c, missed, first, b, a, c)
    proof weighs_gain(block, with_c, a_and_b, missed, first, c, a, b)
    gain_at_a.add(i, where_filled(with_a, where_filled(b_and_c, missed)))
    gain_at_b.add(i, where_filled(with_b, where_filled(a_and_c, missed)))
    gain_at_c.add(i, where_filled(with_c, where_filled(a_and_b, missed)))
  }

  proof costs_differ_by_gains(blocks, first, a, b, c)
  gain_at_a.value() > max(gain_at_b.value(), gain_at_c.value())
}

// Adds up a row of weights for each block. The lanes are emptied before even their total could
// overflow 16 bits, so nothing here wraps.
type Sum { lanes: Row = empty_row(), emptied: Int = 0 }

const blocks_per_sum = 256
expect blocks_per_sum * block_size * max_weight <= u16.max_value()

spec fn Sum.total(self) -> Int { @emptied + @lanes.sum() }

spec fn Sum.is_after(self, block_count: Int) -> Bool {
  @lanes.sum() <= block_count % blocks_per_sum * block_size * max_weight
}

spec fn Sum.holds(self, block_count: Int, total: Int) -> Bool {
  @is_after(block_count) and @total() == total
}

inline fn Sum.add(edit self, block_number: Size, weights: Row) {
  proved require @is_after(block_number), every weight in weights { weight <= max_weight }
  claim @holds(block_number + 1, (old self).total() + weights.sum())

  for k in 0..block_size {
    invariant @lanes.sum() == (old @lanes).sum() + weights[..k].sum()

    @lanes[k] = @lanes[k] +% weights[k]
  }

  if block_number % blocks_per_sum == blocks_per_sum - 1 {
    (@emptied, @lanes) = (@value(), empty_row())
  }
}

inline fn Sum.value(self) -> Int {
  proved require @lanes.sum() <= u16.max_value()
  claim result == @total()

  var total: u16 = 0
  for lane in @lanes { total = total +% lane }
  @emptied + total
}

// Gathers a block's rows for the two subtrees at a branch. Each field merges all those rows, so a
// lane is empty only if its whole set is.
type Branch {
  shared: Row = empty_row(),
  moved_in_both: Row = empty_row(),
  moved_in_either: Row = empty_row(),
}

inline fn Branch.add(edit self, one: Row, other: Row, moved: Row) {
  claim @is_after(old self, one, other, moved)

  @shared = either(@shared, both(one, other))
  @moved_in_both = either(@moved_in_both, both(both(one, other), moved))
  @moved_in_either = either(@moved_in_either, both(either(one, other), moved))
}

// A lane is empty if the moved subtree has no class that Fitch's rule gives the branch.
inline fn Branch.matches(self) -> Row {
  claim every k in 0..block_size {
    result[k] == if @shared[k] == 0 { @moved_in_either[k] } else { @moved_in_both[k] }
  }

  var chosen = empty_row()
  for k in 0..block_size {
    chosen[k] = if @shared[k] == 0 { @moved_in_either[k] } else { @moved_in_both[k] }
  }

  chosen
}

inline fn overwrite(edit row: Row, new: Row, edit difference: Row) {
  claim row == new and is_clear(difference) == (is_clear(old difference) and new == old row)

  for k in 0..block_size { difference[k] |= row[k] ^ new[k] }
  row = new
}

inline fn full_row() -> Row { [u16.max_value(); block_size] }

inline fn both(one: Row, other: Row) -> Row {
  claim every k in 0..block_size { result[k] == one[k] & other[k] }

  var row = empty_row()
  for k in 0..block_size { row[k] = one[k] & other[k] }
  row
}

inline fn either(one: Row, other: Row) -> Row {
  claim every k in 0..block_size { result[k] == one[k] | other[k] }

  var row = empty_row()
  for k in 0..block_size { row[k] = one[k] | other[k] }
  row
}

// With a third row that's full in the lanes of the disjoint meanings, this is Fitch's rule: the
// parent gets the classes that its children share, or if there are none, all of them.
inline fn two_of(a: Row, b: Row, c: Row) -> Row {
  claim every k in 0..block_size { result[k] == (a[k] & b[k]) | ((a[k] | b[k]) & c[k]) }

  either(both(a, b), both(either(a, b), c))
}

// Keeps the values in the lanes where `row` is empty, and clears the rest.
inline fn where_empty(row: Row, values: Row) -> Row {
  claim every k in 0..block_size {
    result[k] == if row[k] == 0 { values[k] } else { 0 }
  }

  var kept = empty_row()
  for k in 0..block_size {
    kept[k] = if row[k] == 0 { values[k] } else { 0 }
  }

  kept
}

inline fn where_filled(row: Row, values: Row) -> Row {
  claim every k in 0..block_size {
    result[k] == if row[k] == 0 { 0 } else { values[k] }
  }

  var kept = empty_row()
  for k in 0..block_size {
    kept[k] = if row[k] == 0 { 0 } else { values[k] }
  }

  kept
}

// Most blocks have one row, and few have more than four. A `for` would be unrolled for long runs,
// and setting that up takes longer than the work.
inline fn Block.each_row(self, visit: fn(Int)) {
  var row: Size = @first_row
  visit(row)
  row += 1
  if row >= @end_row { return }
  loop {
    visit(row)
    row += 1
    if row >= @end_row { return }
  }
}
