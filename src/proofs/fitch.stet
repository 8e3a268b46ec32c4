// What the vector code's loops have worked out partway through a block.
part of fitch

// Each lane of the row has merged that lane of some part, from the block's rows before `end`.
spec fn Block.merges(self, row: Row, end: Int, part: fn(Int, Int) -> u16) -> Bool {
  every k in 0..block_size { row[k] == merged(@first_row, end, k, part) }
}

spec fn merged(first: Int, end: Int, k: Int, part: fn(Int, Int) -> u16) -> u16 {
  decreases end - first

  if end <= first { 0 } else { merged(first, end - 1, k, part) | part(end - 1, k) }
}

proof fn merged_is_filled(first: Int, end: Int, k: Int, part: fn(Int, Int) -> u16) {
  decreases end - first
  claim (merged(first, end, k, part) != 0) == any row in first..end { part(row, k) != 0 }

  if end > first { merged_is_filled(first, end - 1, k, part) }
}

proof fn shows_any(block: Block, row: Row, part: fn(Int, Int) -> u16) {
  require block.merges(row, block.end_row, part)
  claim every k in 0..block_size {
    (row[k] != 0) == any r in block.first_row..block.end_row { part(r, k) != 0 }
  } by {
    merged_is_filled(block.first_row, block.end_row, k, part)
  }
}

// A lane of the row is filled just if its meaning passes the test.
spec fn Block.shows(self, row: Row, test: fn(Lane) -> Bool) -> Bool {
  every index in 0..block_size { (row[index] != 0) == test(Lane { block: self, index }) }
}

proof fn weighs(block: Block, row: Row, test: fn(Lane) -> Bool) {
  require every index in 0..block_size {
    row[index] == if test(Lane { block, index }) { block.weights[index] } else { 0 }
  }

  claim row.sum() == weigh_block(block, test)
}

// The same for the classes that two subtrees share.
spec fn Block.merges_shared(self, gathered: Row, end: Int, one: [Row], other: [Row]) -> Bool {
  @merges(gathered, end, (row, k) => bits_at(one, row, k) & bits_at(other, row, k))
}

proof fn shows_shared(block: Block, gathered: Row, one: [Row], other: [Row]) {
  require block.merges_shared(gathered, block.end_row, one, other)
  claim block.shows(gathered, lane => meet(lane.of(one), lane.of(other)))

  shows_any(block, gathered, (row, k) => bits_at(one, row, k) & bits_at(other, row, k))
}

proof fn shows_known(block: Block, gathered: Row, rows: [Row]) {
  require block.merges(gathered, block.end_row, (row, k) => bits_at(rows, row, k))
  claim block.shows(gathered, lane => is_known(lane.of(rows)))

  shows_any(block, gathered, (row, k) => bits_at(rows, row, k))
}

spec fn Parts.are_joined(self, lane: Lane, before: [Row], after: [Row]) -> Bool {
  shares = meet(lane.at(before, @left), lane.at(before, @right))
  (every row in lane.block.first_row..lane.block.end_row {
    bits_at(after, @parent + row, lane.index) == picked(
      bits_at(before, @left + row, lane.index),
      bits_at(before, @right + row, lane.index),
      shares,
    )
  })
    and bits_at(after, @parent_known + lane.block.first_row, lane.index)
      == (bits_at(before, @parent_known + lane.block.first_row, lane.index) & 0xfffe)
        | (if shares { 0 } else { 1 })
}

spec fn Parts.keeps_others(self, before: [Row], after: [Row], first: Int, end: Int) -> Bool {
  after.size == before.size and every at in 0..after.size {
    first <= at - @parent < end or first <= at - @parent_known < end or after[at] == before[at]
  }
}

spec fn is_clear(row: Row) -> Bool {
  every k in 0..block_size { row[k] == 0 }
}

proof fn rows_make_the_set(parts: Parts, lane: Lane, before: [Row], after: [Row]) {
  about parts.are_joined(lane, before, after)
  claim if parts.are_joined(lane, before, after) {
    (one, other) = (lane.at(before, parts.left), lane.at(before, parts.right))
    lane.at(after, parts.parent) == joined(one, other)
      and is_open(lane.at(after, parts.parent_known)) != meet(one, other)
  }
}

// The two sums have the costs of a visit, for these blocks.
spec fn have_costs(
  on_branch: Sum,
  inside: Sum,
  blocks: [Block],
  moved: [Row],
  behind: fn(Lane) -> Classes,
  ahead: Subtree,
) -> Bool {
  on_branch.holds(
    blocks.size,
    weigh(blocks, lane => misses(lane.of(moved), behind(lane), lane.of(ahead.sets))),
  )
    and inside.holds(
      blocks.size,
      weigh(
        blocks,
        lane => is_shut_out(
          lane.of(moved),
          behind(lane),
          lane.of(ahead.sets),
          lane.of(ahead.known),
        ),
      ),
    )
}

proof fn sums_make_the_costs(
  on_branch: Sum,
  inside: Sum,
  blocks: [Block],
  moved: [Row],
  rows: [Row],
  behind: fn(Lane) -> Classes,
  ahead: Subtree,
) {
  require have_costs(on_branch, inside, blocks, moved, behind, ahead),
    in_each_lane(blocks, lane => lane.of(rows) == behind(lane))
  claim every costs: Costs {
    if costs.on_branch == on_branch.total() and costs.inside == inside.total() {
      costs.are_for(blocks, moved, rows, ahead.sets, ahead.known)
    }
  }

  spec (sets, known) = (ahead.sets, ahead.known)
  weighs_the_same(
    blocks,
    lane => misses(lane.of(moved), behind(lane), lane.of(ahead.sets)),
    lane => misses(lane.of(moved), lane.of(rows), lane.of(sets)),
  )
  weighs_the_same(
    blocks,
    lane => is_shut_out(lane.of(moved), behind(lane), lane.of(ahead.sets), lane.of(ahead.known)),
    lane => is_shut_out(lane.of(moved), lane.of(rows), lane.of(sets), lane.of(known)),
  )
}

spec fn Branch.has_rows(
  self,
  block: Block,
  end: Int,
  one: fn(Int, Int) -> u16,
  other: [Row],
  moved: [Row],
) -> Bool {
  block.merges(@shared, end, (row, k) => one(row, k) & bits_at(other, row, k))
    and block.merges(
      @moved_in_both,
      end,
      (row, k) => one(row, k) & bits_at(other, row, k) & bits_at(moved, row, k),
    )
    and block.merges(
      @moved_in_either,
      end,
      (row, k) => (one(row, k) | bits_at(other, row, k)) & bits_at(moved, row, k),
    )
}

proof fn shows_matches(
  block: Block,
  branch: Branch,
  matches: Row,
  one: fn(Int, Int) -> u16,
  behind: fn(Lane) -> Classes,
  ahead: [Row],
  moved: [Row],
) {
  require branch.has_rows(block, block.end_row, one, ahead, moved), matches == branch.matches()
  require every index in 0..block_size {
    set = behind(Lane { block, index })
    set.size == block.end_row - block.first_row
      and every at in 0..set.size { bits(set, at) == one(block.first_row + at, index) }
  }

  claim block.shows(matches, lane => not misses(lane.of(moved), behind(lane), lane.of(ahead)))

  shows_any(block, branch.shared, (row, k) => one(row, k) & bits_at(ahead, row, k))
  shows_any(
    block,
    branch.moved_in_both,
    (row, k) => one(row, k) & bits_at(ahead, row, k) & bits_at(moved, row, k),
  )
  shows_any(
    block,
    branch.moved_in_either,
    (row, k) => (one(row, k) | bits_at(ahead, row, k)) & bits_at(moved, row, k),
  )
}

// The rows that a block adds to a visit's two costs have the right totals.
spec fn weighs_both(
  block: Block,
  matches: Row,
  in_known: Row,
  moved: [Row],
  behind: fn(Lane) -> Classes,
  ahead: Subtree,
) -> Bool {
  block.first_row < ahead.known.size
    and where_empty(matches, block.weights).sum()
      == weigh_block(block, lane => misses(lane.of(moved), behind(lane), lane.of(ahead.sets)))
    and block.missed_inside(ahead, in_known, matches).sum() == weigh_block(
      block,
      lane => is_shut_out(lane.of(moved), behind(lane), lane.of(ahead.sets), lane.of(ahead.known)),
    )
}

proof fn weighs_costs(
  block: Block,
  matches: Row,
  in_known: Row,
  moved: [Row],
  behind: fn(Lane) -> Classes,
  ahead: Subtree,
) {
  require block.shows(
    matches,
    lane => not misses(lane.of(moved), behind(lane), lane.of(ahead.sets)),
  )
  require block.merges_shared(in_known, block.end_row, ahead.known, moved),
    block.first_row < ahead.known.size
  claim weighs_both(block, matches, in_known, moved, behind, ahead)

  shows_shared(block, in_known, ahead.known, moved)
  weighs(
    block,
    where_empty(matches, block.weights),
    lane => misses(lane.of(moved), behind(lane), lane.of(ahead.sets)),
  )
  weighs(
    block,
    block.missed_inside(ahead, in_known, matches),
    lane => is_shut_out(lane.of(moved), behind(lane), lane.of(ahead.sets), lane.of(ahead.known)),
  )
}

spec fn Block.joined_at(self, one: [Row], other: [Row], row: Int, index: Int) -> u16 {
  opaque

  lane = Lane { block: self, index }
  picked(bits_at(one, row, index), bits_at(other, row, index), meet(lane.of(one), lane.of(other)))
}

// `try_fork` has written this block's rows before `end`.
spec fn Block.has_written(
  self,
  rows: [Row],
  end: Int,
  behind: [Row],
  left: [Row],
  right: [Row],
) -> Bool {
  every row in @first_row..end {
    every k in 0..block_size {
      bits_at(rows, row, k) == @joined_at(behind, right, row, k)
        and bits_at(rows, behind.size + row, k) == @joined_at(behind, left, row, k)
    }
  }
}

proof fn rows_make_the_sets(
  blocks: [Block],
  rows: [Row],
  behind: [Row],
  left: [Row],
  right: [Row],
) {
  require rows.size == 2 * behind.size, is_layout(blocks, behind.size)
  require every block in blocks { block.has_written(rows, block.end_row, behind, left, right) }
  claim are_joined(blocks, rows[..behind.size], behind, right)
  claim are_joined(blocks, rows[behind.size..], behind, left)

  prove every block in blocks {
    block.has_parent(rows[..behind.size], behind, right)
      and block.has_parent(rows[behind.size..], behind, left)
  } by {
    rows_make_a_block(block, rows[..behind.size], behind, right)
    rows_make_a_block(block, rows[behind.size..], behind, left)
  }
}

spec fn Block.has_parent(self, parent: [Row], one: [Row], other: [Row]) -> Bool {
  every index in 0..block_size {
    lane = Lane { block: self, index }
    lane.of(parent) == joined(lane.of(one), lane.of(other))
  }
}

proof fn rows_make_a_block(block: Block, parent: [Row], one: [Row], other: [Row]) {
  require every row in block.first_row..block.end_row {
    every k in 0..block_size {
      bits_at(parent, row, k) == block.joined_at(one, other, row, k)
    }
  }

  claim block.has_parent(parent, one, other)

  prove every index in 0..block_size {
    lane = Lane { block, index }
    lane.of(parent) == joined(lane.of(one), lane.of(other))
  }
}

proof fn weighs_child(
  block: Block,
  branch: Branch,
  in_known: Row,
  moved: [Row],
  behind: [Row],
  sibling: [Row],
  child: Subtree,
) {
  require branch.has_rows(
    block,
    block.end_row,
    (row, k) => block.joined_at(behind, sibling, row, k),
    child.sets,
    moved,
  )
  require block.merges_shared(in_known, block.end_row, child.known, moved),
    block.first_row < child.known.size
  claim weighs_both(
    block,
    branch.matches(),
    in_known,
    moved,
    lane => joined(lane.of(behind), lane.of(sibling)),
    child,
  )

  shows_matches(
    block,
    branch,
    branch.matches(),
    (row, k) => block.joined_at(behind, sibling, row, k),
    lane => joined(lane.of(behind), lane.of(sibling)),
    child.sets,
    moved,
  )
  weighs_costs(
    block,
    branch.matches(),
    in_known,
    moved,
    lane => joined(lane.of(behind), lane.of(sibling)),
    child,
  )
}

spec fn Branch.is_after(self, was: Branch, one: Row, other: Row, moved: Row) -> Bool {
  every k in 0..block_size {
    @shared[k] == was.shared[k] | (one[k] & other[k])
      and @moved_in_both[k] == was.moved_in_both[k] | (one[k] & other[k] & moved[k])
      and @moved_in_either[k] == was.moved_in_either[k] | ((one[k] | other[k]) & moved[k])
  }
}

// One pass of `try_fork`'s second loop, for one of the children.
proof fn gains_a_row(
  block: Block,
  row: Int,
  was: Branch,
  branch: Branch,
  moved: [Row],
  behind: [Row],
  sibling: [Row],
  child: [Row],
  shared: Row,
) {
  require block.first_row <= row < moved.size,
    behind.size == moved.size,
    sibling.size == moved.size,
    child.size == moved.size
  require block.shows(shared, lane => meet(lane.of(behind), lane.of(sibling)))
  require was.has_rows(block, row, (r, k) => block.joined_at(behind, sibling, r, k), child, moved)
  require branch.is_after(
    was,
    two_of(behind[row], sibling[row], where_empty(shared, full_row())),
    child[row],
    moved[row],
  )
  claim every k in 0..block_size {
    two_of(behind[row], sibling[row], where_empty(shared, full_row()))[k]
      == block.joined_at(behind, sibling, row, k)
  }

  claim branch.has_rows(
    block,
    row + 1,
    (r, k) => block.joined_at(behind, sibling, r, k),
    child,
    moved,
  )
}

proof fn either_way(block: Block, matches: Row, moved: [Row], one: [Row], other: [Row]) {
  require block.shows(matches, lane => not misses(lane.of(moved), lane.of(one), lane.of(other)))
  claim block.shows(matches, lane => not misses(lane.of(moved), lane.of(other), lane.of(one)))

  prove every index in 0..block_size {
    (matches[index] == 0) == misses(
      Lane { block, index }.of(moved),
      Lane { block, index }.of(other),
      Lane { block, index }.of(one),
    )
  } by {
    classes.order_is_ignored(Lane { block, index }.of(one), Lane { block, index }.of(other))
  }
}

spec fn gain(blocks: [Block], first: [Row], a: [Row], b: [Row], c: [Row]) -> Int {
  weigh(blocks, lane => gains(lane.of(first), lane.of(a), lane.of(b), lane.of(c)))
}

spec fn Block.merges_pairs(
  self,
  one: Row,
  other: Row,
  end: Int,
  a: [Row],
  b: [Row],
  c: [Row],
  d: [Row],
) -> Bool {
  @merges_shared(one, end, a, b) and @merges_shared(other, end, c, d)
}

spec fn Block.merges_three(
  self,
  in_three: Row,
  in_two: Row,
  end: Int,
  first: [Row],
  a: [Row],
  b: [Row],
  c: [Row],
) -> Bool {
  @merges(in_three, end, (row, k) => bits_at(a, row, k) & (bits_at(b, row, k) & bits_at(c, row, k)))
    and @merges(
      in_two,
      end,
      (row, k) => bits_at(first, row, k)
        & majority(bits_at(a, row, k), bits_at(b, row, k), bits_at(c, row, k)),
    )
}

// The row has the weights of the meanings in which some branch could gain.
spec fn Block.has_missed(self, missed: Row, first: [Row], a: [Row], b: [Row], c: [Row]) -> Bool {
  every index in 0..block_size {
    lane = Lane { block: self, index }
    is_settled = all_meet(lane.of(a), lane.of(b), lane.of(c))
      or meets_two(lane.of(first), lane.of(a), lane.of(b), lane.of(c))
    missed[index] == if is_settled { 0 } else { @weights[index] }
  }
}

proof fn leaves_the_missed(
  block: Block,
  in_three: Row,
  in_two: Row,
  first: [Row],
  a: [Row],
  b: [Row],
  c: [Row],
) {
  require block.merges_three(in_three, in_two, block.end_row, first, a, b, c)

  spec missed = where_empty(either(in_three, in_two), block.weights)
  claim block.has_missed(missed, first, a, b, c)
    and block.has_missed(missed, first, b, a, c)
    and block.has_missed(missed, first, c, a, b)

  shows_any(
    block,
    in_three,
    (row, k) => bits_at(a, row, k) & (bits_at(b, row, k) & bits_at(c, row, k)),
  )
  shows_any(
    block,
    in_two,
    (row, k) => bits_at(first, row, k)
      & majority(bits_at(a, row, k), bits_at(b, row, k), bits_at(c, row, k)),
  )
  prove block.shows(in_three, lane => all_meet(lane.of(a), lane.of(b), lane.of(c)))
  prove block.shows(in_two, lane => meets_two(lane.of(first), lane.of(a), lane.of(b), lane.of(c)))
  prove every index in 0..block_size {
    lane = Lane { block, index }
    (in_three[index] != 0) == all_meet(lane.of(b), lane.of(a), lane.of(c))
      and (in_three[index] != 0) == all_meet(lane.of(c), lane.of(a), lane.of(b))
      and (in_two[index] != 0) == meets_two(lane.of(first), lane.of(b), lane.of(a), lane.of(c))
      and (in_two[index] != 0) == meets_two(lane.of(first), lane.of(c), lane.of(a), lane.of(b))
  } by {
    spec lane = Lane { block, index }
    classes.three_are_unordered(lane.of(first), lane.of(a), lane.of(b), lane.of(c))
  }
}

proof fn weighs_gain(
  block: Block,
  with_a: Row,
  b_and_c: Row,
  missed: Row,
  first: [Row],
  a: [Row],
  b: [Row],
  c: [Row],
) {
  require block.merges_pairs(with_a, b_and_c, block.end_row, first, a, b, c),
    block.has_missed(missed, first, a, b, c)
  claim where_filled(with_a, where_filled(b_and_c, missed)).sum()
    == weigh_block(block, lane => gains(lane.of(first), lane.of(a), lane.of(b), lane.of(c)))

  shows_shared(block, with_a, first, a)
  shows_shared(block, b_and_c, b, c)
}

proof fn costs_differ_by_gains(blocks: [Block], first: [Row], a: [Row], b: [Row], c: [Row]) {
  spec total = pairing_cost(blocks, first, a, b, c) + gain(blocks, first, a, b, c)
  claim pairing_cost(blocks, first, b, a, c) + gain(blocks, first, b, a, c) == total
  claim pairing_cost(blocks, first, c, a, b) + gain(blocks, first, c, a, b) == total

  prove every lane: Lane {
    with_gain(lane, first, a, b, c) == with_gain(lane, first, b, a, c)
      and with_gain(lane, first, a, b, c) == with_gain(lane, first, c, a, b)
  } by {
    classes.gains_tell_pairings_apart(lane.of(first), lane.of(a), lane.of(b), lane.of(c))
  }

  adds_the_gain(blocks, first, a, b, c)
  same_counts(
    blocks,
    lane => with_gain(lane, first, a, b, c),
    lane => with_gain(lane, first, b, a, c),
  )
  same_counts(
    blocks,
    lane => with_gain(lane, first, a, b, c),
    lane => with_gain(lane, first, c, a, b),
  )
}

spec fn with_gain(lane: Lane, first: [Row], a: [Row], b: [Row], c: [Row]) -> Int {
  changes_in_pairs(lane.of(first), lane.of(a), lane.of(b), lane.of(c))
    + Int(gains(lane.of(first), lane.of(a), lane.of(b), lane.of(c)))
}

proof fn adds_the_gain(blocks: [Block], first: [Row], a: [Row], b: [Row], c: [Row]) {
  claim weighted_sum(blocks, lane => with_gain(lane, first, a, b, c))
    == pairing_cost(blocks, first, a, b, c) + gain(blocks, first, a, b, c)

  adds_a_test(
    blocks,
    lane => with_gain(lane, first, a, b, c),
    lane => changes_in_pairs(lane.of(first), lane.of(a), lane.of(b), lane.of(c)),
    lane => gains(lane.of(first), lane.of(a), lane.of(b), lane.of(c)),
  )
}

pub proof fn same_counts(blocks: [Block], one: fn(Lane) -> Int, other: fn(Lane) -> Int) {
  require in_each_lane(blocks, lane => one(lane) == other(lane))
  claim weighted_sum(blocks, one) == weighted_sum(blocks, other)

  prove every block in blocks { weighted_block(block, one) == weighted_block(block, other) }
}

pub proof fn adds_a_test(
  blocks: [Block],
  whole: fn(Lane) -> Int,
  part: fn(Lane) -> Int,
  test: fn(Lane) -> Bool,
) {
  require in_each_lane(blocks, lane => whole(lane) == part(lane) + Int(test(lane)))
  claim weighted_sum(blocks, whole) == weighted_sum(blocks, part) + weigh(blocks, test)

  prove every block in blocks {
    weighted_block(block, whole) == weighted_block(block, part) + weigh_block(block, test)
  }
}

pub proof fn adds_counts(blocks: [Block], one: fn(Lane) -> Int, other: fn(Lane) -> Int) {
  claim weighted_sum(blocks, lane => one(lane) + other(lane))
    == weighted_sum(blocks, one) + weighted_sum(blocks, other)
}

pub proof fn splits_a_count(
  blocks: [Block],
  whole: fn(Lane) -> Int,
  one: fn(Lane) -> Int,
  other: fn(Lane) -> Int,
) {
  require in_each_lane(blocks, lane => whole(lane) == one(lane) + other(lane))
  claim weighted_sum(blocks, whole) == weighted_sum(blocks, one) + weighted_sum(blocks, other)

  same_counts(blocks, whole, lane => one(lane) + other(lane))
}

pub proof fn lane_of_a_part(lane: Lane, rows: [Row], start: Int, end: Int) {
  require 0 <= start, start + lane.block.end_row <= end <= rows.size
  claim lane.of(rows[start..end]) == lane.at(rows, start)
}

pub proof fn weighs_no_more(blocks: [Block], one: fn(Lane) -> Bool, other: fn(Lane) -> Bool) {
  require in_each_lane(blocks, lane => not one(lane) or other(lane))
  claim weigh(blocks, one) <= weigh(blocks, other)

  prove every block in blocks { weigh_block(block, one) <= weigh_block(block, other) }
}

pub proof fn weighs_the_same(blocks: [Block], one: fn(Lane) -> Bool, other: fn(Lane) -> Bool) {
  require in_each_lane(blocks, lane => one(lane) == other(lane))
  claim weigh(blocks, one) == weigh(blocks, other)
}

proof fn rows_are_covered(block: Block, known: [Row], child_known: [Row], child: [Row]) {
  require every row in block.first_row..block.end_row {
    every k in 0..block_size {
      uncovered(
        bits_at(known, row, k),
        bits_at(child_known, row, k),
        bits_at(child, row, k),
        row == block.first_row,
      ) == 0
    }
  }

  claim every index in 0..block_size {
    lane = Lane { block, index }
    covers(lane.of(known), lane.of(child_known), lane.of(child))
  }
}
