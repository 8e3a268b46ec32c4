// What the vector code's loops have worked out partway through a block.
part of fitch

// A lane of `merged` is filled just if that lane of some part is, in the block's rows before `end`.
spec fn Block.merges(self, merged: Row, end: Int, part: fn(Int, Int) -> u16) -> Bool {
  every k in 0..block_size {
    (merged[k] != 0) == any row in @first_row..end { part(row, k) != 0 }
  }
}

// A lane of the row is filled just if its meaning passes the test.
spec fn Block.shows(self, row: Row, test: fn(Lane) -> Bool) -> Bool {
  every index in 0..block_size { (row[index] != 0) == test(Lane { block: self, index }) }
}

proof fn weighs(block: Block, row: Row, test: fn(Lane) -> Bool) {
  require every index in 0..block_size {
    row[index] == if test(Lane { block, index }) { block.weights[index] } else { 0 }
  }

  claim row.sum() == weigh_block(block, test)
}

// The same for the classes that two subtrees share.
spec fn Block.merges_shared(self, merged: Row, end: Int, one: [Row], other: [Row]) -> Bool {
  @merges(merged, end, (row, k) => bits_at(one, row, k) & bits_at(other, row, k))
}

proof fn shows_shared(block: Block, merged: Row, one: [Row], other: [Row]) {
  require block.merges_shared(merged, block.end_row, one, other)
  claim block.shows(merged, lane => meet(lane.of(one), lane.of(other)))
}

proof fn shows_known(block: Block, merged: Row, rows: [Row]) {
  require block.merges(merged, block.end_row, (row, k) => bits_at(rows, row, k))
  claim block.shows(merged, lane => is_known(lane.of(rows)))
}

spec fn Parts.are_joined(self, lane: Lane, before: [Row], after: [Row]) -> Bool {
  shares = meet(lane.at(before, @left), lane.at(before, @right))
  (every row in lane.block.first_row..lane.block.end_row {
    bits_at(after, @parent + row, lane.index) == picked(
      bits_at(before, @left + row, lane.index),
      bits_at(before, @right + row, lane.index),
      shares,
    )
  })
    and bits_at(after, @parent_known + lane.block.first_row, lane.index)
      == (bits_at(before, @parent_known + lane.block.first_row, lane.index) & 0xfffe)
        | (if shares { 0 } else { 1 })
}

spec fn Parts.keeps_others(self, before: [Row], after: [Row], first: Int, end: Int) -> Bool {
  after.size == before.size and every at in 0..after.size {
    first <= at - @parent < end or first <= at - @parent_known < end or after[at] == before[at]
  }
}

spec fn is_clear(row: Row) -> Bool {
  every k in 0..block_size { row[k] == 0 }
}

proof fn rows_make_the_set(parts: Parts, lane: Lane, before: [Row], after: [Row]) {
  about parts.are_joined(lane, before, after)
  claim if parts.are_joined(lane, before, after) {
    (one, other) = (lane.at(before, parts.left), lane.at(before, parts.right))
    lane.at(after, parts.parent) == joined(one, other)
      and is_open(lane.at(after, parts.parent_known)) != meet(one, other)
  }

  if parts.are_joined(lane, before, after) {
    classes.same_bits(
      lane.at(after, parts.parent),
      joined(lane.at(before, parts.left), lane.at(before, parts.right)),
    )
  }
}
