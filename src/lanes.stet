// The words that the vector code's claims use. Nothing here is ever run.
part of fitch

// One meaning's place in the rows. Claims read the vectors through this, a meaning at a time.
pub spec data Lane { block: Block, index: Int }

pub spec fn Lane.weight(self) -> Int { @block.weights.get(@index) else 0 }

pub spec fn Lane.is_in(self, blocks: [Block]) -> Bool {
  0 <= @index < block_size and any block in blocks { block == @block }
}

pub spec fn Lane.of(self, rows: [Row]) -> Classes { @at(rows, 0) }

// The same for a subtree whose rows start partway through.
pub spec fn Lane.at(self, rows: [Row], start: Int) -> Classes {
  opaque

  claim result.size == @block.end_row - @block.first_row
  claim every at in 0..result.size {
    bits(result, at) == bits_at(rows, start + @block.first_row + at, @index)
  }

  claim every row in @block.first_row..@block.end_row {
    bits(result, row - @block.first_row) == bits_at(rows, start + row, @index)
  }

  range_list(@block.first_row, @block.end_row).map(row => bits_at(rows, start + row, @index))
}

pub spec fn bits_at(rows: [Row], row: Int, index: Int) -> u16 {
  if 0 <= row < rows.size and 0 <= index < block_size { rows[row][index] } else { 0 }
}

// Each block has rows of its own, among a subtree's `width`.
pub spec fn is_layout(blocks: [Block], width: Int) -> Bool {
  every j, block in blocks {
    block.end_row <= width and every i in 0..j { blocks[i].end_row <= block.first_row }
  }
}

// The test holds for each meaning.
pub spec fn in_each_lane(blocks: [Block], test: fn(Lane) -> Bool) -> Bool {
  every block in blocks {
    every index in 0..block_size { test(Lane { block, index }) }
  }
}

// For each meaning, `parent` has the set that Fitch's rule gives it.
pub spec fn are_joined(blocks: [Block], parent: [Row], left: [Row], right: [Row]) -> Bool {
  in_each_lane(blocks, lane => lane.of(parent) == joined(lane.of(left), lane.of(right)))
}

// The total weight of the meanings that pass a test.
pub spec fn weigh(blocks: [Block], test: fn(Lane) -> Bool) -> Int {
  blocks.sum(block => weigh_block(block, test))
}

// Adds up a count for each meaning, as many times as its weight.
pub spec fn weighted_sum(blocks: [Block], count: fn(Lane) -> Int) -> Int {
  blocks.sum(block => weighted_block(block, count))
}

spec fn weighted_block(block: Block, count: fn(Lane) -> Int) -> Int {
  weighted_lanes(block, block_size, count)
}

pub spec fn weighted_lanes(block: Block, end: Int, count: fn(Lane) -> Int) -> Int {
  range_list(0, end).sum(index => Lane { block, index }.weight() * count(Lane { block, index }))
}

spec fn weigh_block(block: Block, test: fn(Lane) -> Bool) -> Int {
  range_list(0, block_size)
    .sum(index => if test(Lane { block, index }) { Lane { block, index }.weight() } else { 0 })
}

// Where the parts of a `join` start.
pub spec data Parts { left: Int, right: Int, parent: Int, parent_known: Int }

// The most rows that each part can have, if what's written isn't to overlap any other part.
pub spec fn Parts.room(self) -> Int {
  to_left = min((@parent - @left).abs(), (@parent_known - @left).abs())
  to_right = min((@parent - @right).abs(), (@parent_known - @right).abs())
  min(min(to_left, to_right), (@parent - @parent_known).abs())
}

pub spec fn keeps_start(before: [Row], after: [Row], end: Int) -> Bool {
  after.size == before.size and every at in 0..min(end, after.size) { after[at] == before[at] }
}
