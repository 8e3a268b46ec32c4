// What each stage of the packing holds, and why the stages add up to the exact minimum.
part of packing

spec fn Pattern.stands_for(self, meaning: Meaning) -> Bool {
  opaque

  @class_count == shared_count(meaning)
    and @unavoidable_changes == unavoidable(meaning)
    and @first_words.size == meaning.cell_indexes.size
    and have_words(@first_words, @other_words, meaning)
}

// The two lists have the shared classes of the languages so far, and nothing else.
spec fn have_words(first_words: [u16], other_words: [(Language, Class)], meaning: Meaning) -> Bool {
  (every other in other_words {
    other.0 < first_words.size and has_bit_for(meaning, classes_of(meaning, other.0), other.1)
  })
    and every language, first in first_words {
      cell = classes_of(meaning, language)
      (first == no_word or (is_first_word(first) and has_bit_for(meaning, cell, first)))
        and every word in cell {
          if is_shared(meaning, word) {
            is_listed(first, other_words, language, bit_for(meaning, word))
          }
        }
    }
}

spec fn is_first_word(class: u16) -> Bool { class / classes_per_row < most_first_rows }

spec fn is_listed(first: u16, other_words: [(Language, Class)], language: Int, bit: Int) -> Bool {
  (first == bit and is_first_word(first))
    or any other in other_words { other.0 == language and other.1 == bit }
}

spec fn is_number_for(number: Class?, meaning: Meaning, class: Int) -> Bool {
  if number is some(bit) {
    is_shared(meaning, class) and bit == bit_for(meaning, class)
  } else {
    not is_shared(meaning, class)
  }
}

spec fn are_first_words(words: [u16], patterns: [Pattern], language: Int) -> Bool {
  words.size == patterns.size + 1
    and every i, pattern in patterns { pattern.first_words.get(language) == words[i] }
}

spec fn is_packing_order(order: [Size], patterns: [Pattern]) -> Bool {
  (every meaning in order { meaning < patterns.size })
    and (every meaning in 0..patterns.size {
      order.count(each => each == meaning) == Int(patterns[meaning].class_count >= 2)
    })
    and every j in 0..order.size {
      every i in 0..j {
        patterns[order[i]].class_count >= patterns[order[j]].class_count
      }
    }
}

spec fn are_in_order(slots: [Slot], patterns: [Pattern]) -> Bool {
  (every slot in slots {
    slot.meaning < patterns.size and 1 <= slot.weight <= max_weight
  })
    and every j in 0..slots.size {
      every i in 0..j {
        patterns[slots[i].meaning].class_count >= patterns[slots[j].meaning].class_count
      }
    }
}

spec fn weight_of(slots: [Slot], meaning: Int) -> Int {
  slots.sum(slot => if slot.meaning == meaning { slot.weight } else { 0 })
}

spec fn unavoidable_total(meanings: [Meaning], weights: [Int], end: Int) -> Int {
  range_list(0, end).sum(i => if meanings.get(i) is some(meaning) {
    (weights.get(i) else 0) * unavoidable(meaning)
  } else {
    0
  })
}

spec fn rows_before(blocks: [Block], number: Int) -> Int { blocks.get(number - 1)?.end_row else 0 }

// The blocks leave no gaps.
spec fn are_in_a_row(blocks: [Block], width: Int) -> Bool {
  is_layout(blocks, width)
    and width == rows_before(blocks, blocks.size)
    and every i, block in blocks { block.first_row == rows_before(blocks, i) }
}

spec fn are_blocks_for(blocks: [Block], width: Int, slots: [Slot], patterns: [Pattern]) -> Bool {
  are_in_a_row(blocks, width)
    and every number, block in blocks { is_block_for(block, number, slots, patterns) }
}

// Each lane has its slot's weight, and room for its classes.
spec fn is_block_for(block: Block, number: Int, slots: [Slot], patterns: [Pattern]) -> Bool {
  every k in 0..block_size {
    if slots.get(number * block_size + k) is some(slot) {
      block.weights[k] == slot.weight
        and patterns.get(slot.meaning) is some(pattern)
        and first_class + pattern.class_count <= classes_per_row * (block.end_row - block.first_row)
    } else {
      block.weights[k] == 0
    }
  }
}

spec fn lane_for(blocks: [Block], slot: Int) -> Lane {
  require 0 <= slot < blocks.size * block_size

  Lane { block: blocks[slot / block_size], index: slot % block_size }
}

spec fn bit_in_row(class: u16, number: Int) -> u16 {
  if class / classes_per_row == number { u16(1) << Int(class % classes_per_row) } else { 0 }
}

spec fn first_bit(class: u16, number: Int) -> u16 {
  opaque

  if number < most_first_rows { bit_in_row(class, number) } else { 0 }
}

// The block's rows before `end` have just these classes.
spec fn has_classes(rows: [Row], start: Int, block: Block, end: Int, classes: Row) -> Bool {
  every row in block.first_row..end {
    every k in 0..block_size {
      bits_at(rows, start + row, k) == first_bit(classes[k], row - block.first_row)
    }
  }
}

spec fn has_first_words(
  rows: [Row],
  start: Int,
  blocks: [Block],
  slots: [Slot],
  words: [u16],
) -> Bool {
  slots.size <= blocks.size * block_size and every i, slot in slots {
    has_first_word(rows, start, lane_for(blocks, i), words.get(slot.meaning) else no_word)
  }
}

spec fn has_first_word(rows: [Row], start: Int, lane: Lane, class: u16) -> Bool {
  every row in lane.block.first_row..lane.block.end_row {
    bits_at(rows, start + row, lane.index) == first_bit(class, row - lane.block.first_row)
  }
}

proof fn first_words_stay(
  earlier: [Row],
  rows: [Row],
  done: Int,
  count: Int,
  width: Int,
  blocks: [Block],
  slots: [Slot],
  words: [u16],
) {
  require earlier.is_prefix_of(rows),
    earlier.size == count * width,
    0 <= done < count,
    width >= 0,
    is_layout(blocks, width)
  require has_first_words(earlier, done * width, blocks, slots, words)
  claim has_first_words(rows, done * width, blocks, slots, words)
}

// Every language's set in the lane is as it was.
spec fn is_unchanged(before: [Row], after: [Row], width: Int, lane: Lane) -> Bool {
  after.size == before.size and every at in 0..before.size {
    if is_in_block(at, width, lane.block) {
      bits_at(after, at, lane.index) == bits_at(before, at, lane.index)
    }
  }
}

spec fn is_in_block(at: Int, width: Int, block: Block) -> Bool {
  block.first_row <= row_in_set(at, width) < block.end_row
}

spec fn row_in_set(at: Int, width: Int) -> Int {
  opaque

  if width > 0 { at % width } else { 0 }
}

spec fn changes_only(before: [Row], after: [Row], width: Int, lane: Lane) -> Bool {
  after.size == before.size and every at in 0..before.size {
    every k in 0..block_size {
      (k == lane.index and is_in_block(at, width, lane.block))
        or bits_at(after, at, k) == bits_at(before, at, k)
    }
  }
}

spec fn word_in(rows: [Row], width: Int, lane: Lane, language: Int) -> Classes {
  lane.at(rows, language * width)
}

spec fn bit_count(lane: Lane) -> Int {
  classes_per_row * (lane.block.end_row - lane.block.first_row)
}

// A language has at least one row, so there are no more languages than rows.
spec fn gains_words(
  before: [Row],
  after: [Row],
  width: Int,
  lane: Lane,
  words: [(Language, Class)],
) -> Bool {
  every language in 0..before.size {
    every bit in 0..bit_count(lane) {
      has(word_in(after, width, lane, language), bit)
        == (has(word_in(before, width, lane, language), bit)
          or any word in words { word.0 == language and word.1 == bit })
    }
  }
}

proof fn sets_one_bit(
  before: [Row],
  after: [Row],
  width: Int,
  lane: Lane,
  language: Int,
  class: Int,
) {
  spec at = language * width + lane.block.first_row + class / classes_per_row

  require 0 <= lane.index < block_size,
    lane.block.end_row <= width,
    language >= 0,
    0 <= class < bit_count(lane)
  require 0 <= at < before.size, after.size == before.size
  require bits_at(after, at, lane.index)
    == bits_at(before, at, lane.index) | (u16(1) << (class % classes_per_row))
  require every row in 0..before.size {
    every k in 0..block_size {
      (row == at and k == lane.index) or bits_at(after, row, k) == bits_at(before, row, k)
    }
  }

  claim changes_only(before, after, width, lane)
  claim every other in 0..before.size {
    every bit in 0..bit_count(lane) {
      has(word_in(after, width, lane, other), bit)
        == (has(word_in(before, width, lane, other), bit) or (other == language and bit == class))
    }
  }
}

spec fn is_set(word: u16, place: Int) -> Bool {
  opaque

  0 <= place < classes_per_row and (word >> place) & 1 == 1
}

proof fn adds_a_bit(word: u16, added: Int, place: Int) {
  require 0 <= added < classes_per_row, 0 <= place < classes_per_row
  claim is_set(word | (u16(1) << added), place) == (is_set(word, place) or place == added)
}

// In the lane, each language has just its shared classes.
spec fn has_meaning(rows: [Row], width: Int, lane: Lane, meaning: Meaning) -> Bool {
  opaque

  every language in 0..meaning.cell_indexes.size {
    shared_classes.stands_for(
      word_in(rows, width, lane, language),
      meaning,
      classes_of(meaning, language),
    )
  }
}

proof fn word_stays(before: [Row], after: [Row], width: Int, lane: Lane, language: Int) {
  require is_unchanged(before, after, width, lane), lane.block.end_row <= width, language >= 0
  claim word_in(after, width, lane, language) == word_in(before, width, lane, language)
}

proof fn meaning_stays(before: [Row], after: [Row], width: Int, lane: Lane, meaning: Meaning) {
  require is_unchanged(before, after, width, lane),
    lane.block.end_row <= width,
    has_meaning(before, width, lane, meaning)
  claim has_meaning(after, width, lane, meaning)

  prove every language in 0..meaning.cell_indexes.size {
    word_in(after, width, lane, language) == word_in(before, width, lane, language)
  } by {
    word_stays(before, after, width, lane, language)
  }
}

proof fn words_fit(patterns: Patterns, blocks: [Block], width: Int, slots: [Slot], i: Int) {
  require 0 <= i < slots.size <= blocks.size * block_size,
    slots[i].meaning < patterns.by_meaning.size
  require are_blocks_for(blocks, width, slots, patterns.by_meaning)

  spec meaning = patterns.meanings[slots[i].meaning]
  claim first_class + shared_count(meaning) <= bit_count(lane_for(blocks, i))
  claim every word in patterns.by_meaning[slots[i].meaning].other_words {
    word.1 < bit_count(lane_for(blocks, i))
  }
}

proof fn reads_the_first_word(rows: [Row], start: Int, lane: Lane, class: u16, bit: Int) {
  require has_first_word(rows, start, lane, class), 0 <= bit < bit_count(lane)
  claim has(lane.at(rows, start), bit) == (class == bit and is_first_word(class))

  adds_a_bit(0, class % classes_per_row, bit % classes_per_row)
}

// A lane had its first words, and has now gained the others.
proof fn lane_is_complete(
  patterns: Patterns,
  first: [Row],
  before: [Row],
  after: [Row],
  blocks: [Block],
  width: Int,
  slots: [Slot],
  i: Int,
) {
  require 0 <= i < slots.size <= blocks.size * block_size,
    slots[i].meaning < patterns.by_meaning.size

  spec lane = lane_for(blocks, i)
  spec (pattern, meaning) =
    (patterns.by_meaning[slots[i].meaning], patterns.meanings[slots[i].meaning])

  require first.size == patterns.language_count * width, lane.block.end_row <= width
  require first_class + shared_count(meaning) <= bit_count(lane)
  require every language, words in patterns.by_language {
    has_first_words(first, language * width, blocks, slots, words)
  }

  require is_unchanged(first, before, width, lane),
    gains_words(before, after, width, lane, pattern.other_words)

  claim has_meaning(after, width, lane, meaning)

  prove every language in 0..meaning.cell_indexes.size {
    shared_classes.stands_for(
      word_in(after, width, lane, language),
      meaning,
      classes_of(meaning, language),
    )
  } by {
    word_stays(first, before, width, lane, language)
    prove every bit in 0..bit_count(lane) {
      has(word_in(after, width, lane, language), bit)
        == is_listed(pattern.first_words[language], pattern.other_words, language, bit)
    } by {
      reads_the_first_word(first, language * width, lane, pattern.first_words[language], bit)
    }
  }
}

// The changes that depend on the tree.
spec fn excess(tree: Tree, meanings: [Meaning], i: Int) -> Int {
  opaque

  if meanings.get(i) is some(meaning) { minimum(tree, meaning) - unavoidable(meaning) } else { 0 }
}

spec fn slot_total(slots: [Slot], tree: Tree, meanings: [Meaning]) -> Int {
  slots.sum(slot => slot.weight * excess(tree, meanings, slot.meaning))
}

spec fn is_packing(patterns: Patterns, table: Packed, slots: [Slot], weights: [Int]) -> Bool {
  table.language_count == patterns.language_count
    and weights.size == patterns.meanings.size
    and table.blocks.size == slots.size.ceil_div(block_size)
    and are_in_order(slots, patterns.by_meaning)
    and are_blocks_for(table.blocks, table.width, slots, patterns.by_meaning)
    and table.unavoidable_changes == unavoidable_total(patterns.meanings, weights, weights.size)
    and (every i, slot in slots {
      has_meaning(
        table.rows,
        table.width,
        lane_for(table.blocks, i),
        patterns.meanings[slot.meaning],
      )
    })
    and every i, pattern in patterns.by_meaning {
      weight_of(slots, i) == if pattern.class_count >= 2 { weights[i] } else { 0 }
    }
}

proof fn the_score_is_exact(patterns: Patterns, table: Packed, slots: [Slot], weights: [Int]) {
  require is_packing(patterns, table, slots, weights)
  claim scores_exactly(table, patterns.meanings, weights)

  prove every tree: Tree {
    if tree.is_binary() and has_each_once(tree.leaves(), table.language_count) {
      table.score(tree) == weighted_minimum(tree, patterns.meanings, weights)
    }
  } by {
    prove every i, slot in slots {
      packed.length(tree, table.words(lane_for(table.blocks, i)))
        == excess(tree, patterns.meanings, slot.meaning)
    } by {
      lane_has_the_excess(tree, table, lane_for(table.blocks, i), patterns.meanings, slot.meaning)
    }

    blocks_add_up(tree, table, slots, patterns, table.blocks.size)
    slots_add_up(tree, slots, patterns.meanings)
    meanings_add_up(tree, slots, patterns, weights, weights.size)
  }
}

proof fn lane_has_the_excess(tree: Tree, table: Packed, lane: Lane, meanings: [Meaning], i: Int) {
  require 0 <= i < meanings.size,
    meanings[i].is_complete(table.language_count),
    has_meaning(table.rows, table.width, lane, meanings[i])
  require tree.is_binary(), has_each_once(tree.leaves(), table.language_count)
  claim packed.length(tree, table.words(lane)) == excess(tree, meanings, i)

  shared_classes.packing_keeps_the_minimum(tree, meanings[i], table.words(lane))
}

proof fn blocks_add_up(tree: Tree, table: Packed, slots: [Slot], patterns: Patterns, count: Int) {
  require 0 <= count <= table.blocks.size, table.blocks.size == slots.size.ceil_div(block_size)
  require every number, block in table.blocks {
    is_block_for(block, number, slots, patterns.by_meaning)
  }

  require every i, slot in slots {
    packed.length(tree, table.words(lane_for(table.blocks, i)))
      == excess(tree, patterns.meanings, slot.meaning)
  }

  decreases count
  claim fitch.weighted_sum(table.blocks[..count], lane => packed.length(tree, table.words(lane)))
    == slot_total(slots[..min(count * block_size, slots.size)], tree, patterns.meanings)

  if count > 0 {
    blocks_add_up(tree, table, slots, patterns, count - 1)
    lanes_add_up(tree, table, slots, patterns, count - 1, block_size)
  }
}

proof fn lanes_add_up(
  tree: Tree,
  table: Packed,
  slots: [Slot],
  patterns: Patterns,
  number: Int,
  count: Int,
) {
  require 0 <= number < table.blocks.size,
    table.blocks.size == slots.size.ceil_div(block_size),
    0 <= count <= block_size

  spec block = table.blocks[number]

  require is_block_for(block, number, slots, patterns.by_meaning)
  require every i, slot in slots {
    packed.length(tree, table.words(lane_for(table.blocks, i)))
      == excess(tree, patterns.meanings, slot.meaning)
  }

  decreases count

  claim slot_total(slots[..number * block_size], tree, patterns.meanings)
      + fitch.weighted_lanes(block, count, lane => packed.length(tree, table.words(lane)))
    == slot_total(slots[..min(number * block_size + count, slots.size)], tree, patterns.meanings)

  if count > 0 {
    lanes_add_up(tree, table, slots, patterns, number, count - 1)
    prove lane_for(table.blocks, number * block_size + count - 1)
      == Lane { block, index: count - 1 }
  }
}

spec fn meaning_total(slots: [Slot], tree: Tree, meanings: [Meaning], end: Int) -> Int {
  range_list(0, end).sum(i => weight_of(slots, i) * excess(tree, meanings, i))
}

proof fn slots_add_up(tree: Tree, slots: [Slot], meanings: [Meaning]) {
  require every slot in slots { slot.meaning < meanings.size }
  decreases slots.size
  claim slot_total(slots, tree, meanings) == meaning_total(slots, tree, meanings, meanings.size)

  if slots.last() is some(last) {
    spec earlier = slots[..slots.size - 1]
    slots_add_up(tree, earlier, meanings)
    sum_differs_at(
      range_list(0, meanings.size),
      last.meaning,
      i => weight_of(slots, i) * excess(tree, meanings, i),
      i => weight_of(earlier, i) * excess(tree, meanings, i),
    )
  }
}

proof fn meanings_add_up(tree: Tree, slots: [Slot], patterns: Patterns, weights: [Int], end: Int) {
  require weights.size == patterns.meanings.size, 0 <= end <= weights.size
  require tree.is_binary(), has_each_once(tree.leaves(), patterns.language_count)
  require every i, pattern in patterns.by_meaning {
    weight_of(slots, i) == if pattern.class_count >= 2 { weights[i] } else { 0 }
  }

  spec meanings = patterns.meanings

  decreases end

  claim meaning_total(slots, tree, meanings, end) + unavoidable_total(meanings, weights, end)
    == range_list(0, end).sum(i => if meanings.get(i) is some(meaning) {
      (weights.get(i) else 0) * minimum(tree, meaning)
    } else {
      0
    })

  if end > 0 {
    meanings_add_up(tree, slots, patterns, weights, end - 1)
    spec meaning = meanings[end - 1]
    prove patterns.by_meaning[end - 1].stands_for(meaning)
    if shared_count(meaning) < 2 { shared_classes.one_shared_class_costs_nothing(tree, meaning) }
    prove weight_of(slots, end - 1) * excess(tree, meanings, end - 1)
        + weights[end - 1] * unavoidable(meaning)
      == weights[end - 1] * minimum(tree, meaning)
  }
}
