// Turns a table into the rows that the fitch module works on.
part proofs/packing

import ./classes { Classes, has }
import ./fitch {
  Block, Lane, Row, bits_at, block_size, classes_per_row, empty_row, first_class, is_layout,
  max_weight,
}
import ./packed { Packed }
import ./parsimony { minimum }
import ./shared_classes {
  bit_for, classes_of, has_bit_for, is_shared, loners, shared_before, shared_count, unavoidable,
  uses,
}
import ./subtrees { Subtrees }
import ./tree { Tree, has_each_once }
import ./wordlist { Class, Language, Meaning }

// A meaning, less the classes that only one language has. Those cost the same on every tree, and in
// a real table they're a large share of the classes.
type Pattern {
  class_count: Size,
  first_words: List<u16>,                // a class for each language
  other_words: List<(Language, Class)>,  // those that aren't in `first_words`
  unavoidable_changes: Size,
}

// This is worked out once, and then packed again for each resample.
pub type Patterns {
  pub readonly language_count: Size,
  by_meaning: List<Pattern>,
  by_language: List<List<u16>>,    // the first word for each meaning, and one spare
  most_classes_first: List<Size>,  // the meanings whose cost depends on the tree
  pub readonly meanings: ProofOnly<List<Meaning>>,
}
  claim @by_meaning.size == @meanings.size and @by_language.size == @language_count
  claim every i, meaning in @meanings {
    meaning.is_complete(@language_count) and @by_meaning[i].stands_for(meaning)
  }
  claim every language, words in @by_language { are_first_words(words, @by_meaning, language) }
  claim is_packing_order(@most_classes_first, @by_meaning)

const no_word = u16.max_value()

// `first_words` is for the classes in a block's first rows. `no_word` is in none of them.
const most_first_rows = no_word / classes_per_row

// What one lane of a block stands for.
type Slot { meaning: Size, weight: Int }

pub fn Patterns.new(language_count: Size, meanings: [Meaning]) -> Patterns {
  proved require every meaning in meanings { meaning.is_complete(language_count) }
  claim result.language_count == language_count and result.meanings == meanings

  by_meaning = meanings.map(meaning => Pattern.of(meaning))
  by_language = List.filled_by(language_count, language => first_words_of(by_meaning, language))
  Patterns {
    language_count,
    by_meaning,
    by_language,
    most_classes_first: packing_order(by_meaning),
    meanings: proof_only(meanings),
  }
}

fn first_words_of(patterns: [Pattern], language: Language) -> List<u16> {
  claim are_first_words(result, patterns, language)

  var words = List.filled(patterns.size + 1, no_word)
  for i, pattern in patterns { words[i] = pattern.first_words[language] }
  words
}

// A block needs rows for its meaning with the most classes.
fn packing_order(patterns: [Pattern]) -> List<Size> {
  claim is_packing_order(result, patterns)

  var order = List<Size>()
  for i, pattern in patterns {
    invariant every meaning in order { meaning < i }

    if pattern.class_count >= 2 { order.push(i) }
  }

  order.sort_by(i => -patterns[i].class_count)
  order
}

pub fn Patterns.meaning_count(self) -> Size {
  claim result == @meanings.size

  @by_meaning.size
}

// Packs the table with each meaning counted as many times as its weight.
pub fn Patterns.pack(self, weights: [Int]) -> Subtrees {
  require weights.size == @meaning_count(), every weight in weights { weight >= 0 }
  claim result.language_count == @language_count
  claim scores_exactly(result.table, @meanings, weights)

  slots = @slots(weights)
  (blocks, width) = @blocks_for(slots)

  var unavoidable_changes = 0
  for i, pattern in @by_meaning {
    invariant unavoidable_changes == unavoidable_total(@meanings, weights, i)

    unavoidable_changes += weights[i] * pattern.unavoidable_changes
  }

  var rows = List<Row>()
  rows.reserve(subtrees.most_rows(@language_count, width))
  @add_first_words(edit rows, blocks, width, slots)
  @add_other_words(edit rows, blocks, width, slots)
  proof the_score_is_exact(
    self,
    Packed { language_count: @language_count, blocks, width, rows, unavoidable_changes },
    slots,
    weights,
  )
  Subtrees(@language_count, blocks, width, rows, unavoidable_changes)
}

// On any tree that a search could make, the packed table gives the scorer's exact minimum, with
// each meaning counted as many times as its weight.
pub spec fn scores_exactly(table: Packed, meanings: [Meaning], weights: [Int]) -> Bool {
  every tree: Tree {
    if tree.is_binary() and has_each_once(tree.leaves(), table.language_count) {
      table.score(tree) == weighted_minimum(tree, meanings, weights)
    }
  }
}

pub spec fn weighted_minimum(tree: Tree, meanings: [Meaning], weights: [Int]) -> Int {
  range_list(0, meanings.size).sum(i => if meanings.get(i) is some(meaning) {
    (weights.get(i) else 0) * minimum(tree, meaning)
  } else {
    0
  })
}

fn Patterns.slots(self, weights: [Int]) -> List<Slot> {
  proved require weights.size == @by_meaning.size, every weight in weights { weight >= 0 }
  claim are_in_order(result, @by_meaning)
  claim every meaning, pattern in @by_meaning {
    weight_of(result, meaning) == if pattern.class_count >= 2 { weights[meaning] } else { 0 }
  }

  var slots = List<Slot>()
  for at, meaning in @most_classes_first {
    spec done = @most_classes_first[..at]

    invariant are_in_order(slots, @by_meaning)

    invariant every other in 0..weights.size {
      weight_of(slots, other) == if done.has(other) { weights[other] } else { 0 }
    }

    spec earlier = slots
    var left = weights[meaning]
    while left > 0 {
      invariant every slot in slots {
        @by_meaning[slot.meaning].class_count >= @by_meaning[meaning].class_count
      }

      invariant every other in 0..weights.size {
        weight_of(slots, other)
          == weight_of(earlier, other) + if other == meaning { weights[meaning] - left } else { 0 }
      }

      weight = min(left, max_weight)
      slots.push(Slot { meaning, weight })
      left -= weight
    }
  }

  slots
}

// Also returns the number of rows in all the blocks.
fn Patterns.blocks_for(self, slots: [Slot]) -> (List<Block>, Size) {
  proved require are_in_order(slots, @by_meaning)
  claim result.0.size == slots.size.ceil_div(block_size)
  claim are_blocks_for(result.0, result.1, slots, @by_meaning)

  var blocks = List<Block>(), width: Size = 0
  for number in 0..slots.size.ceil_div(block_size) {
    invariant blocks.size == number and are_blocks_for(blocks, width, slots, @by_meaning)

    first = number * block_size
    row_count =
      (first_class + @by_meaning[slots[first].meaning].class_count).ceil_div(classes_per_row)
    var weights = empty_row()
    for k in 0..block_size { weights[k] = u16(slots.get(first + k)?.weight else 0) }
    block = Block { weights, first_row: u32(width), end_row: u32(width + row_count) }
    blocks.push(block)
    width += row_count
  }

  (blocks, width)
}

// Adds each language's rows.
simd fn Patterns.add_first_words(
  self,
  edit rows: List<Row>,
  blocks: [Block],
  width: Size,
  slots: [Slot],
) {
  proved require rows.is_empty(),
    are_in_a_row(blocks, width),
    slots.size <= blocks.size * block_size
  claim rows.size == @language_count * width
  claim every language, words in @by_language {
    has_first_words(rows, language * width, blocks, slots, words)
  }

  spare = @meaning_count()
  columns = List.filled_by(blocks.size * block_size, i => slots.get(i)?.meaning else spare)
  var classes = List.filled(blocks.size, empty_row())
  for language, words in @by_language {
    invariant rows.size == language * width
    invariant every done in 0..language {
      has_first_words(rows, done * width, blocks, slots, @by_language[done])
    }

    for i in 0..classes.size {
      invariant every done in 0..i * block_size {
        classes[done / block_size][done % block_size] == words[columns[done]]
      }

      choose(edit classes[i], words, columns.chunk(i, block_size))
    }

    spec earlier = rows
    add_rows(edit rows, blocks, width, classes)
    prove has_first_words(rows, earlier.size, blocks, slots, words)
    prove every done in 0..language {
      has_first_words(rows, done * width, blocks, slots, @by_language[done])
    } by {
      first_words_stay(earlier, rows, done, language, width, blocks, slots, @by_language[done])
    }
  }
}

inline fn choose(edit classes: Row, words: [u16], columns: [Size]) {
  claim every k in 0..block_size { classes[k] == words[columns[k]] }

  for k in 0..block_size { classes[k] = words[columns[k]] }
}

// Adds one language's rows, given a class for each lane of each block.
inline fn add_rows(edit rows: List<Row>, blocks: [Block], width: Size, classes: [Row]) {
  proved require are_in_a_row(blocks, width), classes.size == blocks.size
  claim (old rows).is_prefix_of(rows) and rows.size == old rows.size + width
  claim every i, block in blocks {
    has_classes(rows, old rows.size, block, block.end_row, classes[i])
  }

  for i, block in blocks {
    invariant (old rows).is_prefix_of(rows) and rows.size == old rows.size + rows_before(blocks, i)

    for number in 0..block.end_row - block.first_row {
      invariant has_classes(rows, old rows.size, block, block.first_row + number, classes[i])

      rows.push(
        if number < most_first_rows { row_of(classes[i], u16(number)) } else { empty_row() }
      )
    }
  }
}

fn Patterns.add_other_words(self, edit rows: [Row], blocks: [Block], width: Size, slots: [Slot]) {
  proved require rows.size == @language_count * width,
    blocks.size == slots.size.ceil_div(block_size)
  proved require are_in_order(slots, @by_meaning), are_blocks_for(blocks, width, slots, @by_meaning)
  proved require every language, words in @by_language {
    has_first_words(rows, language * width, blocks, slots, words)
  }

  claim every i, slot in slots {
    has_meaning(rows, width, lane_for(blocks, i), @meanings[slot.meaning])
  }

  for i, slot in slots {
    // The lanes so far are complete, and the rest still have just their first words.
    invariant every done in 0..i {
      has_meaning(rows, width, lane_for(blocks, done), @meanings[slots[done].meaning])
    }

    invariant every later in i..slots.size {
      is_unchanged(old rows, rows, width, lane_for(blocks, later))
    }

    spec earlier = rows
    proof words_fit(self, blocks, width, slots, i)
    add_words(
      edit rows,
      width,
      blocks[i / block_size],
      i % block_size,
      @by_meaning[slot.meaning].other_words,
    )

    proof lane_is_complete(self, old rows, earlier, rows, blocks, width, slots, i)
    prove every done in 0..i {
      has_meaning(rows, width, lane_for(blocks, done), @meanings[slots[done].meaning])
    } by {
      meaning_stays(earlier, rows, width, lane_for(blocks, done), @meanings[slots[done].meaning])
    }
  }
}

inline fn add_words(
  edit rows: [Row],
  width: Size,
  block: Block,
  index: Size,
  words: [(Language, Class)],
) {
  spec lane = Lane { block, index }
  proved require index < block_size, block.end_row <= width
  proved require every word in words {
    word.1 < classes_per_row * (block.end_row - block.first_row)
  }

  claim changes_only(old rows, rows, width, lane)
    and gains_words(old rows, rows, width, lane, words)

  for word in words {
    spec earlier = rows
    (language, class) = word
    edit row = rows[language * width + block.first_row + class / classes_per_row]
    row[index] |= u16(1) << (class % classes_per_row)
    proof sets_one_bit(earlier, rows, width, lane, language, class)
  }
}

// Returns one of a block's rows, given a class for each meaning.
inline fn row_of(classes: Row, number: u16) -> Row {
  claim every k in 0..block_size { result[k] == bit_in_row(classes[k], number) }

  var row = empty_row()
  for k in 0..block_size {
    bit = u16(1) << Int(classes[k] % classes_per_row)
    row[k] = if classes[k] / classes_per_row == number { bit } else { 0 }
  }

  row
}

// A language whose words are all its own needs one change wherever it goes, and is otherwise like
// one whose word is unknown.
fn Pattern.of(meaning: Meaning) -> Pattern {
  proved require meaning.is_complete(meaning.cell_indexes.size)
  claim result.stands_for(meaning)

  (bit_of, class_count) = number_shared_classes(meaning)
  var first_words = List<u16>(), other_words = List<(Language, Class)>(), loner_count: Size = 0
  for language in 0..meaning.cell_indexes.size {
    invariant first_words.size == language and have_words(first_words, other_words, meaning)
    invariant loner_count == loners(meaning, range_list(0, language))

    spec earlier = other_words
    cell = meaning.cell(language)
    var first_word = no_word, has_shared = false
    for at, word in cell {
      invariant earlier.is_prefix_of(other_words)
      invariant every other in other_words[earlier.size..] {
        other.0 == language and has_bit_for(meaning, cell, other.1)
      }

      invariant first_word == no_word
        or (is_first_word(first_word) and has_bit_for(meaning, cell, first_word))
      invariant every done in cell[..at] {
        if is_shared(meaning, done) {
          is_listed(first_word, other_words, language, bit_for(meaning, done))
        }
      }

      invariant has_shared == any done in cell[..at] { is_shared(meaning, done) }

      class = bit_of[word] else continue
      if not has_shared and class / classes_per_row < most_first_rows {
        first_word = u16(class)
      } else {
        other_words.push((language, class))
      }

      has_shared = true
    }

    first_words.push(first_word)
    loner_count += Int(not has_shared and not cell.is_empty())
  }

  // If no class is shared, then one of those languages can have kept the original word.
  unavoidable_changes = loner_count - Int(class_count == 0 and loner_count > 0)
  Pattern { class_count, first_words, other_words, unavoidable_changes }
}

// Returns a new number for each class that's shared, and how many those are.
fn number_shared_classes(meaning: Meaning) -> (List<Class?>, Size) {
  proved require meaning.is_complete(meaning.cell_indexes.size)
  claim result.1 == shared_count(meaning) and result.0.size == meaning.class_count
  claim every class, number in result.0 { is_number_for(number, meaning, class) }

  var speaker_counts = List.filled(meaning.class_count, 0)
  for language in 0..meaning.cell_indexes.size {
    invariant every class, count in speaker_counts {
      count == uses(meaning, range_list(0, language), class)
    }

    cell = meaning.cell(language)
    for at, word in cell {
      invariant every class, count in speaker_counts {
        count
          == uses(meaning, range_list(0, language), class) + cell[..at].count(done => done == class)
      }

      speaker_counts[word] += 1
    }
  }

  var numbers = List<Class?>(), class_count: Size = 0
  for class, count in speaker_counts {
    invariant numbers.size == class and class_count == shared_before(meaning, class)

    numbers.push(if count >= 2 { first_class + class_count } else { none })
    class_count += Int(count >= 2)
  }

  (numbers, class_count)
}
