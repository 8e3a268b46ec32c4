// Turns a table into the rows that the fitch module works on.
part proofs/packing

import ./classes { Classes, has }
import ./packed { Packed }
import ./parsimony { minimum }
import ./shared_classes {
  bit_for, classes_of, has_bit_for, is_shared, loners, shared_before, shared_count, unavoidable,
  uses,
}
import ./fitch {
  Block, Lane, Row, bits_at, block_size, classes_per_row, empty_row, first_class, is_layout,
  max_weight,
}
import ./subtrees { Subtrees }
import ./wordlist { Class, Language, Meaning }

// A meaning, less the classes that only one language has. Those cost the same on every tree, and in
// a real table they're a large share of the classes.
type Pattern {
  class_count: Size,
  first_words: List<u16>,                // a class for each language
  other_words: List<(Language, Class)>,  // those that aren't in `first_words`
  unavoidable_changes: Size,
}

// This is worked out once, and then packed again for each resample.
pub type Patterns {
  pub readonly language_count: Size,
  by_meaning: List<Pattern>,
  by_language: List<List<u16>>,    // the first word for each meaning, and one spare
  most_classes_first: List<Size>,  // the meanings whose cost depends on the tree
  pub readonly meanings: ProofOnly<List<Meaning>>,
}
  claim @by_meaning.size == @meanings.size and @by_language.size == @language_count
  claim every i, meaning in @meanings {
    meaning.is_complete(@language_count) and @by_meaning[i].stands_for(meaning)
  }
  claim every language, words in @by_language { are_first_words(words, @by_meaning, language) }
  claim is_packing_order(@most_classes_first, @by_meaning)

const no_word = u16.max_value()

// `first_words` is for the classes in a block's first rows. `no_word` is in none of them.
const most_first_rows = no_word / classes_per_row

// What one lane of a block stands for.
type Slot { meaning: Size, weight: Int }

pub fn Patterns.new(language_count: Size, meanings: [Meaning]) -> Patterns {
  proved require every meaning in meanings { meaning.is_complete(language_count) }
  claim result.language_count == language_count and result.meanings == meanings

  by_meaning = meanings.map(meaning => Pattern.of(meaning))
  by_language = List.filled_by(language_count, language => first_words_of(by_meaning, language))
  Patterns {
    language_count,
    by_meaning,
    by_language,
    most_classes_first: packing_order(by_meaning),
    meanings: proof_only(meanings),
  }
}

fn first_words_of(patterns: [Pattern], language: Language) -> List<u16> {
  claim are_first_words(result, patterns, language)

  var words = List.filled(patterns.size + 1, no_word)
  for i, pattern in patterns { words[i] = pattern.first_words[language] }
  words
}

// A block needs rows for its meaning with the most classes.
fn packing_order(patterns: [Pattern]) -> List<Size> {
  claim is_packing_order(result, patterns)

  var order = List<Size>()
  for i, pattern in patterns {
    invariant every meaning in order { meaning < i }
    invariant every meaning in 0..patterns.size {
      order.count(each => each == meaning)
        == Int(meaning < i and patterns[meaning].class_count >= 2)
    }

    if pattern.class_count >= 2 { order.push(i) }
  }

  order.sort_by(i => -patterns[i].class_count)
  order
}

pub fn Patterns.meaning_count(self) -> Size {
  claim result == @meanings.size

  @by_meaning.size
}

// Packs the table with each meaning counted as many times as its weight.
pub fn Patterns.pack(self, weights: [Int]) -> Subtrees {
  require weights.size == @meaning_count()

  slots = @slots(weights)
  var blocks = List<Block>(), width: Size = 0
  for chunk in slots.chunks(block_size) {
    invariant is_layout(blocks, width)

    row_count = (first_class + @by_meaning[chunk[0].meaning].class_count).ceil_div(classes_per_row)
    var lanes = empty_row()
    for k, slot in chunk { lanes[k] = u16(slot.weight) }
    blocks.push(Block { weights: lanes, first_row: u32(width), end_row: u32(width + row_count) })
    width += row_count
  }

  var unavoidable_changes = 0
  for i, pattern in @by_meaning {
    unavoidable_changes += weights[i] * pattern.unavoidable_changes
  }

  var rows = List<Row>()
  rows.reserve(subtrees.most_rows(@language_count, width))
  @add_first_words(edit rows, blocks, slots)
  for i, slot in slots {
    first_row = blocks[i / block_size].first_row
    for (language, class) in @by_meaning[slot.meaning].other_words {
      edit row = rows[language * width + first_row + class / classes_per_row]
      row[i % block_size] |= u16(1) << (class % classes_per_row)
    }
  }

  Subtrees(@language_count, blocks, width, rows, unavoidable_changes)
}

fn Patterns.slots(self, weights: [Int]) -> List<Slot> {
  var slots = List<Slot>()
  for meaning in @most_classes_first {
    for counted in 0..weights[meaning] by max_weight {
      slots.push(Slot { meaning, weight: min(weights[meaning] - counted, max_weight) })
    }
  }

  slots
}

// Adds each language's rows.
simd fn Patterns.add_first_words(self, edit rows: List<Row>, blocks: [Block], slots: [Slot]) {
  spare = @meaning_count()
  columns = List.filled_by(blocks.size * block_size, i => slots.get(i)?.meaning else spare)
  var classes = List.filled(blocks.size, empty_row())
  for words in @by_language {
    for i, edit lanes in classes {
      chosen = columns.chunk(i, block_size)
      for k in 0..block_size { lanes[k] = words[chosen[k]] }
    }

    for i, block in blocks {
      for number in 0..block.end_row - block.first_row {
        rows.push(
          if number < most_first_rows { row_of(classes[i], u16(number)) } else { empty_row() }
        )
      }
    }
  }
}

// Returns one of a block's rows, given a class for each meaning.
inline fn row_of(classes: Row, number: u16) -> Row {
  var row = empty_row()
  for k in 0..block_size {
    bit = u16(1) << Int(classes[k] % classes_per_row)
    row[k] = if classes[k] / classes_per_row == number { bit } else { 0 }
  }

  row
}

// A language whose words are all its own needs one change wherever it goes, and is otherwise like
// one whose word is unknown.
fn Pattern.of(meaning: Meaning) -> Pattern {
  proved require meaning.is_complete(meaning.cell_indexes.size)
  claim result.stands_for(meaning)

  (bit_of, class_count) = number_shared_classes(meaning)
  var first_words = List<u16>(), other_words = List<(Language, Class)>(), loner_count: Size = 0
  for language in 0..meaning.cell_indexes.size {
    invariant first_words.size == language and have_words(first_words, other_words, meaning)
    invariant loner_count == loners(meaning, range_list(0, language))

    spec earlier = other_words
    cell = meaning.cell(language)
    var first_word = no_word, has_shared = false
    for at, word in cell {
      invariant earlier.is_prefix_of(other_words)
      invariant every other in other_words[earlier.size..] {
        other.0 == language and has_bit_for(meaning, cell, other.1)
      }

      invariant first_word == no_word
        or (is_first_word(first_word) and has_bit_for(meaning, cell, first_word))
      invariant every done in cell[..at] {
        if is_shared(meaning, done) {
          is_listed(first_word, other_words, language, bit_for(meaning, done))
        }
      }

      invariant has_shared == any done in cell[..at] { is_shared(meaning, done) }
      invariant has_shared or first_word == no_word

      class = bit_of[word] else continue
      if not has_shared and class / classes_per_row < most_first_rows {
        first_word = u16(class)
      } else {
        other_words.push((language, class))
      }

      has_shared = true
    }

    first_words.push(first_word)
    loner_count += Int(not has_shared and not cell.is_empty())
  }

  // If no class is shared, then one of those languages can have kept the original word.
  unavoidable_changes = loner_count - Int(class_count == 0 and loner_count > 0)
  Pattern { class_count, first_words, other_words, unavoidable_changes }
}

// Returns a new number for each class that's shared, and how many those are.
fn number_shared_classes(meaning: Meaning) -> (List<Class?>, Size) {
  proved require meaning.is_complete(meaning.cell_indexes.size)
  claim result.1 == shared_count(meaning) and result.0.size == meaning.class_count
  claim every class, number in result.0 { is_number_for(number, meaning, class) }

  var speaker_counts = List.filled(meaning.class_count, 0)
  for language in 0..meaning.cell_indexes.size {
    invariant every class, count in speaker_counts {
      count == uses(meaning, range_list(0, language), class)
    }

    cell = meaning.cell(language)
    for at, word in cell {
      invariant every class, count in speaker_counts {
        count
          == uses(meaning, range_list(0, language), class) + cell[..at].count(done => done == class)
      }

      speaker_counts[word] += 1
    }
  }

  var numbers = List<Class?>(), class_count: Size = 0
  for class, count in speaker_counts {
    invariant numbers.size == class and class_count == shared_before(meaning, class)
    invariant every done, number in numbers { is_number_for(number, meaning, done) }

    numbers.push(if count >= 2 { first_class + class_count } else { none })
    class_count += Int(count >= 2)
  }

  (numbers, class_count)
}
