// Turns a table into the rows that the fitch module works on.
import ./fitch {
  Block, Row, block_size, classes_per_row, empty_row, first_class, is_layout, max_weight,
}
import ./subtrees { Subtrees }
import ./wordlist { Class, Language, Meaning }

// A meaning, less the classes that only one language has. Those cost the same on every tree, and in
// a real table they're a large share of the classes.
type Pattern {
  class_count: Size = 0,
  other_words: List<(Language, Class)> = [],  // those that aren't in `first_words`
  unavoidable_changes: Size = 0,
}

// This is worked out once, and then packed again for each resample.
pub type Patterns {
  pub readonly language_count: Size,
  by_meaning: List<Pattern>,
  first_words: List<u16>,          // for each language, a class for each meaning and one spare
  most_classes_first: List<Size>,  // the meanings whose cost depends on the tree
}

const no_word = u16.max_value()

// `first_words` is for the classes in a block's first rows. `no_word` is in none of them.
const most_first_rows = no_word / classes_per_row

// What one lane of a block stands for.
type Slot { meaning: Size, weight: Int }

pub fn Patterns.new(language_count: Size, meanings: [Meaning]) -> Patterns {
  stride = meanings.size + 1
  var first_words = List.filled(language_count * stride, no_word), by_meaning = List<Pattern>()
  for i, meaning in meanings {
    by_meaning.push(Pattern.of(meaning, (language, class) => {
      first_words[language * stride + i] = class
    }))
  }

  // A block needs rows for its meaning with the most classes.
  var most_classes_first = List.filled_by(meanings.size, i => Size(i))
  most_classes_first.retain(i => by_meaning[i].class_count >= 2)
  most_classes_first.sort_by(i => -by_meaning[i].class_count)
  Patterns { language_count, by_meaning, first_words, most_classes_first }
}

pub fn Patterns.meaning_count(self) -> Size { @by_meaning.size }

// Packs the table with each meaning counted as many times as its weight.
pub fn Patterns.pack(self, weights: [Int]) -> Subtrees {
  require weights.size == @meaning_count()

  slots = @slots(weights)
  var blocks = List<Block>(), width: Size = 0
  for chunk in slots.chunks(block_size) {
    invariant is_layout(blocks, width)

    row_count = (first_class + @by_meaning[chunk[0].meaning].class_count).ceil_div(classes_per_row)
    var lanes = empty_row()
    for k, slot in chunk { lanes[k] = u16(slot.weight) }
    blocks.push(Block { weights: lanes, first_row: u32(width), end_row: u32(width + row_count) })
    width += row_count
  }

  var unavoidable_changes = 0
  for i, pattern in @by_meaning {
    unavoidable_changes += weights[i] * pattern.unavoidable_changes
  }

  var rows = List<Row>()
  rows.reserve(subtrees.most_rows(@language_count, width))
  @add_first_words(edit rows, blocks, slots)
  for i, slot in slots {
    first_row = blocks[i / block_size].first_row
    for (language, class) in @by_meaning[slot.meaning].other_words {
      edit row = rows[language * width + first_row + class / classes_per_row]
      row[i % block_size] |= u16(1) << (class % classes_per_row)
    }
  }

  Subtrees(@language_count, blocks, width, rows, unavoidable_changes)
}

fn Patterns.slots(self, weights: [Int]) -> List<Slot> {
  var slots = List<Slot>()
  for meaning in @most_classes_first {
    for counted in 0..weights[meaning] by max_weight {
      slots.push(Slot { meaning, weight: min(weights[meaning] - counted, max_weight) })
    }
  }

  slots
}

// Adds each language's rows.
simd fn Patterns.add_first_words(self, edit rows: List<Row>, blocks: [Block], slots: [Slot]) {
  spare = @meaning_count()
  columns = List.filled_by(blocks.size * block_size, i => slots.get(i)?.meaning else spare)
  var classes = List.filled(blocks.size, empty_row())
  for words in @first_words.chunks(spare + 1) {
    for i, edit lanes in classes {
      chosen = columns.chunk(i, block_size)
      for k in 0..block_size { lanes[k] = words[chosen[k]] }
    }

    for i, block in blocks {
      for number in 0..block.end_row - block.first_row {
        rows.push(
          if number < most_first_rows { row_of(classes[i], u16(number)) } else { empty_row() }
        )
      }
    }
  }
}

// Returns one of a block's rows, given a class for each meaning.
inline fn row_of(classes: Row, number: u16) -> Row {
  var row = empty_row()
  for k in 0..block_size {
    bit = u16(1) << Int(classes[k] % classes_per_row)
    row[k] = if classes[k] / classes_per_row == number { bit } else { 0 }
  }

  row
}

// A language whose words are all its own needs one change wherever it goes, and is otherwise like
// one whose word is unknown.
fn Pattern.of(meaning: Meaning, set_first_word: fn(Language, u16)) -> Pattern {
  var speaker_counts = List.filled(meaning.class_count, 0)
  for index in meaning.cell_indexes {
    for class in meaning.cells[index] { speaker_counts[class] += 1 }
  }

  var pattern = Pattern {}, shared_classes = List<Class?>.filled(meaning.class_count, none)
  for class, count in speaker_counts {
    if count < 2 { continue }
    shared_classes[class] = first_class + pattern.class_count
    pattern.class_count += 1
  }

  var loners = 0
  for language, index in meaning.cell_indexes {
    var shared_count = 0
    for word in meaning.cells[index] {
      class = shared_classes[word] else continue
      if shared_count == 0 and class / classes_per_row < most_first_rows {
        set_first_word(language, u16(class))
      } else {
        pattern.other_words.push((language, class))
      }

      shared_count += 1
    }

    loners += Int(shared_count == 0 and not meaning.cells[index].is_empty())
  }

  // If no class is shared, then one of those languages can have kept the original word.
  pattern.unavoidable_changes = if pattern.class_count == 0 and loners > 0 {
    loners - 1
  } else {
    loners
  }

  pattern
}
