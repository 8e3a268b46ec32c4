// Turns a table into the rows that the fitch module works on.
import ./fitch { Block, Meanings, Row, block_size, classes_per_row, empty_row, max_weight }
import ./wordlist { Class, Language, Meaning }

// A meaning, less the classes that only one language has. Those cost the same on every tree, and in
// a real table they're a large share of the classes.
type Pattern {
  class_count: Size = 0,
  words: List<(Language, Class)> = [],
  unavoidable_changes: Size = 0,
}

// This is worked out once, and then packed again for each resample.
pub type Patterns { pub readonly language_count: Size, by_meaning: List<Pattern> }

pub data Packed {
  language_count: Size,
  blocks: List<Block>,
  width: Size,      // the number of rows in one subtree's sets
  sets: List<Row>,  // each language's
  unavoidable_changes: Int,
}

// What one lane of a block stands for.
type Slot { meaning: Size, weight: Int }

pub fn Patterns.new(language_count: Size, meanings: [Meaning]) -> Patterns {
  Patterns { language_count, by_meaning: meanings.map(meaning => Pattern.of(meaning)) }
}

pub fn Patterns.meaning_count(self) -> Size { @by_meaning.size }

// Packs the table with each meaning counted as many times as its weight.
pub fn Patterns.pack(self, weights: [Int]) -> Packed {
  require weights.size == @meaning_count()

  slots = @slots(weights)
  var blocks = List<Block>(), width: Size = 0
  for chunk in slots.chunks(block_size) {
    row_count = @by_meaning[chunk[0].meaning].class_count.ceil_div(classes_per_row)
    var block = Block { first_row: u32(width), end_row: u32(width + row_count), ones: 0, twos: 0 }
    for lane, slot in chunk {
      block.ones |= Meanings(slot.weight % 2) << lane
      block.twos |= Meanings(slot.weight / 2) << lane
    }

    blocks.push(block)
    width += row_count
  }

  var sets = List.filled(@language_count * width, empty_row())
  for i, slot in slots {
    first_row = blocks[i / block_size].first_row
    for (language, class) in @by_meaning[slot.meaning].words {
      edit row = sets[language * width + first_row + class / classes_per_row]
      row[i % block_size] |= u16(1) << (class % classes_per_row)
    }
  }

  var unavoidable_changes = 0
  for i, pattern in @by_meaning {
    unavoidable_changes += weights[i] * pattern.unavoidable_changes
  }

  Packed { language_count: @language_count, blocks, width, sets, unavoidable_changes }
}

// A block needs rows for its meaning with the most classes, so they're sorted by that, most first.
fn Patterns.slots(self, weights: [Int]) -> List<Slot> {
  var slots = List<Slot>()
  for meaning, pattern in @by_meaning {
    if pattern.class_count < 2 { continue }
    for counted in 0..weights[meaning] by max_weight {
      slots.push(Slot { meaning, weight: min(weights[meaning] - counted, max_weight) })
    }
  }

  slots.sort_by(slot => -@by_meaning[slot.meaning].class_count)
  slots
}

// A language whose words are all its own needs one change wherever it goes, and is otherwise like
// one whose word is unknown.
fn Pattern.of(meaning: Meaning) -> Pattern {
  var speakers = List.filled(meaning.class_count, List<Language>())
  for language in 0..meaning.cell_indexes.size {
    for class in meaning.cell(language) { speakers[class].push(language) }
  }

  var pattern = Pattern {}
  for languages in speakers {
    if languages.size < 2 { continue }
    for language in languages { pattern.words.push((language, pattern.class_count)) }
    pattern.class_count += 1
  }

  is_alone =
    meaning.cells.map(cell => not cell.is_empty() and cell.all(class => speakers[class].size == 1))
  loners = meaning.cell_indexes.count(index => is_alone[index])

  // If no class is shared, then one of those languages can have kept the original word.
  pattern.unavoidable_changes = if pattern.class_count == 0 and loners > 0 {
    loners - 1
  } else {
    loners
  }

  pattern
}
