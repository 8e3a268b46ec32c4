import csv
import random { Rng }
import ./wordlist { as_typed, cells_of, mistake_in, parse }

test "a word may be unknown, or one of several" {
  words = parse("language,dog\nA,?\nB,\nC,-\nD,x/y/x\nE,y / z\nF,w/?\n")
  expect words.meanings.map(meaning => meaning.class_count) == [3]
  expect cells_of(words.meanings[0]) == [[], [], [], [0, 1], [1, 2], []]
}

test "an unknown word is still unknown beside a character that can't be seen" {
  words = parse("language,dog\nA,x\nB,\u{200b}\nC,?\u{200e}\nD,\u{feff}x")
  expect cells_of(words.meanings[0]) == [[0], [], [], [0]]
}

// The cell is in the third line. It's the only one that can be wrong.
fn mistake_with_cell(edit rng: Rng, cell: Str) -> Text {
  var row: List<Text> = ["B", "x", "x"]
  row[rng.between(1, 2)] = cell
  separators: [csv.Separator; 3] = [',', ';', '\t']
  var writer = csv.Writer.for_programs(separators[rng.below(3)])
  writer.write_row(["language", "dog", "fish"])
  writer.write_row(["A", "x", "y"])
  writer.write_row(row)
  mistake_in(writer.take_text())
}

pub fn not_a_word(line: Int, cell: Str) -> Text {
  "line {line}: expected a word in the cell {cell} (an unknown word is written ?)"
}

test "a cell is read just if each label is ? or -, or has a letter or a digit" (seed: u32) {
  var rng = random.new(seed)
  marks = "?-\"'*#.,;_=+~()\\–—−…“”\u{3003}？×∅†\u{304}\u{1b}\u{fffd}😀".char_list()
  letters_and_digits = "xZ07ŋʔжאक犬𐌰\u{663}\u{ff11}〇፩".char_list()
  for _ in 0..20 {
    var labels = List<Text>(), is_good = true
    for _ in 0..rng.between(1, 3) {
      var chars = List.filled_by(rng.below(3), _ => marks[rng.below(marks.size)])
      is_word = chars.is_empty() or rng.chance(0.5)
      if is_word {
        chars.insert(rng.between(0, chars.size), rng.sample(letters_and_digits, 1)[0])
      }

      label = chars.map(char => "{char}").join("")
      if not is_word and label != "?" and label != "-" { is_good = false }

      // Unicode calls the Hangul filler a letter, but it can't be seen.
      labels.push(["", "", " ", "\u{200b}", "\u{3164}"][rng.below(5)] + label)
    }

    cell = labels.join("/")
    expect mistake_with_cell(edit rng, cell) == if is_good { "none" } else { not_a_word(3, cell) }
  }
}

test "N/A is refused however it's typed, but only as a whole cell" (seed: u32) {
  var rng = random.new(seed)
  cell = "{as_typed(edit rng, each("n", "#n"))}/{as_typed(edit rng, "a")}"
  expect mistake_with_cell(edit rng, cell) == not_a_word(3, cell)

  for other in ["a/n", "NA", "{cell}/b", "b/{cell}", "{cell}b", "b{cell}"] {
    expect mistake_with_cell(edit rng, other) == "none"
  }
}
