import random { Rng }

pub fn mistake_in(text: Str) -> Text {
  _ = parse(text) catch mistake { return mistake.message }
  "none"
}

pub fn cells_of(meaning: Meaning) -> List<Cell> {
  List.filled_by(meaning.cell_indexes.size, language => copy meaning.cell(language))
}

test "related words share a class, within their own column" {
  separator = each(",", "\t", ";")
  text = "language,dog,two\nEnglish,b,a\nGerman,a,a\nDutch, a ,a\n".replace(",", separator)
  words = parse(text)
  expect words.names == ["English", "German", "Dutch"]
  expect words.languages.get("Dutch") == 2
  expect words.meanings[0].class_count == 2 and cells_of(words.meanings[0]) == [[0], [1], [1]]
  expect words.meanings[1].class_count == 1 and cells_of(words.meanings[1]) == [[0], [0], [0]]
}

test "a meaning keeps its heading, and its words in the order that they're first written" {
  words = parse("language, dog ,,a\u{304}\nA,w/?,,?\nB,z / y,,-\nC,x/z,,\n")
  expect words.meanings.map(meaning => meaning.heading) == ["dog", "\u{101}"]
  expect words.meanings.map(meaning => meaning.labels) == [["z", "y", "x"], []]
}

test mistake_in {
  ""                              => "expected a header with a column of languages, and then the meanings"
  "language\nA\nB"                => "expected a header with a column of languages, and then the meanings"
  "language,dog\nA,x"             => "a family tree needs at least two languages"
  "language,dog\nA,x\nA ,y"       => "line 3: A already has a row"
  "language,dog\nA,x\nB,x,y"      => "line 3: expected 2 cells, but found 3"
  "language,dog\nA,x\n,y"         => "line 3: a name is missing"
  "language,dog\nA,x\n\"B\nC\",y" => "line 3: a name has a control character in it"
  "language,dog\nA,x\nB,x/"       => "line 3: expected a label on each side of the slash in x/"
  "language,a,b\nA,x,/y\nA,z/,y"  => "line 2: expected a label on each side of the slash in /y"
  "language,dog\nA,x\nB,\"x"      => "line 3: a quote isn't closed"
}

// Names and labels

test "an accent is the same however it's encoded, but case matters" {
  words = parse("language,dog\nA,\u{101}\nB,a\u{304}\nC,\u{100}\n")
  expect cells_of(words.meanings[0]) == [[0], [0], [1]]
}

test "nothing that's unseen around a cell changes a table" (seed: u32) {
  var rng = random.new(seed)
  unseen = " \u{a0}\u{ad}\u{61c}\u{200b}\u{200c}\u{200d}\u{200f}\u{202c}\u{2060}\u{fe0f}\u{feff}"
  marks = unseen.char_list()
  outline = "language,_dog_,_\n_A_,_x_,_\n_,_,_\n_B_,_?_,_\n_C_,_,_\n_D_,_-_,_\n_E_,_y_/_x_,_"
  var pasted = ""
  for piece in outline.split('_') {
    pasted.add(piece)
    while rng.chance(0.4) { pasted.push_char(marks[rng.below(marks.size)]) }
  }

  (words, tidy) = (parse(pasted), parse(outline.replace("_", "")))
  expect words.names == tidy.names
  expect words.meanings.map(meaning => cells_of(meaning)) == [cells_of(tidy.meanings[0])]
}

test "a joiner or a selector that changes a word's last letter is kept" {
  (word, ending) = each(("\u{d28}\u{d4d}", "\u{200d}"), ("\u{1820}", "\u{180b}"))
  words = parse("language,dog\nA,{word}\nB,{word}{ending}\nC,{word}{ending}\u{200b}")
  expect cells_of(words.meanings[0]) == [[0], [1], [1]]
}

// Separators and padding

test "a table of tabs may have more commas than tabs" {
  words = parse("language\tfat, grease, oil, lard\tdog\nGreek, Old\ta\tb\nGreek, New\ta\tb")
  expect words.names == ["Greek, Old", "Greek, New"]
}

test "a spreadsheet's mark, quotes, line endings and empty rows are read" {
  words = parse("\u{feff},dog\r\n\"Greek, Ancient\",a\r\n,\r\nLatin,a\r\n")
  expect words.names == ["Greek, Ancient", "Latin"]
}

test "a spreadsheet's empty columns aren't meanings" {
  expect parse("language,dog,,fish,,\nA,x,,p,,\nB,x,,q,,").meanings.size == 2
}

test "a note in the margin isn't taken for a word" {
  expect mistake_in("language,dog,\nA,x,\nB,x,check this\nC,x,done")
    == "line 3: column 3 has a word, but no meaning in the header"
}

test "however a table is padded, it's read the same or refused" (seed: u32) {
  var rng = random.new(seed)
  tidy = "language,dog,fish\nA,x,p\nB,x,\nC,y/x,q"
  var rows = tidy.lines().map(line => line.split(',').map(cell => "{cell}"))
  for _ in 0..rng.below(4) {
    at = rng.between(1, rows[0].size)
    for edit row in rows { row.insert(at, " ".repeat(rng.below(2))) }
  }

  for _ in 0..rng.below(4) {
    rows.insert(rng.between(0, rows.size), List.filled(rows[0].size, ""))
  }

  if rows[0][0].is_empty() and rng.chance(0.5) { rows[0][rng.below(rows[0].size)] = "A title" }

  words = parse(rows.map(row => row.join(",")).join("\n")) catch _ {
    expect rows[0][0] != "language"
    return
  }

  expect words == parse(tidy)
}

// Headers

test "a header under an empty row or a title isn't taken for a language" {
  below = ",,\nlanguage,dog,fish\nA,x,p\nB,x,q"
  expect mistake_in(below) == "expected a header with a column of languages, and then the meanings"
  expect mistake_in("My table{below}")
    == "line 1: a header begins with language, doculect, taxon or an empty cell, not My table"
}

const header_starts: List<Text> = ["language", "doculect", "taxon"]

// Some of these only look like the start of a header.
const language_names: List<Text> = [
  "English",
  "100",
  "l",
  "Languages",
  "Sign language",
  "Taxo",
  "Tax\u{f3}n",
  "\u{ff54}axon",
  "?",
]

// Capitalizes any of a word's letters, and may put characters that can't be seen around it.
pub fn as_typed(edit rng: Rng, word: Str) -> Text {
  padding = ["", "", " ", "\u{a0}", "\u{200b}", "\u{feff}"]
  var typed = ""
  typed.add(padding[rng.below(padding.size)])
  for at in 0..word.size {
    letter = word[at..at + 1]
    if rng.chance(0.3) { typed.add(letter.upper_ascii()) } else { typed.add(letter) }
  }

  typed + padding[rng.below(padding.size)]
}

fn table_with(edit rng: Rng, first_cells: [Text]) -> Text {
  separator = [",", ";", "\t"][rng.below(3)]
  first_cells.map(cell => "{cell}{separator}x{separator}y\n").join("")
}

test "a first row is only left out of the languages if it's a header" (seed: u32) {
  var rng = random.new(seed)
  names = rng.sample(language_names, rng.between(2, 5))
  for start in header_starts + [""] {
    header = as_typed(edit rng, start)
    expect parse(table_with(edit rng, [header] + names)).names == names
  }

  expect mistake_in(table_with(edit rng, names))
    == "line 1: a header begins with language, doculect, taxon or an empty cell, not {names[0]}"
}

test "a second header is refused at its own line, wherever it is and however wide" (seed: u32) {
  var rng = random.new(seed)
  names = rng.sample(language_names, rng.between(2, 5))
  first = each("language", "")
  var lines = table_with(edit rng, ["{first}"] + names).lines().map(line => "{line}")
  for _ in 0..rng.below(3) { lines.insert(rng.between(1, lines.size), "") }

  // The second sheet may have more or fewer meanings.
  start = as_typed(edit rng, header_starts[rng.below(3)])
  heading = lines[0].last_bytes(2)
  at = rng.between(1, lines.size)
  lines.insert(at, start + heading.repeat(rng.below(4)))
  expect mistake_in(lines.join("\n"))
    == "line {at + 1}: {normalize(start)} begins a header, and only the first row can be one"
}
