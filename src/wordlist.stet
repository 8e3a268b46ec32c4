// The linguist's table, with a row for each language and a column for each meaning. Related words
// have the same label within a column, and are said to be in one class.
import csv
import parallel
import ./cell_text
import ./input { Mistake, looks_empty, normalize }
import ./stray_quotes

// A language's row in the table, counted from 0.
pub type Language = Size

// Each meaning numbers its own classes from 0, in the order that they first appear.
pub type Class = Size

// The classes that one language uses for one meaning. It's empty if the word is unknown.
pub type Cell = List<Class>

// Most cells are like many others in their column, so each language just has an index into `cells`.
pub data Meaning {
  heading: Text,
  labels: List<Text>,  // how each class is written
  class_count: Size,
  cells: List<Cell>,
  cell_indexes: List<u32>,
} where class_count == labels.size

pub inline fn Meaning.cell(self, language: Language) -> [Class] { @cells[@cell_indexes[language]] }

pub data Wordlist { names: List<Text>, languages: Map<Text, Language>, meanings: List<Meaning> }

// Every language has a cell, and each cell's classes are the meaning's own.
pub spec fn Meaning.is_complete(self, language_count: Int) -> Bool {
  @cell_indexes.size == language_count
    and (every index in @cell_indexes { index < @cells.size })
    and every cell in @cells {
      every class in cell { class < @class_count }
    }
}

pub spec fn Wordlist.is_complete(self) -> Bool {
  @names.size >= 2 and every meaning in @meanings { meaning.is_complete(@names.size) }
}

spec fn has_no_header(names: [Text]) -> Bool {
  every name in names { name.lower_ascii() is not "language" | "doculect" | "taxon" }
}

// A header begins with one of these or with an empty cell, which tells it from a language's row.
const header_words: List<Text> = ["language", "doculect", "taxon"]

pub fn parse(text: Str) -> Wordlist {
  claim if succeeds { result.is_complete() }
  claim if succeeds { has_no_header(result.names) }

  read_rows(text) catch csv.ParseError(error) { fail Mistake.in_csv(error) }
}

fn read_rows(text: Str) -> Wordlist {
  claim if succeeds { result.is_complete() }
  claim if succeeds { has_no_header(result.names) }

  separator = choose_separator(text)
  var reader = csv.reader(text, separator)
  header = read_header(edit reader, separator, text)
  var languages = Map<Text, Language>(), columns = List.filled(header.headed.size, Column())
  while reader.next() {
    invariant every column in columns { has_cells(column, languages.size) }
    invariant has_no_header(languages.keys())

    if reader.row.all(cell => looks_empty(cell)) { continue }
    name = check_row(reader, separator, header, languages)
    add_cells(edit columns, reader, header)
    languages.put(name, languages.size)
  }

  build(header, languages, columns)
}

fn choose_separator(text: Str) -> csv.Separator {
  input.choose_separator(text, csv.guess_separator(text), rows => {
    rows is [header, ..] and header.size >= 2 and rows.all(row => row.size == header.size)
  })
}

type Header {
  width: Size,
  headings: List<Text>,
  headed: List<Size>,    // each heading's position in a row
  unheaded: List<Size>,  // the positions of the columns with no heading, which spreadsheets add
}

fn read_header(edit reader: csv.Reader, separator: csv.Separator, text: Str) -> Header {
  has_rows = reader.next()
  if has_rows { check_first_cell(reader.row[0], reader.line) }
  if not has_rows or reader.row[1..].all(cell => looks_empty(cell)) {
    fail Mistake { message: "expected a header with a column of languages, and then the meanings" }
  }

  stray_quotes.check_header(reader, separator, text)
  row = reader.row
  var headed = List<Size>(), unheaded = List<Size>()
  for at in 1..row.size {
    if looks_empty(row[at]) { unheaded.push(at) } else { headed.push(at) }
  }

  Header { width: row.size, headings: headed.map(at => normalize(row[at])), headed, unheaded }
}

fn is_header_word(name: Str) -> Bool { header_words.has(name.lower_ascii()) }

fn check_first_cell(cell: Str, line: Int) {
  found = normalize(cell)
  if not found.is_empty() and not is_header_word(found) {
    allowed = "{header_words.join(", ")} or an empty cell"
    fail Mistake.on_line(line, "a header begins with {allowed}, not {found}")
  }
}

// Checks all of a language's row except its words, and returns its name.
fn check_row(
  reader: csv.Reader,
  separator: csv.Separator,
  header: Header,
  earlier: Map<Text, Language>,
) -> Text {
  row = reader.row
  check_not_header(row[0], reader.line)  // A second sheet's header may have another width.
  if row.size != header.width {
    fail Mistake.on_line(reader.line, "expected {header.width} cells, but found {row.size}")
  }

  stray_quotes.check_row(reader, separator)
  name = parse_name(row[0], reader.line)
  if earlier.has(name) {
    fail Mistake.on_line(reader.line, "{name} already has a row")
  }

  if header.unheaded.first_where(at => not looks_empty(row[at])) is some(at) {
    fail Mistake.on_line(reader.line, "column {at + 1} has a word, but no meaning in the header")
  }

  name
}

fn check_not_header(first_cell: Str, line: Int) {
  found = normalize(first_cell)
  if is_header_word(found) {
    fail Mistake.on_line(line, "{found} begins a header, and only the first row can be one")
  }
}

// Reads the name of a language or a group.
pub fn parse_name(text: Str, line: Int) -> Text {
  name = normalize(text)
  if name.is_empty() { fail Mistake.on_line(line, "a name is missing") }
  if name.chars.any(char => char.is_unsafe_to_print()) {
    fail Mistake.on_line(line, "a name has a control character in it")
  }

  name
}

// The text of a meaning's cells, each followed by a byte that UTF-8 never has. Only one thread can
// read the rows, so it just sorts their text into columns, which are then parsed in parallel. With
// one buffer for each column, that thread needn't allocate for each cell.
type Column = List<u8>
const end_of_cell: u8 = 0xff

spec fn has_cells(column: [u8], count: Int) -> Bool {
  column.count_of(end_of_cell) == count and (column.is_empty() or column.last() == end_of_cell)
}

spec fn has_one_more_cell(column: [u8], before: [u8]) -> Bool {
  has_cells(column, before.count_of(end_of_cell) + 1)
}

proof fn text_has_no_end_of_cell(text: [u8]) {
  require is_utf8(text)
  claim text.count_of(end_of_cell) == 0
}

proof fn each_separator_adds_a_part(bytes: [u8]) {
  claim bytes.parts(end_of_cell).size == bytes.count_of(end_of_cell) + 1
}

fn add_cells(edit columns: [Column], reader: csv.Reader, header: Header) {
  claim if succeeds {
    every i, column in columns { has_one_more_cell(column, (old columns)[i]) }
  }

  for i in 0..columns.size {
    add_cell(edit columns[i], reader.row[header.headed[i]], reader.line)
  }
}

// Mistakes are found here, so that the first in the file is the one that's reported.
fn add_cell(edit column: Column, text: Str, line: Int) {
  claim if succeeds { has_one_more_cell(column, old column) }

  proof text_has_no_end_of_cell(text)
  cell_text.check(text, line)
  column.extend(text)
  column.push(end_of_cell)
}

fn build(header: Header, take languages: Map<Text, Language>, columns: [Column]) -> Wordlist {
  if languages.size < 2 {
    fail Mistake { message: "a family tree needs at least two languages" }
  }

  meanings = parallel.filled_by(columns.size, i => parse_column(header.headings[i], columns[i]))
  Wordlist { names: languages.keys(), languages, meanings }
}

fn parse_column(heading: Str, column: [u8]) -> Meaning {
  claim if column.last() == end_of_cell { result.is_complete(column.count_of(end_of_cell)) }

  proof each_separator_adds_a_part(column[..max(column.size - 1, 0)])
  var classes = Map<Text, Class>(), index_by_text = Map<List<u8>, u32>()
  var cells = List<Cell>(), cell_indexes = List<u32>()
  for text in column[..column.size - 1].split(end_of_cell) {
    invariant every _, index in index_by_text { index < cells.size }

    cell_indexes.push(index_by_text.get_or_insert_by(text, () => {
      cells.push(parse_cell(text.utf8() else panic("a cell was text"), edit classes))
      u32(cells.size - 1)
    }))
  }

  Meaning { heading, labels: classes.keys(), class_count: classes.size, cells, cell_indexes }
}

spec fn is_numbered(classes: Map<Text, Class>) -> Bool {
  every _, class in classes { class < classes.size }
}

fn parse_cell(text: Str, edit classes: Map<Text, Class>) -> Cell {
  proved require is_numbered(classes)
  claim is_numbered(classes) and classes.size >= old classes.size
  claim every class in result { class < classes.size }

  var cell = Cell()
  for label in cell_text.words_in(text) {
    cell.push_unique(classes.get_or_insert(label, classes.size))
  }

  cell
}
