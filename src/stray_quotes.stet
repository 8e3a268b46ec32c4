// Stray quotes, such as ditto marks, can join several rows into one that has the right number of
// cells, and so hide a language. But a proper cell may take several lines too, so a row is only
// refused if its lines look like rows of their own.
import csv { Separator }
import ./input { Mistake, looks_empty }

// The reasons to refuse a row of several lines. Below, each has a table that no other one catches.
type Reason = encloses_a_row | between_ditto_marks | row_on_each_line | even_table

// Takes a row that has as many cells as the header.
pub fn check_row(reader: csv.Reader, separator: Separator) { check(reader, separator, none) }

pub fn check_header(reader: csv.Reader, separator: Separator, file_text: Str) {
  check(reader, separator, file_text)
}

fn check(reader: csv.Reader, separator: Separator, file_text: Str?) {
  if reader.row.any(has_line_break) and not reasons(reader.row, separator, file_text).is_empty() {
    fail Mistake.on_line(reader.line, "a quote runs on into a later row")
  }
}

// The row has a line break in it. Only the header is given the text of its file.
fn reasons(row: [Text], separator: Separator, file_text: Str?) -> List<Reason> {
  multiline_cells = row.filter(cell => has_line_break(cell))
  Reason.all.filter(reason => match reason {
    :encloses_a_row => multiline_cells.any(cell => encloses_a_row(cell, separator, row.size))
    :between_ditto_marks => multiline_cells.any(cell => is_between_ditto_marks(cell, separator))
    :row_on_each_line => has_row_on_each_line(row, separator)
    :even_table => file_text is some(text) and is_even_table(text, separator)
  })
}

// Two quotes in one column have a whole row's separators between them.
//
//   language,dog,eye
//   A,"x
//   B,y,q
//   C,z",r
fn encloses_a_row(cell: Str, separator: Separator, width: Size) -> Bool {
  cell.split(separator).count() >= width
}

// Ditto marks may enclose fewer separators, but each stands alone, with no word beside it.
//
//   language,dog,eye
//   A,"
//   B,",q
fn is_between_ditto_marks(cell: Str, separator: Separator) -> Bool {
  if not cell.has(separator) { return false }
  pieces = cells_by_line(cell, separator).flat_map(line => line)
  looks_empty(pieces[0]) and looks_empty(pieces[pieces.size - 1])
}

// Several pairs of quotes can share out a row's separators, so that no one cell has them all.
//
//   language,dog,eye
//   A,"x,p
//   B","y,q"
fn has_row_on_each_line(row: [Text], separator: Separator) -> Bool {
  // The reader only keeps the cells. Joining them gives the lines as typed, but with no quotes.
  typed = row.join("{Char(separator)}")
  lines = cells_by_line(typed, separator)

  // A line may seem too wide, since a name or a word can have a separator in it.
  lines.count(line => line.size >= row.size) >= 2
    and lines.all(line => line.size >= row.size or line.all(looks_empty))
}

// The reasons above go by the header's width, which is wrong if the header was joined to a row too.
// But all of the file's lines then still have equally many separators.
//
//   language,"dog
//   A",x
//   B,"y
//   C",z
fn is_even_table(file_text: Str, separator: Separator) -> Bool {
  lines = cells_by_line(file_text, separator).filter(line => not line.all(looks_empty))
  lines.all(line => line.size == lines[0].size)
}

const line_breaks = ascii_set("\r\n")

fn has_line_break(cell: Str) -> Bool { cell.find_in(line_breaks) is not none }

// Returns the cells that each line would have if no quote counted.
fn cells_by_line(text: Str, separator: Separator) -> List<List<Str>> {
  text.split_in(line_breaks).map(line => line.split(separator).list())
}
