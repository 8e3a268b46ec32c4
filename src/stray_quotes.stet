// Stray quotes, such as ditto marks, can join several rows into one that has the right number of
// cells, and so hide a language. But a proper cell may take several lines too, so a row is only
// refused if its lines look like rows of their own.
import csv
import ./input { Mistake, looks_empty }

const line_breaks = ascii_set("\r\n")

// Takes a row that has as many cells as the header.
pub fn check_row(reader: csv.Reader, separator: csv.Separator) {
  row = reader.row
  if not row.any(has_line_break) { return }
  if row.any(cell => has_line_break(cell) and runs_on(cell, separator, row.size))
      or is_row_on_each_line(split_lines(row.join("{Char(separator)}"), separator), row.size) {
    fail mistake(reader)
  }
}

// If every row was joined to another, then even the header's width can't be trusted.
pub fn check_header(reader: csv.Reader, separator: csv.Separator, whole_table: Str) {
  check_row(reader, separator)
  if not reader.row.any(has_line_break) { return }
  lines = split_lines(whole_table, separator).filter(line => not line.all(looks_empty))
  if lines.all(line => line.size == lines[0].size) { fail mistake(reader) }
}

fn mistake(reader: csv.Reader) -> Mistake {
  Mistake.on_line(reader.line, "a quote runs on into a later row")
}

fn has_line_break(cell: Str) -> Bool { cell.find_in(line_breaks) is not none }

// Returns the cells that each line would have if no quote counted.
fn split_lines(text: Str, separator: csv.Separator) -> List<List<Str>> {
  text.split_in(line_breaks).map(line => line.split(separator).list())
}

// Two quotes in one column enclose a whole row's separators. Ditto marks may enclose fewer, but
// each stands alone, with no word beside it.
fn runs_on(cell: Str, separator: csv.Separator, width: Size) -> Bool {
  if not cell.has(separator) { return false }
  pieces = split_lines(cell, separator).flat_map(line => line)
  cell.split(separator).count() >= width
    or (looks_empty(pieces[0]) and looks_empty(pieces[pieces.size - 1]))
}

// A line may seem too wide, since a name or a word can have a separator in it.
fn is_row_on_each_line(lines: [List<Str>], width: Size) -> Bool {
  lines.count(line => line.size >= width) >= 2
    and lines.all(line => line.size >= width or line.all(looks_empty))
}
