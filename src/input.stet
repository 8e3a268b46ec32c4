// What the readers of tables, groups and trees have in common.
import csv
import unicode

// A mistake in what the user gave us, worded for them.
pub data Mistake { message: Text }

pub fn Mistake.on_line(line: Int, message: Str) -> Mistake {
  Mistake { message: "line {line}: {message}" }
}

pub fn Mistake.in_csv(error: csv.ParseError) -> Mistake {
  Mistake.on_line(error.line, error.kind.message().text())
}

// A name may have a comma in it, so a guess at the separator can be wrong. If the first rows don't
// fit with any separator, the guess is kept, and the reader then reports their mistake.
pub fn choose_separator(
  text: Str,
  guess: csv.Separator,
  fits: fn([List<Text>]) -> Bool,
) -> csv.Separator {
  choices: [csv.Separator; 4] = [guess, '\t', ';', ',']
  choices.first_where(separator => fits(first_rows(text, separator))) else guess
}

// The library's guess reads this many too.
const rows_to_try = 20

// Leaves out empty rows, and returns no rows at all if they can't be read.
fn first_rows(text: Str, separator: csv.Separator) -> List<List<Text>> {
  var reader = csv.reader(text, separator), rows = List<List<Text>>()
  while rows.size < rows_to_try and (reader.next() catch _ { return [] }) {
    if not reader.row.all(cell => looks_empty(cell)) { rows.push(reader.row) }
  }

  rows
}

// Names and labels are compared in this form, so that two spellings that look alike are equal.
// Editors differ in whether they save ā as one character or as two.
pub fn normalize(name: Str) -> Text {
  trimmed = trim_unseen(name)
  if trimmed.is_ascii() { trimmed } else { unicode.nfc(trimmed) }
}

pub fn trim_unseen(text: Str) -> Str {
  (_, rest) = unicode.split_prefix_where(text, is_unseen)
  (seen, after) = unicode.split_suffix_where(rest, is_unseen)
  if seen.is_ascii() { return seen }

  (ending, _) = unicode.split_prefix_where(after, shapes_a_letter)
  rest[..seen.size + ending.size]
}

pub fn looks_empty(text: Str) -> Bool { text.chars.all(is_unseen) }

// Some scripts' digits, such as 〇 and ፩, aren't decimal ones to Unicode.
pub fn has_letter_or_digit(text: Str) -> Bool {
  if text.bytes.any(byte => byte.is_letter() or byte.is_digit()) { return true }
  not text.is_ascii() and text.chars.any(char => {
    is_number = unicode.category(char) is :decimal_number | :letter_number | :other_number
    (is_number or unicode.is_letter(char)) and not is_unseen(char)
  })
}

// Pasted text often has zero-width spaces or direction marks around it.
fn is_unseen(char: Char) -> Bool { char.is_space() or unicode.is_default_ignorable(char) }

// In scripts such as Malayalam and Mongolian, a joiner or a variation selector is part of the
// spelling.
fn shapes_a_letter(unseen: Char) -> Bool {
  unseen is '\u{200c}' | '\u{200d}' or unicode.category(unseen) is :nonspacing_mark
}
