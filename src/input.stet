// What the readers of tables, groups and trees have in common.
import csv
import unicode

// A mistake in what the user gave us, worded for them.
pub data Mistake { message: Text }

pub fn Mistake.on_line(line: Int, message: Str) -> Mistake {
  Mistake { message: "line {line}: {message}" }
}

pub fn Mistake.in_csv(error: csv.ParseError) -> Mistake {
  Mistake.on_line(error.line, error.kind.message().text())
}

// Names and labels are compared in this form, so that two spellings that look alike are equal.
// Editors differ in whether they save ā as one character or as two.
pub fn normalize(name: Str) -> Text { unicode.nfc(unicode.trim(name)) }
