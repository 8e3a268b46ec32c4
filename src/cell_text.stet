// What a cell of the table may say. Its labels are separated by slashes.
import ./input { Mistake, has_letter_or_digit, normalize, trim_unseen }

// A cell of several labels has the last of these that any of its labels has. So if even one of its
// words is unknown, then the language may have any word.
type Kind =
  | words
  | unknown
  | not_a_word     // such as a ditto mark, which would relate all the languages that have it
  | missing_label  // there's nothing on one side of a slash

pub fn check(cell: Str, line: Int) {
  message = match kind_of(cell) {
    :words | :unknown => return
    :not_a_word => "expected a word in the cell {cell} (an unknown word is written ?)"
    :missing_label => "expected a label on each side of the slash in {cell}"
  }

  fail Mistake.on_line(line, message)
}

// Returns the labels of a cell that has passed `check`, or none at all if it's unknown.
pub fn words_in(cell: Str) -> List<Text> {
  if kind_of(cell) is :words { cell.split('/').map(label => normalize(label)) } else { [] }
}

// This runs on every cell, so it's inlined and allocates nothing.
inline fn kind_of(cell: Str) -> Kind {
  if not cell.has('/') { return kind_of_label(cell, if_empty: :unknown) }

  var kind = if says_not_available(cell) { Kind.not_a_word } else { Kind.words }
  for label in cell.split('/') {
    own = kind_of_label(label, if_empty: :missing_label)
    if Int(own) > Int(kind) { kind = own }
  }

  kind
}

inline fn kind_of_label(label: Str, if_empty: Kind) -> Kind {
  if has_letter_or_digit(label) { return :words }
  match trim_unseen(label) {
    "" => if_empty
    "?" | "-" => :unknown
    else => :not_a_word
  }
}

fn says_not_available(cell: Str) -> Bool {
  (before, some(after)) = cell.cut('/') else return false
  trim_unseen(after) is "a" | "A" and trim_unseen(before) is "n" | "N" | "#n" | "#N"
}
