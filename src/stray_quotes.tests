import random { Rng }
import ./wordlist { cells_of, mistake_in, parse }

// These are the tables in the module's comments.
test "each reason refuses a table that no other one does" {
  (reason, line, text) = each(
    (Reason.encloses_a_row, 2, "language,dog,eye\nA,\"x\nB,y,q\nC,z\",r"),
    (Reason.between_ditto_marks, 2, "language,dog,eye\nA,\"\nB,\",q"),
    (Reason.row_on_each_line, 2, "language,dog,eye\nA,\"x,p\nB\",\"y,q\""),
    (Reason.even_table, 1, "language,\"dog\nA\",x\nB,\"y\nC\",z"),
  )
  var reader = csv.reader(text, ',')
  row = reader.read_all()[line - 1]
  expect reasons(row, ',', if line == 1 { text } else { none }) == [reason]
  expect mistake_in(text) == "line {line}: a quote runs on into a later row"
}

test "two ditto marks don't hide the row between them" {
  expect mistake_in("language\tdog\tfish\nA\tx\tp\nB\t\"\tp\nC\t\"\tp\nD\ty\tq")
    == "line 3: a quote runs on into a later row"
}

test "a row whose lines could each be a row is refused, though its quotes may be proper" {
  expect mistake_in("language,\"big,\nlarge\",\"fat, grease\"\nA,x,p\nB,x,p")
    == "line 1: a quote runs on into a later row"
}

test "a heading or a cell may still take several lines" {
  words = parse("language,\"fat,\ngrease\",dog\nA,\"x/\ny\",p\nB,\"y\n\",p")
  expect cells_of(words.meanings[0]) == [[0, 1], [1]]
}

test "a header of several lines may have separators in any of its headings" {
  text = each(
    "language,\"big,\nlarge\",\"small,\nlittle\"\nA,x,p\nB,x,p",
    "language,\"fat, grease, oil\",\"big\nriver\"\nA,x,p\nB,x,p",
    "language,\"big\nriver\",\"fat, grease, oil\"\nA,x,p\nB,x,p",
    "language,\"\nbig\n\nriver\n\",\"fat,\n\"\nA,x,p\nB,x,p",
  )
  words = parse(text.replace(",", each(",", ";", "\t")).replace("\n", each("\n", "\r\n")))
  expect words.names == ["A", "B"] and words.meanings.size == 2
}

test "a row of several lines may have commas in its name" {
  words = parse("language,big,fat\n\"A, Old, West\",\"x/\ny\",p\n\"B, Old\",x,\"p\n\"")
  expect words.names == ["A, Old, West", "B, Old"]
}

// This is the limit that rule 1 of NOTES.md admits.
test "quotes that are joined to words, in rows of uneven length, are read as one cell" {
  expect parse("language,dog,eye\nA,\"x\nB,y\",z\nC,x,z").names == ["A", "C"]
}

test "a quoted tab on its own is an empty row" {
  expect parse("language\tdog\nA\tx\nB\ty\n\"\t\"").names == ["A", "B"]
}

test "whatever quotes a table has, it's refused or each line is a language" (seed: u32) {
  var rng = random.new(seed)
  for _ in 0..50 {
    (height, width) = (rng.between(3, 7), rng.between(2, 4))
    var cells = List.filled_by(height * width, i => if i == 0 { "language" } else { "c{i}" })
    for _ in 0..rng.below(4) {
      edit cell = cells[rng.below(cells.size)]
      cell = match rng.below(3) {
        0 => "\""
        1 => "\"{cell}"
        else => "{cell}\""
      }
    }

    separator = [",", ";", "\t"][rng.below(3)]
    text = cells.chunks(width).map(row => row.join(separator)).join("\n")
    words = parse(text) catch _ {
      expect text.has('"')
      continue
    }

    // A quoted tab on its own is an empty row.
    expect words.names.size == text.lines()[1..].count(line => line != "\"\t\"")
  }
}

// Saves the rows as they were typed, with nothing escaped, and some empty rows between them.
fn expect_refused_or_whole(edit rng: Rng, rows: [List<Text>], names: [Text]) {
  separator = [",", ";", "\t"][rng.below(3)]
  ending = ["\n", "\r\n"][rng.below(2)]
  var text = ""
  for row in rows {
    text.add(row.join(separator) + ending)
    if rng.chance(0.1) { text.add(["", " ", separator][rng.below(3)] + ending) }
  }

  words = parse(text) catch _ {
    expect text.has('"')
    return
  }

  expect names.filter(name => not words.names.has(name)) == []
}

// A header, and then the languages L1, L2 and so on.
fn plain_rows(height: Size, width: Size) -> List<List<Text>> {
  List.filled_by(height, at => {
    List.filled_by(width, column => {
      if column > 0 { "w{column}" } else if at > 0 { "L{at}" } else { "language" }
    })
  })
}

test "a table with any number of stray quotes is refused or loses no language" (seed: u32) {
  var rng = random.new(seed)
  for _ in 0..200 {
    var rows = plain_rows(rng.between(4, 7), rng.between(2, 6))
    names = rows[1..].map(row => row[0])

    // Quotes that open and close in turn are the hardest to notice.
    first = rng.below(rows.size - 1)
    var is_open = false
    for edit row in rows[first..min(first + rng.between(2, 3), rows.size)] {
      for column, edit cell in row {
        if not rng.chance(if column == 0 { 0.1 } else { 0.6 }) { continue }
        is_ditto = column > 0 and rng.chance(0.5)
        cell = if is_ditto { "\"" } else if is_open { "{cell}\"" } else { "\"{cell}" }
        is_open = not is_open
      }
    }

    expect_refused_or_whole(edit rng, rows, names)
  }
}

test "ditto marks lose no language, even if rows have too few cells or too many" (seed: u32) {
  var rng = random.new(seed)
  for _ in 0..200 {
    var rows = plain_rows(rng.between(4, 7), rng.between(2, 6))
    first = rng.between(1, rows.size - 2)
    for edit row in rows[first..min(first + rng.between(2, 3), rows.size)] {
      cell_count = rng.between(0, row.size)
      row.truncate(1)
      for _ in 0..cell_count {
        row.push(if rng.chance(0.6) { "\"" } else { "w" })
      }
    }

    if not rows.any(row => row.has("\"")) { continue }
    expect_refused_or_whole(edit rng, rows, rows[1..].map(row => row[0]))
  }
}

test "stray quotes that join every row to the next, the header too, lose no language" (seed: u32) {
  var rng = random.new(seed)
  for _ in 0..20 {
    var rows = plain_rows(2 * rng.between(3, 4), rng.between(2, 6))
    names = rows[1..].map(row => row[0])
    (opens, closes) = (rng.between(1, rows[0].size - 1), rng.below(rows[0].size))
    for at, edit row in rows {
      if at % 2 == 0 { row[opens] = "\"{row[opens]}" } else { row[closes].add("\"") }
    }

    expect_refused_or_whole(edit rng, rows, names)
  }
}
