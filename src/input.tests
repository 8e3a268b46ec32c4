import random { Rng }
import ./groups
import ./wordlist

const separators: [csv.Separator; 3] = [',', ';', '\t']

fn as_saved(rows: [List<Text>], separator: csv.Separator) -> Text {
  var writer = csv.Writer.for_programs(separator)
  for row in rows { writer.write_row(row) }
  writer.take_text()
}

fn punctuated(edit rng: Rng, name: Str, count: Size) -> Text {
  name + [", x", "; x"][rng.below(2)].repeat(count)
}

test "a table and its groups read back with any separator" (seed: u32) {
  var rng = random.new(seed)
  names = List.filled_by(2, i => punctuated(edit rng, "L{i}", rng.below(3)))
  group = punctuated(edit rng, "G", rng.below(3))

  // With as many commas in each line, a file would be a good table in two ways. So this has more.
  meaning = punctuated(edit rng, "fat", 3)
  for separator in separators {
    words =
      wordlist.parse(as_saved([["language", meaning], [names[0], "a"], [names[1], "b"]], separator))
    expect words.names == names
    fixed = groups.parse(as_saved([[group, names[1]]], separator), words)
    expect fixed.largest_first.map(one => "{one.name} {one.members.list()}") == ["{group} [1]"]
  }
}
