# Notes

## Rules that must always hold
1. In a table that's accepted, every row that names a language is in the tree exactly once, and no
   header is, however many ditto marks or stray quotes it has. This has two limits. A second header
   that begins with another word, such as `Sprache`, counts as a language. And quotes that are joined to
   words, in rows of uneven length, can hide a language: under three columns, `A,"x⏎B,y",z` is one row.
2. The stated score is the exact minimum for the tree that's printed: some history of the words has
   that many changes, and none has fewer.
3. A word that I don't know never forces a change. `N/A`, and a mark with no letter or digit, never count
   as words.
4. Each group that I fixed is one whole branch of the tree, with no outsider in it. No group or outgroup
   that I give is ignored.
5. One seed gives one result, at any thread count.
6. Each round takes the best move, and a search stops only when no cutting and reattaching of one
   branch that keeps my groups would save a change.
7. A branch gets no support from a resample in which the subtrees around it could just as well be
   paired another way.
8. Just those languages that are known, or share a word, for fewer than a tenth of the meanings get a
   warning, once each.
9. Following the listed changes down from the root gives each language one of its own words wherever
   they're known, and their number is exactly the tree's score for those meanings.
10. A line of `changes` lacks the mark `uncertain` just when every shortest history has it.
11. No branch is printed with support below `--min-support`, and no other branch is left out.

## Other rules

### Tables
- A table needs at least two languages and one meaning, and every row has as many cells as the header.
- The header is the first row with any cells, so a title or a row of empty cells above it is refused.
  Its first cell isn't a heading.
- A column with no heading is ignored if it's empty, and otherwise refused.
- The separator is guessed. If the first 20 rows then differ in length, a tab, a semicolon and a comma
  are tried. A file of groups takes one that makes its first row a group.
- A row of several lines is refused, even if its quotes are proper, if each of its lines that isn't empty
  has a whole row's separators. So is a cell of several lines that has that many, or that has any and no
  word beside either of its quotes. So is a header of several lines, if every line of the table has
  equally many separators.
- Names, headings and labels are trimmed and compared in Unicode's composed form (NFC). Case matters.
  Trimming also drops unseen characters, except a joiner or a variation selector that ends non-ASCII text.
- Of a language's two words for one meaning, either may be the inherited one, and the other costs
  nothing. But a cell such as `a/?` is unknown as a whole.
- Only a whole cell counts as `N/A`, so `a/n` and `n/a/b` are words. Any numeral, such as `〇` or `²`,
  counts as a digit, and a letter that can't be seen doesn't count.

### Trees
- `score` and `changes` take one tree that has each language exactly once, and ignore its branch lengths.
  `score` ignores its labels too. An underscore is read as a space, unless the table has the name as
  it's written.
- A family with more than two children is one ancestor of them all. A family with one child, even the
  root, gives way to that child, and its own label is dropped even if the child has none.
- Children are printed in the order of their earliest rows in the table.

### Searches
- Of several equally short trees, the earliest start's is printed. `--resamples` and `--min-support`
  affect neither which tree is found nor its root, and `--outgroup` only changes the root. The branches
  that `--min-support` leaves in keep their support and their names.
- A branch that every allowed tree has shows no support, and the root is always on such a branch. A
  language with no known words counts in the support like any other.
- A group can't have the name of a language or of another group. A group of one language shows no name,
  and of groups with the same members only the first does.
- An outgroup that's only part of a fixed group is refused, unless that group is the whole table.
- Only a search that succeeds gives warnings. They're in the table's order, and follow the summary with
  `--newick`. If one can't be written, the tree is still printed.
- For a warning, `a/b` is one known meaning, and at most one shared meaning. `a/a` shares nothing by itself.

### Changes
- Each column has its own history and marks, even if another has the same heading. A meaning that
  nobody knows has no lines, but counts among the summary's meanings.
- The control characters that a name can't have, which include direction marks, are printed as spaces,
  with `--newick` too. Two words that then look alike are still two words.

### Mistakes
- Mistakes are looked for in this order: in the options, such as `--min-support`, then a second
  `--groups` or `--outgroup`, then in the files, and then in `--meaning`.
- A mistake in a row of several lines is reported at its first line.
