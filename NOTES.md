# Notes

## Open questions
- Is it right to refuse a properly quoted row whose lines could each be a whole row, such as the header
  `language,"big,⏎large","fat, grease"`? Stray quotes can make just the same text, so rule 1 comes first.
- Should cells of several lines be refused altogether? That's the only way to close the last gap in rule 1:
  stray quotes that are joined to words, in rows of uneven length. `A,"x⏎B,y",z` may be two rows, the first
  of them short, but under a header of three cells it's read as one proper row.

## Rules that must always hold
1. In a table that's accepted, every row that names a language is in the tree exactly once, and no
   header is, however many ditto marks or stray quotes it has. A second header that begins with another
   word, such as `Sprache`, counts as a language.
2. The stated score is the exact minimum for the tree that's printed: some history of the words has
   that many changes, and none has fewer.
3. A word that I don't know never forces a change. `N/A`, and a mark with no letter or digit, never count
   as words.
4. Each group that I fixed is one whole branch of the tree, with no outsider in it. No group or outgroup
   that I give is ignored.
5. One seed gives one result, at any thread count.
6. Each round takes the best move, and a search stops only when no cutting and reattaching of one
   branch that keeps my groups would save a change.
7. A branch gets no support from a resample in which the subtrees around it could just as well be
   paired another way.
8. Just those languages that are known, or share a word, for fewer than a tenth of the meanings get a
   warning, once each.
9. Following the listed changes down from the root gives each language one of its own words wherever
   they're known, and their number is exactly the tree's score for those meanings.
10. A line of `changes` lacks the mark `uncertain` just when every shortest history has it.
11. No branch is printed with support below `--min-support`, and no other branch is left out.

## Other rules
- A table needs at least two languages and one meaning, and every row has as many cells as the header.
- The header is the first row with any cells, so a title or a row of empty cells above it is refused.
- A column with no heading is ignored if it's empty, and otherwise refused.
- A row of several lines is refused, as made by stray quotes, if each of its lines that isn't empty has a
  whole row's separators. So is a cell of several lines that has that many, or that has any and no word
  beside either of its quotes. So is a header of several lines, if every line of the table has equally
  many separators.
- A mistake in a row of several lines is reported at its first line.
- Names and labels are trimmed and compared in Unicode's composed form (NFC). Case matters. Trimming
  also drops unseen characters, except a joiner or a variation selector that ends non-ASCII text.
- A cell such as `a/?` is unknown as a whole. `NA`, `0` and `a/n` are ordinary labels, as are the three of
  `n/a/b`. Any numeral, such as `〇` or `²`, counts as a digit, and a letter that can't be seen doesn't count.
- Of a language's two words for one meaning, either may be the inherited one, and the other costs nothing.
- A language with no known words still appears, and counts in the support like any other.
- Warnings of both kinds are in the table's order, and follow the summary with `--newick`. `a/b` is one
  known meaning, and at most one shared meaning. `a/?` shares nothing, and nor does `a/a` by itself.
  A refused run and `score` give none. If one can't be written, the tree is still printed.
- Of several equally short trees, the earliest start's is printed. `--resamples` never changes the
  tree, and `--outgroup` only changes its root.
- A second `--groups` or `--outgroup` is reported after any other mistake in the options, and before one
  in a file.
- An outgroup that's only part of a fixed group is refused, unless that group is the whole table.
- A group can't have the name of a language or of another group.
- A table's separator is guessed, and may also be a bar. If its first 20 rows then differ in length,
  a tab, a semicolon and a comma are tried. A file of groups takes one that makes its first row a group.
- A branch that every allowed tree has shows no support, and the root is always on such a branch.
- `--min-support` doesn't affect which tree is found, or its root. The branches that stay keep their
  support and their names. A mistake in it is reported before one in a file.
- A group of one language shows no name, and of groups with the same members only the first does.
- Children are printed in the order of their earliest rows in the table.
- `score` takes one tree that has each language exactly once, and ignores its branch lengths and
  labels. A family with more than two children is scored as one ancestor of them all.
- In a tree's names, underscores are read as spaces, unless the table has the name as it's written.
- `changes` reads its files as `score` does, but keeps the labels. It gives no warnings, and refuses a
  mistake in a file before one in `--meaning`.
- In `changes`, a family with one child gives way to that child, and its own label is dropped even if
  the child has none. That goes for the root too.
- Headings are trimmed, composed and compared as names are. The header's first cell isn't a heading.
- Each column has its own history and marks, even if another has the same heading. A meaning that
  nobody knows has no lines, but counts among the summary's meanings.
- The control characters that `changes` prints as spaces, with `--newick` too, are those that a name
  can't have, which include direction marks. Two words that then look alike are still two words.
