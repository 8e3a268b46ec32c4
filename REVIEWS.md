# Reviews

## 2027-01-08, at c7c9e9e

**No bug found.** Nothing that I tried broke SPEC.md, README.md or NOTES.md. Some gaps that they name can
still mislead a user, and those are listed for the owner.

### What I tried
- About 10,000 random tables of 2 to 129 languages, against a separate model. They had unknown and double
  words, all four separators, outgroups, and groups that nest, repeat or hold every language. I checked the
  score, groups, root, labels, number of warnings, thread counts and `--min-support` at its edges, and
  replayed `changes` from the root. Up to 11 languages, I also tried every cut and reattachment.
- Odd text: ditto marks, stray quotes, CR endings, pasted sheets with byte-order marks, names with Newick's
  punctuation, comments and lengths in trees, repeated headings and odd values of `--min-support`.
- A file cut short, a link, piping `search` into `score`, and a full disk.
- Size: searches of up to 10,000 languages or 70,000 meanings, sparse and 0/1 tables, dialect chains and
  grids, and a ladder and a star of 10,000 languages in `score` and `changes`.

### For the owner to decide, worst first
1. **An isolate is printed inside a well-supported family, with no warning.** Under the header
   `language,dog,eye,two`, give Greek, Irish and Welsh `a,a,a`, Slavic1 to Slavic20 `b,b,b`, and Basque
   `c,c,c`. Then `search --newick --min-support 70` prints
   `(Greek,(Irish,Welsh,(Slavic1,…,Slavic20,Basque)94));`. Nine of the seeds 1 to 10 make Basque Slavic, at
   86 to 94%. It shares no word with anyone, and the score is still 6 with it outside. With `?,?,?` for
   Basque, the tree is the same but there's a warning. An isolate as `--outgroup` also puts the root in a
   chance place. Rule 8 forbids a warning here, and README.md gave this risk only for little-known
   languages. Should a language that shares hardly any words get a warning too?
2. **`changes` on a tree from `--min-support` shows inherited words as repeats, and not as uncertain.** Save
   `search examples/europe.csv --newick --min-support 70`, and pass it to `changes`. French, Italian, Spanish
   and Romanian each get `hand: hand > manus (repeated)`, which hints at a loan. In all, 87 lines have just
   that mark, against 1 on the full tree, and there are 202 changes against 130. That's exact for one
   ancestor with many children, but here the branches were only left out as undecided. README.md warns that
   the score can rise, and says nothing of `changes`. Should it say to run `changes` on the full tree? This
   bears on the open question in NOTES.md too.
3. **Other marks for an unknown word count as related words.** `N/A`, `??` and an en dash are labels, as
   README.md implies, and `N/A` is the two words `N` and `A`. Under `language,a,b,c`, the rows `A,1,1,1`,
   `B,1,N/A,N/A`, `C,2,N/A,N/A`, `D,2,2,2` and `E,1,1,1` give 5 changes, and B, C and D as a family at 80%.
   With `?`, it's 3 changes and no such family. `NA` is settled as a label. Should these get a warning?
4. **A second header that begins with another word is still a language.** With its header repeated as
   `Sprache,…`, examples/europe.csv gives `(English,Sprache)84`, and 138 changes in place of 130. Should a
   row that repeats all the headings be refused?

One made-up table is very slow: 200 meanings, where row i has the label (i + j mod 2) div 2 in column j.
A search took 0.8 s for 250 languages and 17 s for 500, and I stopped it at 4 minutes for 1,000. I don't
count it, since more lifelike dialect chains of 1,000 took 0.5 s, and a dialect grid of 1,024 took 25 s.
