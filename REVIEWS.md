# Reviews

## 2027-01-08, second review, at 2d7147c

**One bug found.** The review below this one still stands, and I looked where it hadn't.

### Bug: four ditto marks can drop a language from the tree, with no warning
Save this as words.csv, and run `search words.csv --newick`. Each `"` is a typed ditto mark.

    language,dog,eye,two
    German,hund,auge,zwei
    Dutch,hund,",zwei
    Danish,",","
    Welsh,ci,llygad,dau
    Breton,ci,llygad,dau

- **The right answer** is to refuse the table with exit 2, or else to print all five languages. By rule 1 of
  NOTES.md, every row of an accepted table that names a language is in the tree, and SPEC.md says that every
  language appears once. With `Danish,hund,",zwei` instead, it's refused: "a quote runs on into a later row".
- **The program** exits with 0 and no warning. It prints `(German,(Dutch,(Welsh,Breton)67));` and "5 changes
  for 4 languages and 3 meanings". Danish is gone, and Dutch has words that nobody wrote. With the words
  written out, the table needs 3 changes.
- `changes` accepts the table too. For the tree `(German,Dutch,(Welsh,Breton));` it lists
  `eye: auge > ,zwei Danish, (uncertain)` under Dutch. Given a tree with all five, `score` says that "Danish
  isn't in the table". `search` loses Danish with tabs and with semicolons as well.
- It happens in wide tables too, where it's harder to notice. In examples/europe.csv, put `"` for Russian's
  bird, hand and water, and for Polish's hand. The search succeeds with 17 languages, and Polish is missing.
- I put ditto marks at random in two neighboring rows of that table, cut to 4 to 24 columns, wherever a word
  repeats the one above. Two or three marks were always refused. With four, six or eight, 2 to 19% of the
  tables lost a language, by their width and number of marks, and the rest were refused.

### What else I tried, and found right
- Moves on larger trees: about 800 tables of 12 to 270 languages, most with fixed groups, which often
  contradicted the words. A separate model checked the score, and that no move that keeps the groups saves a
  change. Each search was repeated on another number of threads.
- The value of the support: 150 tables of 4 to 6 languages at 20,000 resamples, against the exact
  probabilities from every tree and every resample. All 247 branches were within sampling error of the range
  that ties allow.
- Known answers: ladders and random trees of up to 1,000 languages, whose words fit them perfectly, also
  with 30% unknown. The search always reached the true tree's score.
- Up to 7,000 languages with thousands of nested groups (18 s at most), and memory by `--threads`.
- Options at their limits or given twice, closed output, separators inside names and headings, groups of
  one language or all but one, and Newick as other programs write it.

### For the owner to decide, worst first
1. **A second `--groups` silently replaces the first.** With `Islands,English,Irish` in a.csv and
   `Nordic,Swedish,Icelandic` in b.csv, `search examples/europe.csv --groups a.csv --groups b.csv` keeps
   Nordic and splits Islands. a.csv needn't even exist. `--outgroup Irish --outgroup Welsh` likewise roots at
   Welsh alone. Many commands let the last value win, but `--meaning` adds up, so a user may expect these to.
   Should a repeat be refused?
2. **Two words with a comma between them count as one new word.** Save examples/europe.csv with tabs, and
   write `madra, kwon` for `madra/kwon`, and so on. It gives 136 changes in place of 130, and another tree,
   with no warning. README.md only offers the slash. Should such a cell get a warning?
3. **Ditto marks saved by a spreadsheet count as related words.** It writes one as `""""`, which is valid,
   and is read as the label `"`. Under `language,a,b,c`, take `A,1,1,1`, `C,2,2,2` and `E,2,2,2`, with a row
   B of dittos under A, and a row D under C. That gives 6 changes and no branch above 53%. Written out, it's 3
   changes, with C, D and E at 100%. This is like gap 3 below. Should a cell that's just `"` be refused?

## 2027-01-08, at c7c9e9e

**No bug found.** Nothing that I tried broke SPEC.md, README.md or NOTES.md. Some gaps that they name can
still mislead a user, and those are listed for the owner.

### What I tried
- About 10,000 random tables of 2 to 129 languages, against a separate model. They had unknown and double
  words, all four separators, outgroups, and groups that nest, repeat or hold every language. I checked the
  score, groups, root, labels, number of warnings, thread counts and `--min-support` at its edges, and
  replayed `changes` from the root. Up to 11 languages, I also tried every cut and reattachment.
- Odd text: ditto marks, stray quotes, CR endings, pasted sheets with byte-order marks, names with Newick's
  punctuation, comments and lengths in trees, repeated headings and odd values of `--min-support`.
- A file cut short, a link, piping `search` into `score`, and a full disk.
- Size: searches of up to 10,000 languages or 70,000 meanings, sparse and 0/1 tables, dialect chains and
  grids, and a ladder and a star of 10,000 languages in `score` and `changes`.

### For the owner to decide, worst first
1. **An isolate is printed inside a well-supported family, with no warning.** Under the header
   `language,dog,eye,two`, give Greek, Irish and Welsh `a,a,a`, Slavic1 to Slavic20 `b,b,b`, and Basque
   `c,c,c`. Then `search --newick --min-support 70` prints
   `(Greek,(Irish,Welsh,(Slavic1,…,Slavic20,Basque)94));`. Nine of the seeds 1 to 10 make Basque Slavic, at
   86 to 94%. It shares no word with anyone, and the score is still 6 with it outside. With `?,?,?` for
   Basque, the tree is the same but there's a warning. An isolate as `--outgroup` also puts the root in a
   chance place. Rule 8 forbids a warning here, and README.md gave this risk only for little-known
   languages. Should a language that shares hardly any words get a warning too?
2. **`changes` on a tree from `--min-support` shows inherited words as repeats, and not as uncertain.** Save
   `search examples/europe.csv --newick --min-support 70`, and pass it to `changes`. French, Italian, Spanish
   and Romanian each get `hand: hand > manus (repeated)`, which hints at a loan. In all, 87 lines have just
   that mark, against 1 on the full tree, and there are 202 changes against 130. That's exact for one
   ancestor with many children, but here the branches were only left out as undecided. README.md warns that
   the score can rise, and says nothing of `changes`. Should it say to run `changes` on the full tree? This
   bears on the open question in NOTES.md too.
3. **Other marks for an unknown word count as related words.** `N/A`, `??` and an en dash are labels, as
   README.md implies, and `N/A` is the two words `N` and `A`. Under `language,a,b,c`, the rows `A,1,1,1`,
   `B,1,N/A,N/A`, `C,2,N/A,N/A`, `D,2,2,2` and `E,1,1,1` give 5 changes, and B, C and D as a family at 80%.
   With `?`, it's 3 changes and no such family. `NA` is settled as a label. Should these get a warning?
4. **A second header that begins with another word is still a language.** With its header repeated as
   `Sprache,…`, examples/europe.csv gives `(English,Sprache)84`, and 138 changes in place of 130. Should a
   row that repeats all the headings be refused?

One made-up table is very slow: 200 meanings, where row i has the label (i + j mod 2) div 2 in column j.
A search took 0.8 s for 250 languages and 17 s for 500, and I stopped it at 4 minutes for 1,000. I don't
count it, since more lifelike dialect chains of 1,000 took 0.5 s, and a dialect grid of 1,024 took 25 s.
