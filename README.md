# famtree

famtree is a command for historical linguists. You give it a table that shows which languages use
related words for each meaning. It searches for the family tree that explains the table with the fewest
word replacements (Fitch parsimony), and says how well the table supports each branch. It can also score
a tree of your own, and show which words changed on each branch.

## Search a table of your own

Build the program once. Run this and the other commands on this page from the project's folder.

    stet build -o tmp/famtree

Then save your table as CSV, in UTF-8. It needs a header that names the meanings, and a row for each
language, like this one:

    cat examples/small.csv

```
language,dog,fish,hand,moon,water
English,dog,pisk,hand,mens,wodr
German,kwon,pisk,hand,mens,wodr
French,kwon,pisk,manus,luna,aqua
Italian,kwon,pisk,manus,luna,aqua
Irish,madra/kwon,pisk,lam,gealach,wodr
Welsh,kwon,?,lam,lloer,dubro
```

Within a column, give related words the same label, and other words different ones. Write `a/b` if a
language has both words, and `?` if you don't know its word.

Now run a search, with your own file in place of the example:

    tmp/famtree search examples/small.csv

```
8 changes for 6 languages and 5 meanings, with support from 100 resamples

┐
├── English
└─┐
  ├─┐ 0%
  │ ├── German
  │ └─┐ 80%
  │   ├── French
  │   └── Italian
  └─┐ 38%
    ├── Irish
    └── Welsh
```

The first line gives the tree's score, which is the fewest changes that it needs. A percentage is a
branch's support: how often the branch came back when the meanings were drawn again at random. The tree
is rooted at the table's first language, unless you choose another with `--outgroup`.

Read [Limits](#limits) before you rely on a tree. The tables in examples/ are only illustrations, and
not a source for research.

## More about searching

### Keep a group together

If you're sure of some families, list them in a file of groups. Each row has a group's name and then its
members, which are languages or earlier groups.

    cat examples/groups.csv

```
Nordic,Swedish,Icelandic
Germanic,Nordic,English,German,Dutch
```

Each group stays together, and the tree shows its name in place of its support:

    tmp/famtree search examples/europe.csv --groups examples/groups.csv

```
130 changes for 18 languages and 23 meanings, with support from 100 resamples

┐
├── Greek
└─┐
  ├─┐ 13%
  │ ├─┐ 56%
  │ │ ├── Irish
  │ │ └─┐ 55%
  │ │   ├── Welsh
  │ │   └── Breton
  │ └─┐ 71%
  │   ├── Lithuanian
  │   └─┐ 61%
  │     ├── Latvian
  │     └─┐ 88%
  │       ├─┐ 0%
  │       │ ├── Russian
  │       │ └── Czech
  │       └── Polish
  └─┐ 6%
    ├─┐ 55%
    │ ├─┐ 48%
    │ │ ├─┐ 51%
    │ │ │ ├── French
    │ │ │ └── Italian
    │ │ └── Romanian
    │ └── Spanish
    └─┐ Germanic
      ├─┐ 14%
      │ ├── English
      │ └─┐ Nordic
      │   ├── Swedish
      │   └── Icelandic
      └─┐ 74%
        ├── German
        └── Dutch
```

### Leave out weak branches

A search always splits a family in two, even where the table can't decide. `--min-support 70` leaves out
each branch whose support is below 70%, and that family's children become children of its parent. A
branch that shows no support always stays.

    tmp/famtree search examples/small.csv --min-support 70

```
9 changes for 6 languages and 5 meanings, with support from 100 resamples

┐
├── English
└─┐
  ├── German
  ├─┐ 80%
  │ ├── French
  │ └── Italian
  ├── Irish
  └── Welsh
```

The stated number of changes is that of the printed tree, as `score` would count it. It can rise when
branches are left out, since a word that a weak family shared may then have to arise in each of its
children. To compare two searches, go by their scores without the option.

### Warnings

`search` warns on standard error of each language that's known for fewer than a tenth of the meanings.
It also warns of any other language that shares a word for fewer than a tenth, such as an isolate. A
language shares a word for a meaning if one of its words there is also another language's.

    tmp/famtree search examples/doubtful.csv > tmp/doubtful.txt

```
warning: Gaulish is known for only 1 of 11 meanings, so its place may be chance
warning: Basque shares a word for only 0 of 11 meanings, so its place may be chance
```

The table can't settle where such a language belongs, even if it's printed inside a family with high
support. It also lowers the support of other branches, so try the search without its row too.

### Options

| Option of `search` | Meaning | Default |
|-|-|-|
| `--groups PATH` | groups that have to stay together | none |
| `--outgroup NAME` | the language or group that branches off first | the first row, or its largest group |
| `--seed N` | the seed for all random choices | 1 |
| `--starts N` | how many random starting trees to improve | 20 |
| `--resamples N` | how many resampled tables to measure support on | 100 |
| `--min-support N` | leave out each branch whose support is below N percent, from 0 to 100. Above 0, it's refused with `--resamples 0` | 0, which leaves nothing out |
| `--newick` | print Newick, with the score on standard error | a drawing |
| `--threads N` | the most threads to use | one for each core |

A second `--groups` or `--outgroup` is refused, so put all of your groups in one file. To root the tree at
several languages, make them a group. For the other options of `search`, the last value counts.

## Save and score a tree

`--newick` prints the tree in the Newick format, which other programs can read:

    tmp/famtree search examples/europe.csv --newick > tmp/europe.nwk

```
130 changes for 18 languages and 23 meanings, with support from 100 resamples
```

`score` counts the fewest changes for any Newick tree, such as that one or your own:

    tmp/famtree score examples/europe.csv tmp/europe.nwk

```
130
```

## See which words changed

`changes` takes a table and a Newick tree, which may be your own or one that a search saved. It keeps the
tree's root and labels. Under the root come its words, and under every other branch its changes.

    tmp/famtree changes examples/dog_and_moon.csv examples/dog_and_moon.nwk

```
5 changes for 6 languages and 2 meanings, with 2 uncertain

┐
│ dog: kwon
│ moon: mens
├── Greek
├── English
│   dog: kwon > dog
├─┐ Romance
│ │ moon: mens > luna (repeated)
│ ├── French
│ └── Italian
└─┐ 88
  ├── Russian
  │   dog: kwon > sobaka (uncertain)
  │   moon: mens > luna (repeated)
  └── Czech
      dog: kwon > pes (uncertain)
```

- `uncertain` marks a line that some other shortest history doesn't have in that place.
- `repeated` marks a change whose new word is also the root's, or arises in another change too.

A meaning often has several shortest histories, and one is chosen from the root down. A branch keeps
its parent's word if a shortest history still allows that. Otherwise, and at the root, it takes the
first word in the column that one does allow. Which way a change goes depends on the root, so choose
that with `search --outgroup`.

Run `changes` on the full tree. One that was saved with `--min-support` shows inherited words as repeats.
At 70, the European example has 87 lines marked just `(repeated)`, against 1 on the full tree.

| Option of `changes` | Meaning | Default |
|-|-|-|
| `--meaning NAME` | keep only the columns with this heading, and repeat it for more | every column |
| `--newick` | print Newick, with each branch's number of changes as its length, and the summary on standard error | a drawing |

## What the files may have

**A table** is separated by commas, semicolons, tabs or bars (`|`). The header's first cell has to be
empty, or be `language`, `doculect` or `taxon`, in capital or small letters. A later row that begins with
one of those words is refused, so remove the second header when you paste two sheets together.

Only `?`, `-` and an empty cell mean unknown. Any other label needs a letter or a digit, of any script, so
`??`, `–` and a ditto mark are refused, on either side of a slash too. So is a cell that's `N/A` or `#N/A`,
in capital or small letters.

A quoted heading or cell may take several lines, unless those lines look like rows of their own. Then
the table is refused, since stray quotes, such as `"` for "as above", would hide a language.

**A file of groups** has no header. Groups may nest, but may not otherwise overlap. A group's name can't
have only digits, full stops and percent signs, since it would look like support.

Each command exits with 2 for a mistake in the options or the files, and with 3 if it couldn't write its
output, its summary or a warning.

## Limits

Some slips in a table can't be told from what you meant:
- Only a slash separates two words, so `madra, kwon` is one label.
- A mark such as `none` or `NA` is read as a label, and makes the languages that have it seem related.
- A second header that begins with another word, such as `Sprache`, is read as a language.
- Stray quotes that are joined to words, in rows of uneven length, can look just like one proper cell,
  and so hide a language.

The results have limits too:
- A search prints the best tree that it found, and a shorter one may exist.
- Ties between distant places in a tree are settled by chance, so a language with hardly any known words
  can be inside a large family that has high support.
- The warnings' tenth is only a rule of thumb, and a language that's known a little better can mislead in
  the same ways. They won't catch an isolate with many loans, or one in a table of 0s and 1s, where a `0`
  counts as a shared word.
- A repeat in `changes` only hints at a loan, since a word can also arise twice by itself, or the tree can
  be wrong. A loan beside the inherited word may not be listed at all, since a language with `a/b` only
  needs one of them explained.
- In Newick, a name such as `Old_Norse` is written without quotes, so some programs will read its
  underscore as a space.

## What's proved, checked and tested

The proofs are about tables and trees once they've been read. Reading your files and options correctly,
and printing the answer, are only tested.

These are **proved,** for every table and tree:
- **A tree's score is the exact minimum for that tree.** Some history of the words has that many changes,
  and none has fewer. An unknown word may be any word in those histories, and making a word unknown never
  adds a change (src/parsimony.stet).
- **The search's fast scoring gives that same minimum,** for the table or any resample of it, on any tree
  whose families each split in two (src/packing.stet, src/fitch.stet).
- **An accepted table has a cell for each language and meaning,** and an accepted tree has each language
  exactly once.
- **No language is called `language`, `doculect` or `taxon`,** in any capitals.
- **A cut branch is offered the best of the places open to it,** and the saving that's reported is the true
  change in the score (src/placement.stet, src/routes.stet, src/optimum.stet). This assumes that the
  search's working data is up to date. Keeping it so from round to round is only tested.
- **A branch gets no support from a tie with its neighbors.** Four subtrees meet at a branch, and can be
  paired in three ways. A branch of a resample's tree counts just when both other pairings would need more
  changes (src/support.stet, src/ties.stet). Ties with more distant places aren't ruled out. So a language
  that shares no words with the others can be inside a family with high support. The warning that it
  gets is only tested.
- **Percentages round down,** so 100% means that the branch was counted in every resample.
- **`--min-support` leaves out just the branches whose support is below it,** and makes no new ones
  (src/weak_branches.stet). Looking up a branch's support is only tested.
- **`--threads` doesn't change a search's report.** This trusts Stet's parallel loops to give one result on
  any number of threads, which a script tests.
- **The history that `changes` chooses is a shortest one.** It gives each language one of its own words
  wherever they're known, and the summary's number of changes is the tree's score for those meanings
  (src/history.stet, src/changes.stet).
- **A branch of that history counts as certain just when every shortest history has the same words at
  both its ends,** and the root just when they all have its word (src/history.stet). That's certain for
  the tree that you gave, which may itself be wrong.

The search itself isn't proved, so these are **checked on every search.** It stops with an error rather
than print a result that fails one of them. It's proved that passing a check means what's said here.
- The printed tree has each language exactly once, and the stated score is its exact minimum. Each fixed
  group is one whole branch, with all of its members and no other language (src/analysis.stet).
- The tree of every start and every resample has each language exactly once, and a branch that divides
  each fixed group from the rest. Its score is the exact minimum for its own table (src/audit.stet).
- Moving one branch to any place that's open to it wouldn't shorten the tree that was found, before any
  weak branches are left out (src/optimum.stet). A quite different tree may still be shorter.

After each move, the search also checks that the score fell by what the move promised. That check uses a
running total, which is only tested, but has to equal the proved score at the end (src/running_score.stet).

The rest is **only tested:**
- The places open to a cut branch are just those that keep your groups together.
- The stored tree is the same tree whichever branch it's read from. The rules above about moves and ties
  rely on this.
- Each round takes the best move of all, and a resample's search goes on until no move saves a change.
  Tests compare this with making every move and scoring it from scratch.
- Each language is added in its cheapest place, and ties are settled as by the plain search in
  src/plain.tests. The best of the starts is the one that's kept.
- The resamples are drawn with replacement, their branches are matched with those of the best tree, and
  the support is added up.
- The tree is rooted at the outgroup, and each family's children are printed in the table's order.
- Stray quotes that would hide a language are refused, within the limit above, and so are marks such as
  `N/A` and `??`.
- The right languages get a warning.
- `changes` chooses among the shortest histories as this page says. A test compares its choice with a
  list of them all.
- `changes` prints the right lines, marks, count of uncertain changes and branch lengths, and obeys
  `--meaning`. A script compares large drawings with a plain model's.
- The examples on this page print what's shown.

## How it works

Each start adds the languages in a random order (src/addition.stet, src/growth.stet). Then, in each
round, threads try cutting branches and reattaching them elsewhere, and the best improvement is
accepted (src/cuts.stet, src/placement.stet). A cut is only tried again if the last move could have
changed its result. Scoring gives each meaning a 16-bit lane, so it handles four in a machine word and
32 at once in vectors (src/fitch.stet).

Each resample draws the meanings again with replacement, and is searched from one new start. A
branch's support is the share of resamples whose tree has that branch, and would need more changes if
the subtrees around it were paired another way.

These times are for simulated word lists of about 200 meanings, with 20 starts, on four cores with
AVX-512. With only AVX2, they're about half as long again. test/same_answers.py makes the first three.

| Languages | Resamples | Time | Memory |
|-|-|-|-|
| 400 | 1,000 | 0.5 s | 16 MB |
| 400, with a dozen fixed groups | 1,000 | 0.45 s | 16 MB |
| 1,000 | 100 | 0.3 s | 45 MB |
| 5,000 | 100 | 11 s | 670 MB |

Each thread keeps one tree's sets, so `--threads` also limits the memory. Tables with little family
structure are slower: pure noise took 1 s for 100 languages and 100 resamples. The checks on every
search take 5 to 8% of the times above.

`changes` finds the words that suit each ancestor on the way up the tree, and chooses among them on the
way down (src/history.stet). For 1,000 languages and 200 meanings it takes about 0.1 s, and up to 0.7 s
if no two words are related.

To read the code without its proofs, run `stet doc FILE --code`.
