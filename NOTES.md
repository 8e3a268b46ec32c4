# Notes

## Open questions
- SPEC.md gives no file formats. A table is taken to be CSV or TSV with a row for each language,
  and a tree to be Newick.
- What does a language with two words for one meaning count as? Here either word may be the
  inherited one, and the other costs nothing.
- Parsimony can't tell where a tree's root is. Here the linguist names an outgroup, and otherwise
  the table's first language is used.

## Rules that must always hold
1. Every language in my table appears in the tree exactly once.
2. The stated score is the exact minimum for that tree: some history of the words has that many
   changes, and none has fewer.
3. A word that I don't know never forces a change.
4. Each group that I fixed is one whole branch of the tree, with no outsider in it.
5. One seed gives one result, at any thread count.
6. Each round takes the best move, and a search stops only when no cutting and reattaching of one
   branch that keeps my groups would save a change.
7. A branch that my table says nothing about gets no support.
