#!/usr/bin/env python3
"""Lists the changes on large trees, and compares whole drawings with a plain model's.

The times are only shown.
"""
import collections
import math
import random
import sys

import program
import simulated

sys.setrecursionlimit(100_000)


class Node:
    def __init__(self, children=(), language=None, label=""):
        self.children, self.language, self.lines = children, language, []
        self.label = label if children else f"L{language}"
        self.earliest = min((child.earliest for child in children), default=language)

    def newick(self):
        inside = ",".join([child.newick() for child in self.children])
        return f"({inside}){self.label}" if inside else self.label

    def walk(self):
        """Lists (parent, node) for every node, with each parent before its children."""
        pairs = [(None, self)]
        for _, node in pairs:
            pairs += [(node, child) for child in node.children]
        return pairs

    def draw(self, start, margin, out):
        out.append(f"{start}{'┐' if self.children else '─'} {self.label}".rstrip())
        out += [margin + ("│ " if self.children else "  ") + line for line in self.lines]
        children = sorted(self.children, key=lambda child: child.earliest)
        for child in children:
            corner, side = ("└─", "  ") if child is children[-1] else ("├─", "│ ")
            child.draw(margin + corner, margin + side, out)
        return out


def random_tree(rng, languages, max_children):
    trees = [Node(language=language) for language in range(languages)]
    while len(trees) > 1:
        count = rng.randint(2, min(max_children, len(trees)))
        children = [trees.pop(rng.randrange(len(trees))) for _ in range(count)]
        trees.append(Node(children, label=rng.choice(["", f"F{len(trees)}"])))
    return trees[0]


def chain(languages):
    tree = Node(language=0)
    for language in range(1, languages):
        tree = Node([tree, Node(language=language)])
    return tree


def add_lines(root, heading, column):
    """Counts the shortest histories, as (length, how many), to see which lines all of them have."""
    cells = [[] if cell == "?" else cell.split("/") for cell in column]
    words = list(dict.fromkeys(word for cell in cells for word in cell))
    pairs, below = root.walk(), {}

    def shortest(node, inherited):
        ways = {word: (below[node][word][0] + (inherited not in (None, word))) for word in words}
        fewest = min(ways.values())
        allowed = [word for word in words if ways[word] == fewest]
        return fewest, sum(below[node][word][1] for word in allowed), allowed

    for _, node in reversed(pairs):
        own = words if node.children else cells[node.language] or words
        below[node] = {word: (math.inf, 0) for word in words}
        for word in own:
            parts = [shortest(child, word) for child in node.children]
            below[node][word] = sum(p[0] for p in parts), math.prod(p[1] for p in parts)

    # above[node][word] counts the ways to fill in the rest of a shortest history around the node.
    _, total, allowed = shortest(root, None)
    chosen, above = {root: allowed[0]}, {root: dict.fromkeys(allowed, 1)}
    is_certain = below[root][allowed[0]][1] == total
    root.lines.append(f"{heading}: {allowed[0]}" + ("" if is_certain else " (uncertain)"))
    changes = []
    for parent, node in pairs[1:]:
        old, above[node], having = chosen[parent], collections.Counter(), {}
        for inherited, ways in above[parent].items():
            _, count, allowed = shortest(node, inherited)
            around = ways * below[parent][inherited][1] // count
            for word in allowed:
                above[node][word] += around
                having[inherited, word] = around * below[node][word][1]
        allowed = shortest(node, old)[2]
        chosen[node] = new = old if old in allowed else allowed[0]
        if new != old:
            changes.append((node, old, new, having[old, new] < total))

    origins = collections.Counter([chosen[root]] + [new for _, _, new, _ in changes])
    for node, old, new, is_uncertain in changes:
        marks = ", ".join(["uncertain"] * is_uncertain + ["repeated"] * (origins[new] > 1))
        node.lines.append(f"{heading}: {old} > {new}" + (f" ({marks})" if marks else ""))
    return changes


def save(rows, tree):
    simulated.save("words.csv", rows)
    with open("tree.nwk", "w") as file:
        print(tree.newick() + ";", file=file)


def matches_the_model(rows, tree, columns):
    save(rows, tree)
    changes = [c for i in columns for c in add_lines(tree, f"m{i}", [row[i] for row in rows])]
    summary = (
        f"{len(changes):,} changes for {len(rows):,} languages and {len(columns)} meanings, "
        f"with {sum(change[3] for change in changes):,} uncertain"
    )
    options = [word for i in reversed(columns) for word in ["--meaning", f"m{i}"]]
    drawing, _ = program.run("changes", "words.csv", "tree.nwk", *options)
    assert drawing.splitlines() == tree.draw("", "", [summary, ""])


def adds_up_to_the_score(name, rows, tree):
    save(rows, tree)
    drawing = program.timed(name, "changes", "words.csv", "tree.nwk")
    assert drawing.count(" > ") == program.stated_score(drawing) == program.score()


rng = random.Random(1)
rows, _ = simulated.untidy_word_list(languages=1000, meanings=200, seed=2)
by_word_count = sorted(range(200), key=lambda i: len({row[i] for row in rows}))
all_different = [[str(language)] * 200 for language in range(1000)]
for max_children in [2, 5]:
    # The model is slow on a meaning with many words.
    tree = random_tree(rng, 1000, max_children)
    matches_the_model(rows, tree, sorted(by_word_count[5:45:10]))
    adds_up_to_the_score(f"a word list, up to {max_children} children", rows, tree)
    adds_up_to_the_score(f"no related words, up to {max_children} children", all_different, tree)

# These meanings have more words than a machine word has bits.
many_words = [[f"{rng.randrange(90)}/{rng.randrange(90)}" for _ in range(2)] for _ in range(80)]
matches_the_model(many_words, random_tree(rng, 80, 3), range(2))

# A search can print a tree as deep as this.
in_ten_runs = [[str(language // 1000)] for language in range(10_000)]
adds_up_to_the_score("a chain of 10,000 languages", in_ten_runs, chain(10_000))
