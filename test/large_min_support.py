#!/usr/bin/env python3
"""Compares --min-support on large tables with removing the weak branches from the printed tree."""
import collections
import re

import program
import simulated


def without_weak_branches(newick, min_support):
    families = [[]]  # Each open family's children, as (earliest row, text).
    for opening, label, row in re.findall(r"(\()|\)(\w*)|L(\d+)", newick):
        if opening:
            families.append([])
        elif row:
            families[-1].append((int(row), f"L{row}"))
        elif label.isdigit() and int(label) < min_support:
            children = families.pop()
            families[-1] += children
        else:
            children = sorted(families.pop())
            texts = ",".join(text for _, text in children)
            families[-1].append((children[0][0], f"({texts}){label}"))
    [[(_, text)]] = families
    return text + ";\n"


def score(newick, rows):
    """Hartigan's rule: a family takes a word that suits the most children, and the others change."""
    families, changes = [[]], 0
    for opening, row in re.findall(r"(\()|\)\w*|L(\d+)", newick):
        if opening:
            families.append([])
        elif row:
            families[-1].append([set(cell.split("/")) - {"?"} for cell in rows[int(row)]])
        else:
            best_words = []
            for sets in zip(*families.pop()):
                votes = collections.Counter(word for words in sets for word in words)
                most = max(votes.values(), default=0)
                changes += sum(1 for words in sets if words) - most
                best_words.append({word for word, count in votes.items() if count == most})
            families[-1].append(best_words)
    return changes


def check(rows, minimums, *options):
    """Returns the scores, first of the whole tree and then for each minimum."""
    simulated.save("words.csv", rows)
    whole, whole_score = program.search(*options)
    scores = [whole_score]
    for min_support in minimums:
        printed, stated = program.search(*options, "--min-support", str(min_support))
        assert printed == without_weak_branches(whole, min_support), min_support
        assert stated == score(printed, rows), min_support
        scores.append(stated)
    return scores


def a_word_list_with_groups():
    rows, families = simulated.untidy_word_list(languages=1000, meanings=200, seed=2)
    simulated.save_groups("groups.csv", simulated.numbered(families[5::100]))
    scores = check(rows, [1, 70, 100], "--groups", "groups.csv", "--resamples", "30")
    assert scores == sorted(scores) and scores[0] < scores[-1], scores


def the_deepest_tree_fits_on_the_stack():
    # Identical languages end up in one long chain, in which no branch has any support.
    check([["a"]] * 10_000, [1], "--starts", "1", "--resamples", "1")


a_word_list_with_groups()
the_deepest_tree_fits_on_the_stack()
