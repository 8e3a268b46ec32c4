#!/usr/bin/env python3
"""Runs the built program on large tables, with real threads and real vector instructions."""
import os
import re

import program
import simulated


def check(newick, score, rows):
    """Checks the languages, and the score by the textbook's rule. Returns each family's label."""
    stack, labels, changes = [], {}, 0
    for label, number in re.findall(r"\)(\w*)|L(\d+)", newick):
        if number:
            sets = [None if cell == "?" else set(cell.split("/")) for cell in rows[int(number)]]
            stack.append(([int(number)], sets))
            continue
        (left, left_sets), (right, right_sets) = stack.pop(), stack.pop()
        sets = []
        for a, b in zip(left_sets, right_sets):
            if a is None or b is None:
                sets.append(a or b)
            else:
                sets.append(a & b or a | b)
                changes += not a & b
        stack.append((left + right, sets))
        if label:
            labels[frozenset(left + right)] = label

    [(languages, _)] = stack
    assert sorted(languages) == list(range(len(rows)))
    assert changes == score, (changes, score)
    with open("tree.nwk", "w") as file:
        file.write(newick)
    assert program.score() == score
    return labels


def the_true_families_are_found():
    rows, families = simulated.tidy_word_list(languages=1000, meanings=200, seed=1)
    simulated.save("words.csv", rows)
    labels = check(*program.search("--starts", "4", "--resamples", "20"), rows)

    # The printed tree is rooted at L0, so a true family that has L0 is seen from its other side.
    everyone = frozenset(range(len(rows)))
    found = {everyone - family if 0 in family else family for family in families} & set(labels)
    assert len(found) >= 0.95 * len(families), len(found)
    confident = {family for family, percent in labels.items() if int(percent) >= 90}
    assert len(confident) >= 500 and len(confident - found) <= 5, len(confident - found)


def threads_make_no_difference():
    # With few meanings and much borrowing, many moves tie.
    rows, _ = simulated.tidy_word_list(languages=200, meanings=30, seed=2, noise=0.1)
    simulated.save("words.csv", rows)
    simulated.save_groups("groups.csv", {"Fixed": range(20, 50)})

    # The last has more starts and resamples than there are parts to share them out in.
    for work in [
        "--starts 1 --resamples 0",
        "--starts 5 --resamples 12",
        "--starts 300 --resamples 300 --groups groups.csv",
    ]:
        options = work.split()
        results = {program.search(*options, "--threads", count) for count in ["1", "2", "3", "64"]}
        assert len(results) == 1
        assert program.search(*options, "--seed", "2") not in results
        check(*results.pop(), rows)


def one_thread_uses_one_core():
    rows, _ = simulated.tidy_word_list(languages=400, meanings=200, seed=4)
    simulated.save("words.csv", rows)
    before = os.times()
    program.search("--resamples", "1000", "--threads", "1")
    after = os.times()
    busy, elapsed = after.children_user - before.children_user, after.elapsed - before.elapsed
    assert busy <= elapsed + 0.1, (busy, elapsed)  # The clocks only count in ticks.


def groups_hold_against_the_words():
    rows, _ = simulated.tidy_word_list(languages=200, meanings=700, seed=3)
    simulated.save("words.csv", rows)
    groups = {"Pair": range(2), "Outer": range(120), "Inner": range(40), "Apart": range(150, 170)}
    simulated.save_groups("groups.csv", groups)
    found = program.search("--groups", "groups.csv", "--starts", "2", "--resamples", "4")
    labels = check(*found, rows)
    for name, members in groups.items():
        assert labels[frozenset(members)] == name


def the_deepest_tree_fits_on_the_stack():
    # Identical languages end up in one long chain. This is more than the world has.
    rows = [["a"]] * 10_000
    simulated.save("words.csv", rows)
    check(*program.search("--starts", "4", "--resamples", "0"), rows)


the_true_families_are_found()
threads_make_no_difference()
one_thread_uses_one_core()
groups_hold_against_the_words()
the_deepest_tree_fits_on_the_stack()
