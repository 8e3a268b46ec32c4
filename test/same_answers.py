#!/usr/bin/env python3
"""Checks that a seed still gives the answer it always has, on the largest searches that we time.

Each digest is of what the program printed before it was first tuned. The times are only shown.
"""
import hashlib
import random

import program
import simulated


def check(digest, *arguments):
    printed = program.timed(" ".join(arguments), "search", *arguments)
    assert hashlib.sha256(printed.encode()).hexdigest()[:16] == digest, printed[:100]


rows, families = simulated.untidy_word_list(languages=400, meanings=210, seed=1)
simulated.save("400.csv", rows)
dozen = random.Random(1).sample([family for family in families if 8 <= len(family) <= 150], 12)
assert any(inner < outer for inner in dozen for outer in dozen)
simulated.save_groups("groups.csv", simulated.numbered(dozen))
rows, _ = simulated.untidy_word_list(languages=1000, meanings=200, seed=2)
simulated.save("1000.csv", rows)

check("d4f6d24a8a6e4d98", "400.csv", "--resamples", "1000")
check("ff63b3b43c7ba11b", "400.csv", "--resamples", "1000", "--groups", "groups.csv")
check("c792088d5ad01f5e", "1000.csv")
