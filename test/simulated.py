"""Makes up language families for the scripts in this folder."""
import random


def family(languages, meanings, seed, rate=0.03, noise=0.02):
    """Returns a table's rows of labels, and the true tree's families as sets of row numbers.

    A word is replaced on about `rate` of the branches, though some meanings are far less stable
    than others. A share `noise` of the cells is borrowed, and as many are unknown or have two words.
    """
    rng = random.Random(seed)
    instability = [rng.gammavariate(2, 0.5) for _ in range(meanings)]
    newest = [0] * meanings
    rows, families = [None] * languages, []
    pending = [(rng.sample(range(languages), languages), [0] * meanings)]
    while pending:
        members, words = pending.pop()
        length = rate * rng.uniform(0.3, 1.7)
        for meaning in range(meanings):
            if rng.random() < length * instability[meaning]:
                newest[meaning] += 1
                words[meaning] = newest[meaning]
        if len(members) == 1:
            rows[members[0]] = words
        else:
            families.append(frozenset(members))
            cut = rng.randrange(1, len(members))
            pending += [(members[:cut], words[:]), (members[cut:], words[:])]

    def cell(meaning, word):
        if rng.random() >= 3 * noise:
            return str(word)
        borrowed = rng.choice(rows)[meaning]
        return rng.choice(["?", f"{borrowed}", f"{word}/{borrowed}"])

    return [[cell(meaning, word) for meaning, word in enumerate(row)] for row in rows], families


def save(path, rows):
    with open(path, "w") as file:
        print("language", *(f"m{i}" for i in range(len(rows[0]))), sep=",", file=file)
        for number, row in enumerate(rows):
            print(f"L{number}", ",".join(row), sep=",", file=file)
