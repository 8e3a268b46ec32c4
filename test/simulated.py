"""Makes up language families for the scripts in this folder."""
import math
import random


def tidy_word_list(languages, meanings, seed, rate=0.03, noise=0.02):
    """Returns a table's rows of labels, and the true tree's families as sets of row numbers.

    A word is replaced on about `rate` of the branches, though some meanings are far less stable
    than others. A share `noise` of the cells is borrowed, and as many are unknown or have two words.
    """
    rng = random.Random(seed)
    instability = [rng.gammavariate(2, 0.5) for _ in range(meanings)]
    newest = [0] * meanings
    rows, families = [None] * languages, []
    pending = [(rng.sample(range(languages), languages), [0] * meanings)]
    while pending:
        members, words = pending.pop()
        length = rate * rng.uniform(0.3, 1.7)
        for meaning in range(meanings):
            if rng.random() < length * instability[meaning]:
                newest[meaning] += 1
                words[meaning] = newest[meaning]
        if len(members) == 1:
            rows[members[0]] = words
        else:
            families.append(frozenset(members))
            cut = rng.randrange(1, len(members))
            pending += [(members[:cut], words[:]), (members[cut:], words[:])]

    def cell(meaning, word):
        if rng.random() >= 3 * noise:
            return str(word)
        borrowed = rng.choice(rows)[meaning]
        return rng.choice(["?", f"{borrowed}", f"{word}/{borrowed}"])

    return [[cell(meaning, word) for meaning, word in enumerate(row)] for row in rows], families


def untidy_word_list(languages, meanings, seed, rate=0.04):
    """Like `tidy_word_list`, but as untidy as a real word list.

    Many branches have hardly any replacements, and the least stable meanings have over a hundred
    classes. One cell in eight is unknown, mostly in a few languages. Words are borrowed from near
    relatives.
    """
    rng = random.Random(seed)
    instability = [min(rng.lognormvariate(-0.3, 1.0), 6) for _ in range(meanings)]
    newest = [0] * meanings
    row_of = rng.sample(range(languages), languages)
    inherited, families = [None] * languages, []

    def new_word(meaning):
        newest[meaning] += 1
        return newest[meaning]

    pending = [(0, languages, [0] * meanings)]
    while pending:
        start, end, words = pending.pop()
        length = rate * rng.gammavariate(0.6, 1 / 0.6)
        for meaning in range(meanings):
            if rng.random() < 1 - math.exp(-length * instability[meaning]):
                words[meaning] = new_word(meaning)
        if end - start == 1:
            inherited[start] = words
        else:
            families.append(frozenset(row_of[start:end]))
            cut = rng.randrange(start + 1, end)
            pending += [(start, cut, words[:]), (cut, end, words[:])]

    def borrowed(place, meaning):
        lender = place + rng.choice([-1, 1]) * rng.randint(1, 12)
        return inherited[min(max(lender, 0), languages - 1)][meaning]

    def cell(place, meaning, unknown_share):
        if rng.random() < unknown_share:
            return "?"
        word = borrowed(place, meaning) if rng.random() < 0.03 else inherited[place][meaning]
        if rng.random() >= 0.04:
            return str(word)
        other = borrowed(place, meaning)
        return f"{word}/{new_word(meaning) if other == word else other}"

    rows = [None] * languages
    for place in range(languages):
        share = rng.uniform(0.5, 0.8) if rng.random() < 0.09 else rng.expovariate(1 / 0.07)
        rows[row_of[place]] = [cell(place, meaning, share) for meaning in range(meanings)]
    return rows, families


def save(path, rows):
    with open(path, "w") as file:
        print("language", *(f"m{i}" for i in range(len(rows[0]))), sep=",", file=file)
        for number, row in enumerate(rows):
            print(f"L{number}", ",".join(row), sep=",", file=file)


def numbered(families):
    """Names the families G0, G1 and so on."""
    return {f"G{number}": members for number, members in enumerate(families)}


def save_groups(path, members_by_name):
    with open(path, "w") as file:
        for name, members in members_by_name.items():
            print(name, *(f"L{member}" for member in sorted(members)), sep=",", file=file)
