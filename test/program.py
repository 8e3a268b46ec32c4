"""Runs the built program for the scripts in this folder."""
import os
import subprocess
import time


def run(*arguments):
    """Returns the output and the messages, exactly as printed. The program has to succeed."""
    done = subprocess.run([os.environ["PROGRAM"], *arguments], capture_output=True)
    assert done.returncode == 0, done.stderr
    return done.stdout.decode(), done.stderr.decode()


def timed(name, *arguments):
    """Returns the output, and shows how long it took."""
    start = time.monotonic()
    output, _ = run(*arguments)
    print(f"{time.monotonic() - start:.2f} s: {name}")
    return output


def stated_score(summary):
    return int(summary[:summary.index(" ")].replace(",", ""))


def search(*options):
    """Searches words.csv, and returns the tree in Newick and its stated score."""
    newick, messages = run("search", "words.csv", "--newick", *options)
    return newick, stated_score(messages)


def score():
    """Scores tree.nwk on words.csv."""
    output, _ = run("score", "words.csv", "tree.nwk")
    return int(output)
