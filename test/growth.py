#!/usr/bin/env python3
"""Checks that each call's work grows in step with the vocabulary, whatever its shape.

The work is counted by `stet eval --cost`, so the result doesn't depend on the machine.
tests/shapes.tests builds each shape at two sizes, N, from this notation.

Commands are separated by commas, as in "ping <a>,port #". In them:
  #    is a list of N words, w0000-new and so on. Under one of those, a second # has just that
       word's number, so "# #" is N commands and not N * N.
  !    is a # whose -new words are dangerous.
  ?    is a # with a slot beside it.
  +    before a command leaves it out of the old version, which only advice has.

Preferences are a list of these:
  "s #=show <a>"  is N preferences for "show <a>", typed as "s v0", "s v1" and so on.
  "advice"        stands alone. Each list gains a w0000-old beside each w0000-new, and the
                  preferences are what `compare` suggests against a version with only the -old ones.
  "advice *"      is the same, with a star on each preference.

A revision breaks nothing, but leaves `compare` nothing to skip. With advice, each word gets its own
name as an alias. Otherwise there's a spare word beside those that end a command.
"""

import json
import re
import subprocess
import sys
from concurrent.futures import ThreadPoolExecutor
from itertools import combinations
from typing import NamedTuple, Sequence

CALLS = {
    "expand": "expand_initials(vocabulary, command).size",
    "shorten": "vocabulary.shorten(command) is some(_)",
    "compare": "compare(vocabulary, vocabulary).size",
    "compare with a revision": "compare(vocabulary, revised).size",
}


class Limit(NamedTuple):
    sizes: tuple
    most_growth: int


# Four times the words and preferences may take five times the work, which leaves room for sorting.
IN_STEP = Limit((250, 1000), 5)
SQUARE = Limit((50, 200), 5**2)


class Shape(NamedTuple):
    commands: str
    preferences: Sequence[str] = ()
    calls: Sequence[str] = tuple(CALLS)
    limit: Limit = IN_STEP


def shapes():
    # A vocabulary has doubled its lists, and taken the advice of `compare`.
    for commands in [
        "#", "connect #", "# ping", "# #", "connect to #", "connect # ping", "connect # #",
        "!", "! ping", "! #", "# !", "connect ! !",
        "# <a>", "connect <a> #", "connect # <a>", "connect ?", "# <a> #",
        "ping <a>,port #", "ping <a>,port #,+print <b>", "ping <a>,port ?,+print <b>",
        "ping <a> count,port # count", "ping <a> <b>,port # count",
    ]:
        yield Shape(commands, ["advice"])
        yield Shape(commands, ["advice *"])

    # A slot competes with a list that ends its command, and another list comes later.
    for slot, rival in [("<a>", "#"), ("<a>", "!"), ("<a>", "?"), ("<a> <b>", "to #")]:
        for later in ["#", "!", "# to", "to #"]:
            yield Shape(f"inspect {slot} {later},install {rival}")

    # Many values of a slot have a preference, and a list comes later.
    for later in ["#", "!", "to #", "<b> #"]:
        commands = f"set <a> {later},show <a>,send <a>"
        yield Shape(commands, ["s #=show <a>"])
        yield Shape(commands, ["s[h] #|x#=show <a>", "s[e] y#=send <a>"])

    # The same, where the preferences go on past their values. README.md warns of `shorten` here.
    for preference in ["s # *=show <a>", "s # <any>=show <a> <b>"]:
        calls = [call for call in CALLS if call != "shorten"]
        yield Shape("set <a> #,show <a> <b>", [preference], calls)

    # Lists compete with slots in any places. Here the work only grows in step if the vocabulary is
    # compared with itself.
    places = ["# <b> <c>", "<a> # <c>", "<a> <b> #"]
    for chosen in [*combinations(places, 2), places]:
        commands = ",".join(f"{name} {rest}" for name, rest in zip(["set", "show", "send"], chosen))
        yield Shape(commands, calls=["compare"])

    # Many values of each of several slots have a preference, for one command or for its rival.
    for slots, patterns in [
        ("<a> <b>", ["# <any>", "<any> #"]),
        ("<a> to <b> now", ["# t <any> n", "<any> t[o] # n"]),
        ("<a> <b> <c>", ["# <any> <any>", "<any> # <any>", "<any> <any> #"]),
    ]:
        for names in [["copy"] * 3, ["compare"] * 3, ["copy", "compare", "copy"]]:
            preferences = [f"c {typed}={name} {slots}" for name, typed in zip(names, patterns)]
            yield Shape(f"copy {slots},compare {slots}", preferences, ["shorten", "compare"])

    # If the short form leans on such preferences, or the revision is among them, each pair of
    # values is tried. That's all that may grow.
    for typed, name in [("c[opy]", "copy"), ("c", "compare")]:
        preferences = [f"{typed} # <any>=copy <a> <b>", f"{typed} <any> #={name} <a> <b>"]
        yield Shape("copy <a> <b>,compare <a> <b>", preferences, limit=SQUARE)


def failures_of(shape):
    """Says which of a shape's calls take too much more work at the larger size."""
    arguments = f'"{shape.commands}", {json.dumps(shape.preferences)}, count'
    setup = (
        f"count = each{shape.limit.sizes}; vocabulary = shaped({arguments}); "
        f"revised = shaped({arguments}, true); command = vocabulary.commands()[0]; command.size"
    )
    printed = subprocess.run(
        ["stet", "eval", "tests/shapes.tests", "--cost"],
        input="\n  ".join([setup, *(CALLS[call] for call in shape.calls)]),
        stdout=subprocess.PIPE, text=True, check=True,
    ).stdout
    costs = [int(cost) for cost in re.findall(r"(\d+) units of work", printed)]
    if "PANIC" in printed or len(costs) != 2 * (1 + len(shape.calls)):
        sys.exit(printed)

    # Each call's cost includes that of the line which it continues from.
    (small_setup, *smalls), (large_setup, *larges) = costs[0::2], costs[1::2]
    failures = []
    for call, small, large in zip(shape.calls, smalls, larges):
        growth = (large - large_setup) / (small - small_setup)
        if growth > shape.limit.most_growth:
            failures.append(f"{call} took {growth:.1f} times the work, on shaped({arguments})")
    return failures


with ThreadPoolExecutor(2) as pool:
    failures = [failure for found in pool.map(failures_of, shapes()) for failure in found]
if failures:
    sys.exit("\n".join(failures))
