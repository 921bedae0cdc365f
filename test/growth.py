#!/usr/bin/env python3
"""Checks that each call's work grows in step with the vocabulary, whatever its shape.

The work is counted by `stet eval --cost`, so the result doesn't depend on the machine.
"""

import itertools
import json
import re
import subprocess
import sys
from concurrent.futures import ThreadPoolExecutor

# tests/shapes.tests says how to read these. They're tried with the advice of `compare`.
SHAPES = [
    "#", "connect #", "# ping", "# #", "connect to #", "connect # ping", "connect # #",
    "!", "! ping", "! #", "# !", "connect ! !",
    "# <a>", "connect <a> #", "connect # <a>", "connect ?", "# <a> #",
    "ping <a>,port #", "ping <a>,port #,+print <b>", "ping <a>,port ?,+print <b>",
    "ping <a> count,port # count", "ping <a> <b>,port # count",
]
# A slot competes with a list that ends its command, and another list comes later.
CROSSED_SHAPES = [
    f"inspect {slot} {later},install {rival}"
    for slot, rival in [("<a>", "#"), ("<a>", "!"), ("<a>", "?"), ("<a> <b>", "to #")]
    for later in ["#", "!", "# to", "to #"]
]
# Many values of a slot have a preference, and a list comes later.
SAVED_CHOICES = [
    (f"set <a> {later},show <a>,send <a>", choices)
    for later in ["#", "!", "to #", "<b> #"]
    for choices in [["s #=show <a>"], ["s[h] #|x#=show <a>", "s[e] y#=send <a>"]]
]
# The same, where the preferences go on past their values.
LONGER_CHOICES = [
    ("set <a> #,show <a> <b>", [choice]) for choice in ["s # *=show <a>", "s # <any>=show <a> <b>"]
]
# Lists compete with slots in any places. Here the work only grows in step if the vocabulary is
# compared with itself.
PLACES = ["# <b> <c>", "<a> # <c>", "<a> <b> #"]
TANGLED = [
    (",".join(f"{name} {place}" for name, place in zip(["set", "show", "send"], places)), [])
    for count in [2, 3]
    for places in itertools.combinations(PLACES, count)
]
# Many values of each of several slots have a preference, for one command or for its rival.
COMBINED_CHOICES = [
    (f"copy {slots},compare {slots}", [f"c {typed}={name} {slots}" for name, typed in zip(names, patterns)])
    for slots, patterns in [
        ("<a> <b>", ["# <any>", "<any> #"]),
        ("<a> to <b> now", ["# t <any> n", "<any> t[o] # n"]),
        ("<a> <b> <c>", ["# <any> <any>", "<any> # <any>", "<any> <any> #"]),
    ]
    for names in [["copy"] * 3, ["compare"] * 3, ["copy", "compare", "copy"]]
]
# If the short form leans on such preferences, or the revision is among them, each pair of values is
# tried. That's all that may grow.
PAIRED_CHOICES = [
    ("copy <a> <b>,compare <a> <b>", [f"{typed} # <any>=copy <a> <b>", f"{typed} <any> #={name} <a> <b>"])
    for typed, name in [("c[opy]", "copy"), ("c", "compare")]
]
CALLS = {
    "expand": "expand_initials(vocabulary, command).size",
    "shorten": "vocabulary.shorten(command) is some(_)",
    "compare": "compare(vocabulary, vocabulary).size",
    "compare with a revision": "compare(vocabulary, revised).size",
}
SMALL, LARGE = 250, 1000

# Four times the words and preferences may take five times the work, which leaves room for sorting.
MOST_GROWTH = 5


def work_of_calls(setup, calls):
    """Returns each call's work on the small vocabulary, and on the large one."""
    first = f"count = each({SMALL}, {LARGE}); {setup}; command = vocabulary.commands()[0]; command.size"
    printed = subprocess.run(
        ["stet", "eval", "tests/shapes.tests", "--cost"],
        input="\n  ".join([first, *calls.values()]), stdout=subprocess.PIPE, text=True, check=True,
    ).stdout
    costs = [int(cost) for cost in re.findall(r"(\d+) units of work", printed)]
    if "PANIC" in printed or len(costs) != 2 * (1 + len(calls)):
        sys.exit(printed)

    # Each call's cost includes that of the line which it continues from.
    (small_setup, *small), (large_setup, *large) = costs[0::2], costs[1::2]
    return zip(calls, (cost - small_setup for cost in small), (cost - large_setup for cost in large))


def doubled(shape, has_stars):
    arguments = f'"{shape}", count, {has_stars}'
    return f"vocabulary = doubled({arguments}); revised = doubled({arguments}, true)", CALLS


def unrevised(shape, choices, names):
    setup = f'vocabulary = given("{shape}", {json.dumps(choices)}, count)'
    return setup, {name: CALLS[name] for name in names}


def given(shape, choices, count="count"):
    arguments = f'"{shape}", {json.dumps(choices)}, {count}'
    return f"vocabulary = given({arguments}); revised = given({arguments}, true)", CALLS


def too_slow(trials, most_growth):
    with ThreadPoolExecutor(2) as pool:
        measured = list(pool.map(lambda trial: work_of_calls(*trial), trials))

    return [
        f"{call} took {large / small:.1f} times the work, after {setup}"
        for (setup, _), work in zip(trials, measured)
        for call, small, large in work
        if large > most_growth * small
    ]


linear = [doubled(shape, has_stars) for shape in SHAPES for has_stars in ["false", "true"]]
linear += [given(shape, []) for shape in CROSSED_SHAPES]
linear += [given(shape, choices) for shape, choices in SAVED_CHOICES]
linear += [
    (given(shape, choices)[0], {name: call for name, call in CALLS.items() if name != "shorten"})
    for shape, choices in LONGER_CHOICES
]
linear += [unrevised(shape, choices, ["compare"]) for shape, choices in TANGLED]
linear += [unrevised(shape, choices, ["shorten", "compare"]) for shape, choices in COMBINED_CHOICES]
square = [given(shape, choices, "count / 5") for shape, choices in PAIRED_CHOICES]
if failures := too_slow(linear, MOST_GROWTH) + too_slow(square, MOST_GROWTH**2):
    sys.exit("\n".join(failures))
