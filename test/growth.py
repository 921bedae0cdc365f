#!/usr/bin/env python3
"""Checks that each call's work grows in step with the vocabulary, whatever its shape.

The work is counted by `stet eval --cost`, so the result doesn't depend on the machine.
"""

import re
import subprocess
import sys

# tests/shapes.tests says how to read these.
SHAPES = [
    "#", "connect #", "# ping", "# #", "connect to #", "connect # ping", "connect # #",
    "!", "! ping", "! #", "# !", "connect ! !",
    "# <a>", "connect <a> #", "connect # <a>", "connect ?", "# <a> #",
    "ping <a>,port #", "ping <a>,port #,+print <b>", "ping <a>,port ?,+print <b>",
    "ping <a> count,port # count", "ping <a> <b>,port # count",
]
CALLS = {
    "expand": "expand_initials(vocabulary, command).size",
    "shorten": "vocabulary.shorten(command) is some(_)",
    "compare": "compare(vocabulary, vocabulary).size",
}
SMALL, LARGE = 250, 1000

# Four times the words and preferences may take five times the work, which leaves room for sorting.
MOST_GROWTH = 5


def work_of_calls(shape, has_stars):
    """Returns each call's work on the small vocabulary, and on the large one."""
    setup = (
        f'vocabulary = mended("{shape}", each({SMALL}, {LARGE}), {has_stars}); '
        "command = vocabulary.commands()[0]; command.size"
    )
    lines = "\n  ".join([setup, *CALLS.values()])
    printed = subprocess.run(
        ["stet", "eval", "tests/shapes.tests", "--cost"],
        input=lines, stdout=subprocess.PIPE, text=True, check=True,
    ).stdout
    costs = [int(cost) for cost in re.findall(r"(\d+) units of work", printed)]
    if "PANIC" in printed or len(costs) != 2 * (1 + len(CALLS)):
        sys.exit(printed)

    # Each call's cost includes that of the line which it continues from.
    (small_setup, *small), (large_setup, *large) = costs[0::2], costs[1::2]
    return zip(CALLS, (cost - small_setup for cost in small), (cost - large_setup for cost in large))


too_slow = [
    f'{call} on "{shape}" (stars: {has_stars}) took {large / small:.1f} times the work'
    for shape in SHAPES
    for has_stars in ["false", "true"]
    for call, small, large in work_of_calls(shape, has_stars)
    if large > MOST_GROWTH * small
]

if too_slow:
    sys.exit("\n".join(too_slow))
