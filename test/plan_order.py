#!/usr/bin/env python3
# The order of the `relay` lines mustn't decide how long a plan takes. In these networks, it's harmful
# to upgrade r0, so the search starts from no upgrades, and each one only helps after another.
from timing import timed


def plan(versions, links, author, order, target):
    lines = ["field old essential versions 1", "field battery one-hop versions 2+ renewed"]
    lines += [f"relay r{n} version {versions[n]}" for n in order]
    lines += [f"link r{a} r{b}" for a, b in links]
    lines += ['at 10 send legacy from r0 old="x"']
    lines += [f'at 10 send n{n} from r{author} battery="80"' for n in range(4)]
    seconds, printed = timed(lines, "--plan", str(target))
    return seconds, printed.split("\n\n")[-1].splitlines()[1]


# A grid of 2,500 on two versions, with the author's line near the end.
versions = [1 + (n + n // 50) % 2 for n in range(2500)]
links = [(n, n - 1) for n in range(2500) if n % 50] + [(n, n - 50) for n in range(50, 2500)]
seconds, wants = plan(versions, links, 2498, range(2500), 2)
assert wants == "  Wants met: 4996 of 11242 now, 9992 with the plan", wants
assert seconds < 30, seconds
