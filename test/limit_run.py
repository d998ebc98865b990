#!/usr/bin/env python3
# A hop limit that changes no packet may only make a run three times as slow.
from timing import timed


def check(lines, author, field):
    (free, report), (limited, printed) = [
        timed(lines + [f'at 10 send n from {author} {hops} {field}="x"']) for hops in ["", "hops 64"]
    ]
    assert printed == report.replace("at tick 10\n", "at tick 10, hop limit 64\n", 1)
    assert limited < 3 * free, (free, limited, lines)


# A hub with one neighbor of each earlier generation.
lines = [f"field f{v} pass-along versions {v}+" for v in range(1, 13)]
lines += [f"translate f{v} to f{v - 1} versions {v}+" for v in range(2, 13)]
lines += [f"relay r{v} version {v}" for v in range(1, 13)]
lines += [f"link r12 r{v}" for v in range(1, 12)]
check(lines, "r12", "f12")
