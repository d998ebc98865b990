#!/usr/bin/env python3
# Plans for a grid of 200 relays in six generations, under a hop limit that's never reached. That has
# to add under 10 seconds to the run.
from timing import timed


def grid(hops, link):
    lines = [f"field f{v} pass-along versions {v}+" for v in range(1, 7)]
    lines += [f"translate f{v} to f{v - 1} versions {v}+" for v in range(2, 7)]
    for n in range(200):
        lines.append(f"relay r{n} version {1 + n // 16 % 5 if n % 16 == 8 else 6}")
        if n % 20:
            lines.append(f"link r{n} r{n - 1} {link}")
        if n >= 20:
            lines.append(f"link r{n} r{n - 20} {link}")
    return lines + [f'at 10 send n{n} from r{n} hops {hops} f6="x"' for n in range(5)]


for hops, link in [(255, ""), (60, ""), (255, "loss 30% delay 1-5")]:
    run, report = timed(grid(hops, link))
    whole, printed = timed(grid(hops, link), "--plan", "6")
    assert printed == report + "\nPlan for version 6: no upgrades\n  Wants met: 1870 of 1870 now, 1870 with the plan\n"
    assert whole - run < 10, (hops, link, run, whole)
