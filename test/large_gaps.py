#!/usr/bin/env python3
# Looks for what's in the way among 10,000 relays, which mustn't take much longer than the run.
import random

from networks import grid
from timing import timed

# A grid that's stopped early has thousands of relays waiting, for copies in two forms.
SIDE = 100
rng = random.Random(1)
mixed = ["field zone essential versions 1+", "field area essential versions 2+", "translate area to zone versions 2+"]
mixed += grid(SIDE, SIDE, lambda x, y: 1 if (x, y) != (0, 0) and rng.random() < 0.25 else 2, "delay 1-3")
for hops in ["", "hops 255", "hops 120"]:
    lines = mixed + [f'at 10 send flood from r0 {hops} area="marsh"']
    whole, _ = timed(lines)
    stopped, report = timed(lines, "--until", "80")
    assert "it has yet to cross" in report
    assert stopped < 3 * whole, (hops, stopped, whole)

# Each farm is a gap of its own, behind a hub whose copy with the battery is of no use to it.
FARMS = 10_000
hub = [
    "field zone essential versions 1-3",
    "field area essential versions 3+",
    "field battery one-hop versions 2+ renewed",
    "translate zone to area versions 3",
    *[f"relay {name} version {version}" for name, version in [("town", 3), ("weir", 1), ("mill", 4), ("ridge", 3)]],
    *[f"link {end} {relay}" for end in ["town", "ridge"] for relay in ["weir", "mill"]],
    *[f"relay farm{n} version 2\nlink ridge farm{n}" for n in range(FARMS)],
]
without_gaps, _ = timed(hub + ['at 10 send flood from town zone="north"'])
with_gaps, report = timed(hub + ['at 10 send flood from town zone="north" battery="80"'])
assert report.count("weir (version 1) doesn't understand battery, so it drops that field") == FARMS
assert with_gaps < 4 * without_gaps, (with_gaps, without_gaps)
