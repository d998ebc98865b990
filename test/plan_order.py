#!/usr/bin/env python3
# The order of the `relay` lines mustn't decide how long a plan takes. In these networks, it's harmful
# to upgrade r0, so the search starts from no upgrades, and each one only helps after another.
import random

from networks import grid_links, grid_places, network
from timing import timed


def plan(versions, links, author, order, target):
    lines = ["field old essential versions 1", "field battery one-hop versions 2+ renewed"]
    lines += network(versions, links, order=order)
    lines += ['at 10 send legacy from r0 old="x"']
    lines += [f'at 10 send n{n} from r{author} battery="80"' for n in range(4)]
    seconds, printed = timed(lines, "--plan", str(target))
    return seconds, printed.split("\n\n")[-1].splitlines()[1]


# A grid of 2,500 on two versions, with the author's line near the end.
versions = [1 + (x + y) % 2 for x, y in grid_places(50, 50)]
seconds, wants = plan(versions, grid_links(50, 50), 2498, range(2500), 2)
assert wants == "  Wants met: 4996 of 11242 now, 9992 with the plan", wants
assert seconds < 30, seconds

# Long, thin networks. Some have a generation that's in nobody's way between those that are, and some
# have r0 beside many relays, so that the shortest routes say nothing of the useful ones.
rng = random.Random(1)
SIZE = 600
for generations, shortcuts in [([1, 3], 0), ([1, 2, 2, 3], 0), ([1, 3], 40), ([1, 1, 2, 3], 40)]:
    versions = [1, 3]
    while len(versions) < SIZE:
        versions += [rng.choice(generations), 3]
    links = [(n, n - 1) for n in range(1, SIZE)]
    links += [(n, n - 3) for n in range(4, SIZE) if rng.random() < 0.1]
    links += [(0, n) for n in rng.sample(range(3, SIZE, 2), shortcuts)]
    orders = [range(SIZE), reversed(range(SIZE)), rng.sample(range(SIZE), SIZE)]
    plans = [plan(versions, links, SIZE - 1, order, 3) for order in orders]
    times = [seconds for seconds, _ in plans]
    assert max(times) < 4 * min(times) + 0.5, (generations, shortcuts, plans)
