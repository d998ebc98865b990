#!/usr/bin/env python3
# Plans for 200 relays with 5 notices, which has to take under 10 seconds. They're a lossy grid, which
# a wall of old ones splits down the middle.
from networks import grid, grid_places
from timing import timed

WIDTH, HEIGHT, WALL = 20, 10, 10


def plan_for(old, hops=""):
    lines = [
        "field zone essential versions 1+",
        "field area essential versions 2+",
        "field icon pass-along versions 1+",
        "field map pass-along versions 2+",
        "field battery one-hop versions 2+ renewed",
        "translate area to zone versions 2+",
        "translate map to icon versions 2+",
    ]
    lines += grid(WIDTH, HEIGHT, lambda x, y: 1 if (x, y) in old else 2, "loss 30% delay 1-5")
    for y in range(5):
        lines.append(f'at 0 send n{y} from r{y * WIDTH} {hops} area="marsh" map=0x00ff battery="80"')

    seconds, printed = timed(lines, "--plan", "2")
    assert seconds < 10
    return printed.split("\n\n")[-1].splitlines()


# All 4,096 plans are tried. Of the 187 new recipients, the 88 beyond the wall lack area and battery.
wall = {(WALL, y) for y in range(HEIGHT)}
old = wall | {(WIDTH - 1, 0), (WIDTH - 1, HEIGHT - 1)}
plan = plan_for(old)
assert plan == [
    "Plan for version 2: upgrade r10",
    f"  Wants met: {5 * (4 * 187 - 2 * 88)} of {5 * 4 * 187} now, {5 * 4 * 187} with the plan",
], plan

# A limit that's never reached changes nothing, though every copy is counted.
assert plan_for(old, "hops 4294967295") == plan

# Only the first and last columns are new, so a route has to cross the 18 between them.
plan = plan_for({(x, y) for x, y in grid_places(WIDTH, HEIGHT) if 0 < x < WIDTH - 1})
assert plan[0].endswith(" (may not be the best)") and plan[0].count(",") + 1 == 18, plan
assert plan[1:] == ["  Wants met: 280 of 380 now, 380 with the plan"], plan
