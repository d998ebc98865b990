#!/usr/bin/env python3
# Floods three notices over a lossy grid of 2,500 relays, which a wall of old ones splits down the middle.
from networks import grid, grid_places
from timing import timed

SIDE, WALL, LIMIT = 50, 25, 60
PLACES = {f"r{n}": place for n, place in enumerate(grid_places(SIDE, SIDE))}

lines = [
    "field zone essential versions 1+",
    "field area essential versions 2+",
    "field map pass-along versions 2+",
    'translate area to zone versions 2+ "riverbank"="north"',
]
lines += grid(SIDE, SIDE, lambda x, y: 1 if x == WALL else 2, "loss 30% delay 1-5")
lines.append(f'at 0 send flood from r0 area="riverbank" map=0x{bytes(range(256)).hex()}')
lines.append('at 0 send fire from r0 area="hilltop"')
lines.append(f'at 0 send drill from r0 hops {LIMIT} zone="north"')

_, report = timed(lines)

# The four tables, in order, each have a row for a relay.
rows = {}
for line in report.splitlines():
    if line.startswith("  r") and line[3].isdigit():
        name, *cells = line.split()
        rows.setdefault(name, []).append(" ".join(cells))

assert len(rows) == SIDE * SIDE - 1
for name, (flood, fire, drill, *blame) in rows.items():
    x, y = PLACES[name]
    area = "intact" if x < WALL else 'as zone="north"'
    assert flood.endswith(f"{area} {'unread' if x == WALL else 'intact'}"), (name, flood)
    assert fire.endswith("intact" if x < WALL else "never"), (name, fire)
    assert drill.endswith("intact" if x + y <= LIMIT else "never"), (name, drill)
    assert blame == (["1 area flood, fire"] if x == WALL else []), (name, blame)

# The limit is reached along one diagonal, whichever longer routes the losses favored.
stops = [PLACES[line.split()[-1]] for line in report.splitlines() if "it reached its hop limit" in line]
assert sorted(stops) == [(x, LIMIT - x) for x in range(LIMIT - SIDE + 1, SIDE)], stops
