#!/usr/bin/env python3
# Floods three notices over a lossy grid of 2,500 relays, which a wall of old ones splits down the middle.
import os
import subprocess

SIDE, WALL, LIMIT = 50, 25, 60

lines = [
    "field zone essential versions 1+",
    "field area essential versions 2+",
    "field map pass-along versions 2+",
    'translate area to zone versions 2+ "riverbank"="north"',
]
for y in range(SIDE):
    for x in range(SIDE):
        lines.append(f"relay r{x}.{y} version {1 if x == WALL else 2}")
        if x > 0:
            lines.append(f"link r{x}.{y} r{x - 1}.{y} loss 30% delay 1-5")
        if y > 0:
            lines.append(f"link r{x}.{y} r{x}.{y - 1} loss 30% delay 1-5")
lines.append(f'at 0 send flood from r0.0 area="riverbank" map=0x{bytes(range(256)).hex()}')
lines.append('at 0 send fire from r0.0 area="hilltop"')
lines.append(f'at 0 send drill from r0.0 hops {LIMIT} zone="north"')

report = subprocess.run(
    [os.environ["PROGRAM"]], input="\n".join(lines), capture_output=True, text=True, check=True
).stdout

# The four tables, in order, each have a row for a relay.
rows = {}
for line in report.splitlines():
    if line.startswith("  r") and line[3].isdigit():
        name, *cells = line.split()
        rows.setdefault(name, []).append(" ".join(cells))

assert len(rows) == SIDE * SIDE - 1
for name, (flood, fire, drill, *blame) in rows.items():
    x, y = map(int, name[1:].split("."))
    area = "intact" if x < WALL else 'as zone="north"'
    assert flood.endswith(f"{area} {'unread' if x == WALL else 'intact'}"), (name, flood)
    assert fire.endswith("intact" if x < WALL else "never"), (name, fire)
    assert drill.endswith("intact" if x + y <= LIMIT else "never"), (name, drill)
    assert blame == (["1 area flood, fire"] if x == WALL else []), (name, blame)

# The limit is reached along one diagonal, whichever longer routes the losses favored.
stops = [line.split()[-1] for line in report.splitlines() if "it reached its hop limit" in line]
assert sorted(stops) == sorted(f"r{x}.{LIMIT - x}" for x in range(LIMIT - SIDE + 1, SIDE)), stops
