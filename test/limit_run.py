#!/usr/bin/env python3
# A hop limit that changes no packet may only make a run three times as slow.
import random

from networks import hub
from timing import timed


def check(lines, author, fields):
    (free, report), (limited, printed) = [
        timed(lines + [f'at 10 send n from {author} {hops} {fields}']) for hops in ["", "hops 64"]
    ]
    assert printed == report.replace("at tick 10\n", "at tick 10, hop limit 64\n", 1)
    assert limited < 3 * free, (free, limited, lines)


check(hub(12), "r12", 'f12="x"')

# Other hubs whose copies pile up, with any chain of rules, other fields, and an author further off.
rng = random.Random(1)
for _ in range(3):
    carried = [f"note{n}" for n in range(rng.randrange(4))]
    lines = [f"field {name} pass-along versions 1+" for name in carried]
    lines += [f"field f{v} pass-along versions {v},11" for v in range(1, 12)]
    lines += [f"translate f{rng.randint(v + 1, 11)} to f{v} versions 11" for v in range(1, 11)]
    lines += [f"relay r{v} version {v}" for v in rng.sample(range(1, 12), 11)]
    lines += [f"link r11 r{v}" for v in rng.sample(range(1, 11), 10)]
    lines += ["relay town version 11", "link town r11"]
    check(lines, "town", " ".join(f"{name}=0x{rng.randbytes(8).hex()}" for name in carried + ["f11"]))
