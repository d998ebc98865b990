#!/usr/bin/env python3
# README.md warns of the scenarios that send many packets. Its counts have to be those of real runs.
import pathlib
import re

from networks import hub, six_generations
from timing import timed

readme = (pathlib.Path(__file__).parent.parent / "README.md").read_text()


def packets(lines):
    _, report = timed(lines)
    return int(re.search(r"Packets: (\d+) sent", report)[1])


counts = [packets(hub(n) + [f'at 10 send n from r{n} f{n}="x"']) for n in [6, 8, 10, 11, 12]]
counts += [packets(six_generations(hops, link)) for hops in ["", "hops 255"] for link in ["", "loss 30% delay 1-5"]]
missing = [count for count in counts if f" {count:,} " not in readme]
assert not missing, missing
