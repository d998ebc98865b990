#!/usr/bin/env python3
# Plans for a grid of 200 relays in six generations, under a hop limit that's never reached. That has
# to add under 10 seconds to the run.
from networks import six_generations
from timing import timed

for hops, link in [("hops 255", ""), ("hops 60", ""), ("hops 255", "loss 30% delay 1-5")]:
    run, report = timed(six_generations(hops, link))
    whole, printed = timed(six_generations(hops, link), "--plan", "6")
    assert printed == report + "\nPlan for version 6: no upgrades\n  Wants met: 1870 of 1870 now, 1870 with the plan\n"
    assert whole - run < 10, (hops, link, run, whole)
