# Reviews
Bugs 1 to 5 are closed, though bug 3's hub sends as many packets as before. The owner has kept all
seven points under "For the owner to decide" as built, and README.md warns of each.

## 2027-01-07, at f07e36c
I compared the built program with a separate model on 6,000 random scenarios of up to 9 relays, with
losses, cuts, lossy tables and hop limits. Every cell, every list of who went without and every plan
matched, and no reason changed with the seed. With upgrades, rollbacks and mends added, every run
settled, no offer passed its limit, and nobody was blamed for a field that it understood. By hand I
tried the edges of `hops N` and the options, keywords as names, odd bytes in values, a repeated notice,
a line cut short, a linked file, a full disk and the report as input. None of that failed, and I saw no
breach of the spec's three rules. I also timed networks with several generations.

### Bug 1: an old relay goes unnamed when the detour around it uses up the hops

    field text essential versions 1+
    field battery one-hop versions 2+ renewed
    relay town version 2
    relay mill version 1
    relay ridge version 2
    relay school version 2
    relay farm version 2
    relay barn version 2
    link town mill
    link mill farm
    link town ridge
    link ridge school
    link school farm
    link farm barn
    at 10 send flood from town hops 3 text="Leave now" battery="80"

**Right:** beside the limit, `mill (version 1) doesn't understand battery, so it drops that field`, and
mill under `Relays in the way`. barn's only copy came by town, mill and farm, within the limit, and
mill stripped it. With mill on version 2, barn has `battery` intact, and `--plan 2` says `upgrade mill`.
SPEC.md has the command report "which older relays blocked the rest", and NOTES.md "the first obstacle
on each route". The ticket only makes the limit the sole reason for the copy that it stopped, which is
the other one. With `hops 2`, mill is named.

**Did:** mill is blamed nowhere, and there's no `Relays in the way`. There's only

    Without battery as written: barn
      it reached its hop limit at farm

A cut link on the short route goes unnamed too:

    relay town version 1
    relay mill version 1
    relay farm version 1
    relay barn version 1
    link town mill
    link mill farm
    link town farm delay 20
    link farm barn
    at 0 cut town farm
    at 50 send flood from town hops 2

The only reason for barn is the limit at farm, though barn is 2 links from town but for the cut. Without
the `cut` line, `--until 60` also gives only the limit, and not `it has yet to cross`, though the copy
that reaches barn at tick 71 is on its way.

### Bug 2: a hop limit that's never reached makes a plan 25 times as slow
This prints a grid of 200 relays, with 12 candidates, 5 notices of one field, and no losses.

    for v in range(1, 7): print(f"field f{v} pass-along versions {v}+")
    for v in range(2, 7): print(f"translate f{v} to f{v-1} versions {v}+")
    for n in range(200):
        print(f"relay r{n} version {1 + n // 16 % 5 if n % 16 == 8 else 6}")
        if n % 20: print(f"link r{n} r{n-1}")
        if n >= 20: print(f"link r{n} r{n-20}")
    for n in range(5): print(f'at 10 send n{n} from r{n} hops 255 f6="x"')

**Right:** `--plan 6` in seconds. The ticket on plans asks for under 10, and README.md says that such a
limit makes a plan take "up to twice" as long. Without `hops 255` it takes 3.4 s. No offer in the run
is past hop 42.

**Did:** 83 s for the same plan, of which the run is 2.5 s. With `loss 30% delay 1-5` on every link,
the limit takes the whole command from 1.8 s to 88 s, and with seven generations from 4 s to over 150 s,
when I stopped it. On those lossy grids the run alone takes about 20 times as long, with 4.7 times the
packets, where README.md says two or three times as long, and up to 2.5 times the packets.

### Bug 3: generations that only add fields take minutes for one notice
This prints a hub with one neighbor of each earlier generation. No field is ever retired.

    N = 14
    for v in range(1, N + 1): print(f"field f{v} pass-along versions {v}+")
    for v in range(2, N + 1): print(f"translate f{v} to f{v-1} versions {v}+")
    for v in range(1, N + 1): print(f"relay r{v} version {v}")
    for v in range(1, N): print(f"link r{N} r{v}")
    print(f'at 10 send n from r{N} f{N}="x"')

**Right:** a report within seconds. README.md warns that copies can double with each version, but says
"Generations that only add fields don't do this." With `essential` fields, N = 12 takes 308 packets.

**Did:** 218 s and 445,118 packets. N = 12 takes 4.6 s and 93,586 packets, and N = 13 takes 28 s. With
`hops 64`, N = 12 takes 48 s for just as many packets, and I stopped N = 13 after 280 s. The owner has
accepted that copies aren't merged, but the warning that they asked for calls this case safe.

### For the owner to decide
README.md, NOTES.md or an earlier closing note names each of these. I tried them, and they could hurt.
- **Carrying out a harmless plan with `upgrade` steps can send a wrong value.** Take `zone` (essential,
  versions 1-2) and `area` (essential, 2+), where version 2 translates `"riverbank"` to `"north"`, and
  that back to `"marsh"`. On a chain of town (2), mill (1) and farm (3), town sends `area="riverbank"`
  at tick 50, and `--plan 2` says `upgrade mill`. With `at 100 upgrade mill to 2`, farm, which had
  nothing, acts on `area="marsh"`. So it does with an upgrade at 48, before the notice, if the link from
  town has `delay 5`. The plan's lines give no warning. Should they?
- **One unrelated relay can empty a plan.** Two old relays in a row keep a notice from a new one, and a
  third candidate is harmful to upgrade. With 9 more old relays as leaves, the plan upgrades the two and
  meets 4 of 4 wants. With 10, it's `no upgrades (may not be the best)`, and meets 2. Is that enough?
- **An author can act on a value that contradicts its own notice, with no sign in the report.** town (3)
  sends `area="riverbank"` to mill (1) as `zone="north"`, mill's rule sends back `area="marsh"`, and only
  `--trace` shows that town acts on it. The owner has ruled that the author gets no row. Is a line wanted?
- **A contradiction can look like the author's value.** `"north"` with a zero-width space in it is
  printed as text, and reads as `"north"`. Should it be in hex, as control characters are?

## 2027-01-07, at 8a12c18
I looked where the review above didn't, and its three bugs are still open. On 1,200 random scenarios of
20 to 36 relays, with upgrades, rollbacks, cuts and `--until`, every plan met its ticket's terms by a
separate model. 690 of them had over 12 candidates. On 8,000 small ones that change as they run, no
relay acted on an essential field that it didn't understand, no settled run left a copy unsent, and
`--until` only cut the trace short. By hand I tried odd values and line endings, and the extremes of
delays, ticks and seeds. I timed 5,000 notices, 300 fields, a value of 200 KB, a hub of 10,000, a
rolling upgrade of 2,500, a flapping link, 99% loss and 200 versions that share a long table. None of
that failed, and I saw no breach of the spec's three rules. The bugs are numbered on from those above.

### Bug 4: with no hop limit, the old relay that drops a field goes unnamed, and the victim is blamed

    field zone essential versions 1-3
    field area essential versions 3+
    field battery one-hop versions 2+ renewed
    translate zone to area versions 3
    relay town version 3
    relay weir version 1
    relay mill version 4
    relay ridge version 3
    relay farm version 2
    link town weir
    link town mill
    link weir ridge
    link mill ridge
    link ridge farm
    at 10 send flood from town zone="north" battery="80"

**Right:** among farm's reasons, `weir (version 1) doesn't understand battery, so it drops that field`,
and weir under `Relays in the way`. farm's only copy came by weir and ridge, and weir stripped it. With
weir on version 2, farm has `battery` intact, and `--plan 2` says `upgrade weir`. SPEC.md has the command
report "which older relays blocked the rest", and NOTES.md "the first obstacle on each route".

**Did:** weir is blamed nowhere. `Relays in the way` has mill and farm, and the only reason is

    Without battery as written: farm
      farm (version 2) doesn't understand area, and a neighbor has no translation for it

This looks like bug 1, but it needs no limit, cut or `--until`, so check a cure for that one against it.
It's rare: a search of 30,000 small random scenarios for an unnamed relay that drops a field found
none of this kind, and I built this one by hand.

### Bug 5: the order of the `relay` lines makes a plan take minutes
This prints a grid of 2,500 relays on two versions, with 5 notices, no translations and no limit.

    print("field old essential versions 1\nfield battery one-hop versions 2+ renewed")
    for n in range(2500): print(f"relay r{n} version {1 + (n + n // 50) % 2}")
    for n in range(2500):
        if n % 50: print(f"link r{n} r{n-1}")
        if n >= 50: print(f"link r{n} r{n-50}")
    print('at 10 send legacy from r0 old="x"')
    for n in range(4): print(f'at 10 send n{n} from r2498 battery="80"')

**Right:** `--plan 2` in about the "15 to 20 s" that README.md gives for 2,500 relays. With the `relay`
lines reversed, it takes 16 s. The run alone takes 0.3 s.

**Did:** 156 s, for a plan that meets just as many wants. A grid of 10 by 250 took 397 s, and a line of
1,000 relays 104 s. With r1 as the four notices' author, those take 10 s and 0.4 s. A line of 200 takes
under a second either way, so this doesn't miss the ticket's target for 200 relays.

### For the owner to decide
Each of these follows from README.md or NOTES.md. I tried them, and they could hurt.
- **A harmless plan can change the place that an old relay is warned of.** Version 2 translates
  `area="riverbank"` to `zone="north"`, and version 3 to `"south"`. mill (2) links town (3) to farm (3)
  and barn (1), and drops a renewed `battery` (3+). When town sends both fields, `--plan 3` says
  `upgrade mill`, and barn then acts on `"south"` in place of `"north"`. The author wrote no `zone`, so
  that's no contradiction. Should the plan mention it?
- **A later rollback rewrites the blame for a notice that has long been delivered.** On a chain of town
  (2), mill (2) and farm (1), farm gets `area` as `zone` at tick 12, and is blamed for needing that.
  Add `at 100 upgrade mill to 1`, and the only reason is that mill "holds the notice back", though it
  held nothing back, and farm is no longer in the way. Is blame as of the end of the run wanted here?
- **A row can say `intact` throughout, though the relay never had the notice as written.** In bug 4,
  ridge has `zone` from one copy and `battery` from another. It's under no `Without`, and a plan counts
  all its wants as met. Only `--trace` shows it. Should it be marked, for fields that belong together?
