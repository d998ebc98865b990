# Relays of Mixed Ages

This program lets a standards committee try out an extension before relays of several generations have
to coexist. You write a scenario, which defines the fields of a message, the versions that understand
them, and a network. Simulated relays then learn their neighbors' abilities, translate where a rule
allows, and flood notices through losses and upgrades. The command reports what each recipient got and
which relays blocked the rest, and it can plan which relays to upgrade.

## An example
In examples/chain.txt, town sends a flood warning to farm. Both are on version 3, but the only way
between them is through mill, which is still on version 1.

    field zone     essential   versions 1+
    field area     essential   versions 3+
    field map      pass-along  versions 3+
    field battery  one-hop     versions 2+ renewed
    translate area to zone versions 3+ "riverbank"="north"

    relay town version 3
    relay mill version 1
    relay farm version 3
    link town mill
    link mill farm loss 20% delay 1-3

    at 10 send flood from town area="riverbank" map=0x00ff battery="80"

Build the program, and ask it for a report and a plan for version 3.

    stet build
    tmp/main examples/chain.txt --plan 3

It prints this.

    Notice flood, sent by town at tick 10
      area="riverbank" (essential)
      map=0x00ff (pass-along)
      battery="80" (one-hop)

      relay  version  got it at  area             map     battery
      mill   1        11         as zone="north"  unread  unread
      farm   3        13         as zone="north"  intact  missing

      Without area as written: farm, mill
        mill (version 1) doesn't understand area, so it needs a translation
      Without battery as written: farm
        mill (version 1) doesn't understand battery, so it drops that field

    Relays in the way
      relay  version  doesn't understand  hindered
      mill   1        area, battery       flood

    Settled at tick 16. Packets: 15 sent, 1 lost.

    Plan for version 3: upgrade mill
      Wants met: 2 of 4 now, 4 with the plan

The table shows that the warning reached farm, and that the map came intact, though mill couldn't read
it. But mill had to be sent a coarse zone in place of the area, and it dropped the battery level. The
plan says that upgrading mill would bring farm all that it wants. There's a larger scenario to try in
examples/valley.txt. Before you write a much larger one, read "What can be slow" below.

With no file, the command reads standard input. It has four options.
- `--seed N` picks the losses and delays.
- `--until TICK` stops the run after that tick.
- `--trace` first prints every packet and decision.
- `--plan V` ends by saying which relays to upgrade to version V.

It exits with 0 after any report or plan, 1 for a mistake in the scenario, 2 for a wrong option or an
unreadable file, and 3 if output was lost. A closed pipe, as with `| head`, ends it quietly with 141.

## Writing a scenario
A scenario is made of these lines.

| Line | Meaning |
|-|-|
| `field NAME KIND versions LIST [renewed]` | These versions understand the field. A LIST looks like `1,3-4,6+` |
| `translate FIELD to FIELD versions LIST [VALUE=VALUE ...]` | These versions have the rule. With no values, it keeps the bytes |
| `relay NAME version N` | A relay, and the version that it starts on |
| `link RELAY RELAY [loss N%] [delay TICKS]` | A two-way link. The loss is 0 to 99%, and the delay, such as `2` or `1-5`, is 1 by default |
| `at TICK send NOTICE from RELAY [hops N] [FIELD=VALUE ...]` | The relay writes a notice, for all the others, or for those that it can reach in N hops |
| `at TICK upgrade RELAY to N` | The relay changes version. A lower one is a rollback |
| `at TICK cut RELAY RELAY`, `at TICK mend RELAY RELAY` | The link goes down, or comes back |

A value is `"text"`, with no escapes, or hex such as `0x00ff`. A name has ASCII letters, digits, `_`,
`-` and `.`, and is defined above its uses. `#` begins a comment. A `translate` line is refused if its
two fields are of different kinds, or if it leads from a field that isn't `renewed` to one that is.

A field's KIND decides what becomes of it at an old relay.

| KIND | If a relay doesn't understand the field |
|-|-|
| `essential` | It's sent a translation in the field's place, or else the notice goes around it |
| `pass-along` | It preserves the field. It's also sent a translation, if there is one |
| `one-hop` | It drops the field. So does a relay that understands it, unless the field is `renewed` |

## Reading the report
Each notice has a table, with a row for each recipient. `got it at` has a tick for each copy that
brought something new. `intact` means that the field came byte for byte as the author wrote it, and so
does `unread`, where the relay can't understand the field. `as` gives a translation, with `(unread)` if
the relay can't understand that either. `missing` means that the field didn't come in any form, and `-`
marks a one-hop field that wasn't meant to come this far.

Beside `intact`, a cell lists each translation of its field that contradicts the author, as in
`intact, as area="marsh"`. That's a translation to a field that the author wrote in this notice, with
other bytes. It may be the same field, after a round trip, or another one. They're listed once each, in
the order that they came, whether before or after the original. Other translations stay unlisted
beside `intact`, and `--trace` shows them.

Under each `Without`, the first reasons say why the nearest relays that have the thing didn't pass it
on. Their copies may be of no use, so the report also looks further back. **If a route within the hop
limit has just one obstacle, that's among the reasons too,** unless a copy that would do is already
past it. An obstacle is an old relay, a cut link, or under `--until` a wait, which is named by the
first link that's yet to be crossed. Routes that visit a relay twice may not count.

The report can mislead in four ways.
- A row can say `intact` throughout though no one copy had all the fields, which only `--trace` shows.
- The author has no row, so it can act on a value that contradicts its own notice with no sign outside
  `--trace`.
- A contradiction can look just like the author's value, since text with an invisible character, such
  as a zero-width space, is printed as text.
- Blame is as of the end of the run, so after a rollback a relay may be said to hold back a notice that
  it passed on long before, in place of the relay that was in the way then.

## Reading the plan
The report blames every relay in the way, even one that only hinders itself. `--plan V` says which
relays to put on version V, for the sake of those already on V or above.

A plan takes the versions and cut links as the run leaves them, also under `--until`. Each notice sent
by then is judged as if it were sent afresh, with nothing remembered, until all settled. That goes for
`now` too, so it can differ from the report. Losses, delays and the seed never change the plan. To try
one out, change the `relay` lines. After an `upgrade` step, a neighbor may still go by an old hello.
A notice keeps its hop limit, which changes nobody's wants, so a relay that's too far away is `Still
without`.

The *candidates* are the relays below V. Each other recipient *wants* each notice, and `intact` for
each of its fields that the relay understands and that's meant to come that far. A plan never does
*harm*. That is, it never leaves an author unable to understand its notice, and compared with no
upgrades, it never has a recipient of any version
- lose a notice,
- lose `intact` for a field that it still understands,
- stop being able to read a field in any form, or
- get a contradicting NAME=VALUE that it didn't get before.

`Wants met` counts the wants that are met now, and with the plan. Three more kinds of line may follow.
- `Harmful to add` names each candidate that would do harm if it alone were added to the plan.
- `Still without` names all that wouldn't get a notice, and then those that would, but not a field that
  they want.
- `Left out` names a notice that isn't judged, because its author no longer understands it.

**The plan is only sure to be the best with up to 12 candidates.** It then meets the most wants, with
the fewest upgrades, and a tie goes to the earliest `relay` lines. With more, it says `(may not be the
best)`. Adding any one upgrade would then do harm or meet no more wants, dropping one would do harm or
meet fewer, and it meets as many as upgrading all, if that's harmless. If it isn't, the plan may miss
upgrades that only help together. So one more old relay, however unrelated, can turn a useful plan into
`no upgrades` by being the 13th candidate.

A harmless plan can still surprise in two ways, and its lines warn of neither.
- Carrying it out with `upgrade` steps can have a relay act on a wrong value, since a translation that
  was made for a relay's old version may then be translated back.
- It can change the translated value that an old relay acts on, since that's only harm if it
  contradicts a field that the author wrote.

## A hop limit
With `hops N`, no copy of a notice crosses more than N links. N goes from 1 to 4,294,967,295, and comes
before the fields, one of which may still be named `hops`. In examples/hop_limit.txt, barn is one link
too far from town.

    field text essential versions 1+

    relay town version 1
    relay mill version 1
    relay farm version 1
    relay barn version 1
    link town mill
    link mill farm
    link farm barn

    at 10 send flood from town hops 2 text="Leave now"

The command `tmp/main examples/hop_limit.txt` prints this.

    Notice flood, sent by town at tick 10, hop limit 2
      text="Leave now" (essential)

      relay  version  got it at  text
      mill   1        11         intact
      farm   1        12         intact
      barn   1        never

      Without the notice: barn
        it reached its hop limit at farm

    Settled at tick 13. Packets: 16 sent, 0 lost.

Each copy counts the links that it has crossed since the author wrote the notice. A repeated offer adds
nothing, and no translation, dropped or renewed field, upgrade or mend restarts the count. A copy that
has crossed N links is acted on as usual, but is offered to nobody.

The reason names the relay where a copy stopped. It's the only one given for that copy, even if the
next link is cut or an old relay would have hindered it, and it puts nobody in `Relays in the way`.
Whatever alone blocks a route that's short enough is named after it. In `--trace`, each offer of the
notice ends like `(hop 1 of 2)`, which counts the link being crossed.

The first copy to come may have taken a long route. If one with more hops left follows, the relay acts
on that too and forwards it, and `got it at` has both ticks. So losses and delays don't decide who's
left out.

## What can be slow
A scenario is mostly slow because a notice has many different copies, or because many plans are tried.

### Many generations
**Copies aren't merged, so each version that needs a translation of its own can double them.** That
happens in two kinds of scenario.
- Each generation adds a pass-along field, with a translation to the one before. No field has to be
  retired. A translation goes beside the original and is passed along too, so the copies come to have
  every mix of them. It's worst where many generations meet, as at a hub, and a plain chain is spared.
- Many versions each lack a different field. A hub with 10 such neighbors, each needing its own
  translation, sends 42,000 packets for one notice.

The first kind starts to hurt at about 11 generations for one notice at a hub, which has one neighbor
of each earlier generation. Each one more makes the run 4 to 6 times as slow.

| Generations | 6 | 8 | 10 | 11 | 12 | 13 | 14 |
|-|-|-|-|-|-|-|-|
| Packets | 658 | 3,638 | 18,994 | 42,394 | 93,586 | 204,834 | 445,118 |
| Seconds | under 0.1 | under 0.1 | 0.2 | 0.6 | 3 | 11 | 70 |

On a larger network it hurts sooner, at about 7. A grid of 200 relays, 12 of them old, with 5 notices,
takes 1 s with 6 generations, 5 s with 8 and 30 s with 10. Generations that only add fields are quick
if those are essential or one-hop, or have no translations: the hub of 13 then takes under 700 packets.

### Stopping early
To look past an obstacle, the report follows the copies that would have been sent. So `--until` doesn't
always make a slow scenario quick: with 12 versions that each lack a different essential field, and
every pair linked, the report takes about 7 s.

### A hop limit on lossy links
Under a limit, losses and delays cost more packets and much more time, even if the limit is never
reached. These figures are for the grid of 200 relays with 6 generations, from above.

| Links | No limit | `hops 255` |
|-|-|-|
| No losses, and equal delays | 171,108 packets, 0.9 s | 171,108 packets, 1.3 s |
| `loss 30% delay 1-5` | 63,730 packets, 0.3 s | 302,116 packets, 3 s |

So on lossy links the limit costs 4.7 times the packets, and about 9 times the run. That isn't a
ceiling, since it grows with the generations: with 2 it's twice the packets and the time, and with 7
it's 4.8 times the packets and 10 times the run. The hub of 12 sends no more packets under a limit, and
takes under twice as long.

### Plans
A plan for 200 relays with 5 notices takes a second or two, with up to 10 links for each relay. It
takes longest with just 12 candidates, and is slower where the run itself is. With six generations and
three chains of translations, a run of 4 s took 6 s more to plan. With every pair of relays linked, a
run of 6 s did too. For a grid of 2,500 relays with 5 notices, a plan takes 7 to 14 s, depending on
the order of the `relay` lines. On the grid of 200 with 6 generations, planning adds about 1 s to the
run, with or without losses, and as much with `hops 255`. A tighter limit costs more, even if the run
never reaches it: 2 s with `hops 60`, and 6 s with `hops 45`. With every pair of 200 relays linked under
a limit, a plan can take 15 to 18 s.

## What's proved
SPEC.md has three rules. Each is proved for one relay, whatever events reach it and in whatever order.
That they hold across a whole network is only tested.
1. **An unfamiliar field marked for passing along survives byte for byte.** Each copy that a relay
   forwards has every pass-along field of the copy that it took in, with the same bytes.
2. **A relay never acts on a notice with an essential field that it can't understand.** It never
   delivers such a copy, or forwards anything from one.
3. **Receiving a stripped copy first never prevents a fuller copy from being forwarded.** A relay
   delivers each copy that it can understand, unless it already holds one that's as good. It offers
   each copy that it delivers, less the one-hop fields that end there, to each neighbor that it knows
   can understand it, as it is or translated. The exceptions are a copy at its hop limit, and a
   neighbor that has confirmed one as good.

One copy is *as good* as another if it has all of its fields, no more essential ones, and at least as
many hops left.

### More about one relay
These are proved of what a relay sends.
- It never offers an essential field to a neighbor that can't understand it, going by what it has
  learned of that neighbor.
- An essential field is forwarded as it is, or translated for a neighbor that can't understand it.
  Every field that's sent was held, or follows from a held one by the relay's rules. A translation that
  it writes may be to a field that it has retired.
- Whenever a chain of its rules, of any length, turns a field that a neighbor doesn't understand into
  one that it does, what it offers has such a translation. That goes for any value, and for any field
  that hasn't had its hop.
- A one-hop field only leaves its author or a relay that renews it. Once a translation has been sent,
  it counts as the field that it has become.
- Forwarding never changes a copy's hop limit, or gives it one. Under a limit, each offer counts just
  one link more than the copy that was taken in, and never more than the limit.
- A copy that came the long way never shuts out one with more hops left. Whenever it ignores a copy as
  redundant, the one that it holds can cross any link that the ignored one could, and is still as good
  on the other side.

These are proved of how a relay makes up for losses and changes.
- If it still understands a copy, it makes its offers again at each timeout, when a link comes up, when
  it's upgraded, and when it hears that the neighbor has been.
- It only confirms a copy, by a receipt or in an offer, if it holds one that's as good, and it always
  will hold one. It sends a receipt for each offer that it can understand. It only takes a neighbor to
  have a copy on that neighbor's word.
- Its hellos say just what it understands, and it repeats its newest at each timeout until that one
  has a receipt. It answers every hello, and goes by each neighbor's newest.

### Versions and the report
These are proved too.
- A version understands just the fields that list it, renews just those of them that are `renewed`,
  and has just the rules that list it.
- No rule in a scenario joins fields of different kinds. If a one-hop field isn't `renewed`, no version
  renews anything that it can be translated to, by any chain of rules.
- Given one copy and one hop, nobody is blamed if the copy is at its hop limit. Otherwise someone is,
  whenever the copy or a wanted field can't cross. The blame is for a field of that copy, which the
  relay doesn't understand or, if it drops the field, doesn't renew. It isn't proved that the report
  looks at the right hops. Finding them is only tested.
- Given the copies that a relay acted on, the translations that are picked for a field's cell include
  each one of that field that contradicts the author. None is picked that wasn't in those copies.
  Recording the copies and printing the table are only tested.

### Plans
**That a whole plan is harmless, or the best, is only tested.** These parts of it are proved, each by
itself. Working out who would get which copies, checking every recipient for harm, adding up the wants
and joining the parts together are not.
- Given the copies that a recipient gets with and without some upgrades, it counts as harmed in just
  the four ways above. A field's want is met just if it got the author's field and understands it.
  Unless it's harmed, a relay that stays on its version keeps each want that was met.
- Upgrades are never judged harmless for a notice whose author would no longer understand it.
- For up to 12 candidates, the list of plans to try has every set of them. Of the plans that are
  compared, the winner meets the most wants, then has the fewest upgrades, and then the earliest relays.
- The search only returns a plan that was judged harmless. With over 12 candidates, adding or dropping
  one upgrade is judged no better, and nor does upgrading all meet more wants without harm. These proofs
  assume that judging a plan remembers nothing, while the program keeps a cache.

The proofs stop at one relay, one hop, one cell and those parts of a plan. They don't say that a run
ends or never crashes, or that the network gives a relay its packets, its timeouts and the right
abilities.

## What's only tested
Tests check the following, and no proof does.
- The whole network settles with what a plain model says, whatever is lost, and every offer is the
  model's through upgrades, rollbacks and cuts. SPEC.md's three rules hold all the way from the author.
  The generated networks have up to 7 relays and 3 notices from any author, with values of up to 400
  bytes, and any version may lack any field or rule. Some of the notices have hop limits. One more test
  runs 2,500 relays.
- The shortest chain of rules wins, and then the earlier rule.
- A relay stops offering a copy once it's confirmed, and asks for a timeout until then.
- A copy's count is the number of links that it has really crossed, from the author on, and no relay
  gets a notice from further away than its limit.
- On those networks, the report's tables are right, and it accounts for all that was missed. It finds
  the hops to blame on every route, gives the hop limit as a reason where it should, and only blames a
  relay for dropping a field if the relay doesn't understand it.
- A route's only obstacle is named. A plain model tries every route from the author on those networks,
  and checks that each reason from further back really is alone on some route.
- Each recipient's printed row, on those networks, shows every value that it got that contradicts the
  author, and no value that it didn't get.
- A whole plan does no harm and tells the truth. On generated networks of up to 7 relays, it's
  compared with real, lossy runs with and without its upgrades, and with a plain model that tries
  every plan. That covers where a notice would go afresh, who wants what, and the printed lines. More
  than 12 candidates are tried with a made-up judge, and on some networks of up to 2,500 relays.
- The two examples above print what's shown, and the two tables of packets have the counts of real runs,
  for up to 12 generations. A limit, the order of the `relay` lines or a search for obstacles doesn't
  make the large examples slow.
- Scenarios are read as described, and the links' losses and delays, `--until`, `--trace` and the exit
  codes work as described.

## Changing the program
`stet prove --thorough` checks the proofs, and `stet test --thorough --scripts` runs the tests and the
scripts in test/. NOTES.md has the rules that must always hold, and the choices that the spec left open.
The code is in src/, and each file begins by saying what it's for.

| Job | Modules, from the top down |
|-|-|
| Reading a scenario | scenario, lines, standard |
| The rules that a relay follows | relay, forwarding, translation, notices |
| Running the network | network, trace |
| How the run ended | coverage, mesh |
| The report and its reasons | report, gaps, lookback, routes, sketches, obstacles |
| The plan | plan, search, rollout, trial, holding, flood, catalog, covers |

The plain models are in model.tests, gaps.tests, route_model.tests, report.tests and plan_model.tests.
They're kept apart from the code that they check, so that one slip can't change both.
