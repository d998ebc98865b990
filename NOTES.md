# Notes

## Open questions about the spec
- **Does a relay that understands a one-hop field pass it on?** The spec only says "meant for one
  hop". Here it doesn't, unless the committee declares the field `renewed`. Then each relay that
  understands the field sends it one hop more, and the first that doesn't drops it.
- **Is forwarding a way of acting on a notice?** Here it is, which is the safer reading. A relay that
  can't understand an essential field neither delivers the notice nor forwards it, so the notice has
  to be translated for that relay or go around it.
- **Does an upgrade erase a relay's memory?** Here it doesn't. The relay keeps its notices, and what
  it has learned of its neighbors.
- **Should a relay translate for those further on, or for itself?** Here it only translates for a
  neighbor that needs it, and only to one form. So in a chain of versions 3, 2 and 1, where 2
  understands an essential field but only 3 has the rule, version 1 never gets the notice. Nor does a
  rule help a relay to read what it's offered. Flooding every translation would reach more relays, for
  more packets.
- **Should a translation be translated back?** Here it is, if a rule allows it. So with tables that
  lose detail, a relay can get a pass-along field intact and, beside it, the same field with another
  value, marked as a translation. The report just says `intact`. A relay could leave that one out.
- **How many versions may each lack a different field?** Copies aren't merged, so each such version
  can double them. A hub with 10 such neighbors, each needing its own translation, sends 42,000 packets
  for one notice, and each one more makes the run about 5 times as slow. Generations that only add
  fields don't do this. Merging copies would help, but a relay would act on a copy that nobody sent.

## Rules that must always hold
1. A field marked for passing along survives byte for byte, whether or not the relays understand it.
2. A relay never acts on a notice with an essential field that it can't understand.
3. Receiving a stripped copy first never prevents a fuller copy from being forwarded.
4. An essential field is never silently lost, and nothing is changed or added unless a rule allows it.
5. A one-hop field never gets past a relay that doesn't renew it. If it isn't `renewed`, its value
   only reaches the author's neighbors, under any name.
6. Losses only delay a notice. In the end it gets wherever the relays' abilities let it go, hop by hop.
7. The report accounts for all that a recipient missed, and only blames a relay for a field that it
   really doesn't understand.

## Other rules
- A rule's two fields have to be of the same kind, so that none can make an essential field optional.
- A rule from a one-hop field that isn't `renewed` to one that is, is refused.
- A rule only runs in the direction that it's written. With a table, it only covers the listed values.
- A relay chains its rules. The shortest chain wins, and then the earlier rule.
- A translation never overwrites a field. If the author wrote that field too, the recipient gets both.
- A field that's translated and back again counts as a translation, even if its bytes are the same.
- A relay forwards each copy that no other of its copies makes redundant. The report shows the best of
  each field from all of a relay's copies.
- A translated copy floods too, even to relays that have the original, since it can go further.
- A relay keeps its notices for the whole run, so a neighbor that's upgraded later still gets them. It
  doesn't keep a copy that it refuses.
- A relay offers a neighbor nothing until that neighbor's hello has come. Hellos and offers are
  repeated until there's a receipt, one tick after the link's slowest round trip. The offers of one
  notice to a neighbor share a timer, as the hellos do, so a later one may be repeated sooner.
- A cut loses the packets that would arrive while it lasts. Nothing is sent over a cut link.
- A notice needs a name of its own, and its author has to understand all its fields when it's sent.
- Steps at the same tick happen in the order of their lines, and before that tick's packets arrive.
- A run goes on until nothing more can happen. The same scenario and seed give the same report.
- Versions, `unread` and blame are as of the end of the run. An essential field is never `unread`.
- The report names the first obstacle on each route, so upgrading that relay may uncover another. A
  newer relay is blamed like an older one, if its version has retired the field.
- Versions, ticks and delays in a scenario go from 0 to 4,294,967,295.
