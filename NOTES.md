# Notes

## Open questions about the spec
None.

## Rules that must always hold
1. A field marked for passing along survives byte for byte, whether or not the relays understand it.
2. A relay never acts on a notice with an essential field that it can't understand. Forwarding is a
   way of acting on it.
3. Receiving a stripped copy first never prevents a fuller copy from being forwarded.
4. An essential field is never silently lost, and nothing is changed or added unless a rule allows it.
5. A one-hop field never gets past a relay that doesn't renew it. If it isn't `renewed`, its value
   only reaches the author's neighbors, under any name.
6. Losses only delay a notice. In the end it gets wherever the relays' abilities and its hop limit let
   it go, hop by hop. So a copy that came the long way never shuts out one with more hops left.
7. No copy ever crosses more links than its notice's limit. Nothing restarts its count.
8. The report accounts for all that a recipient missed, and only blames a relay for a field that it
   really doesn't understand. It names each relay or link that's the only obstacle on a route to that
   recipient within the limit, unless a copy that would do is already past it.
9. A recipient's row shows each value that it got that contradicts the author, and no value that it
   didn't get.
10. A plan never does harm, and it tells the truth. Once its relays are upgraded and their neighbors
    have heard of it, a real run of its notices meets the wants that it counts and leaves just the
    named relays without, whatever is lost.

## Other rules
These are the ones that neither SPEC.md nor README.md gives.

### Scenarios and runs
- Versions, ticks and delays go from 0 to 4,294,967,295.
- A notice needs a name of its own, and its author has to understand all its fields when it's sent.
- Steps at the same tick happen in the order of their lines, and before that tick's packets arrive.
- A cut loses the packets that would arrive while it lasts. Nothing is sent over a cut link.
- A run goes on until nothing more can happen. The same scenario and seed give the same report.

### Relays
- A relay keeps its notices and what it has learned of its neighbors for the whole run, even through
  an upgrade. A copy that it refuses isn't kept, and doesn't count as one that it got.
- A relay offers a neighbor nothing until that neighbor's hello has come. A hello or an offer times
  out one tick after the link's slowest round trip. The offers of one notice to a neighbor share a
  timer, as the hellos do, so a later one may be repeated sooner.

### Translations
- A rule only runs in the direction that it's written. With a table, it only covers the listed values.
- A relay only translates for a neighbor that needs it, and only to one field. It never translates for
  itself or for those further on. So in a chain of versions 3, 2 and 1, where 2 understands an
  essential field but only 3 has the rule, version 1 never gets the notice.
- A translation never overwrites a field. If the author wrote that field too, the recipient gets both.
- A translated copy floods too, even to relays that have the original, since it can go further.
- A translation is translated back if a rule allows it, so that the committee sees what its rules
  would do. The result still counts as a translation, even if its bytes are the author's.

### The report
- Versions and `unread` are as of the end of the run. An essential field is never `unread`.
- A newer relay is blamed like an older one, if its version has retired the field.
- A route with several obstacles may have just one of them named, or none, so upgrading a relay may
  uncover another. A route that visits a relay twice can count, where a translation on the way is what
  gets through.
- An old relay is a route's only obstacle if the rest would be clear once it understood the fields that
  it's blamed for and the one that's wanted. It isn't imagined to have a later version's rules.
- A copy would do if it only has to wait to bring that recipient what it lacks. One that's still at the
  relay in the way isn't past it. The links after another obstacle don't count as waiting.
- A relay that drops or holds back a copy gets no added reason for another copy that can't reach it.
- The hop limit isn't given as a reason for a redundant copy, or where another of that relay's copies
  would bring what's lacking, but for a cut or a lack of time. If one copy has reached its limit and
  another is hindered, the old relays come first, then the limit, and then a cut link.

### Plans
- A one-hop field that isn't `renewed` is wanted by the author's neighbors, even over a cut link.
- A new contradiction is harm even if the recipient can't read it, but not if only the author gets it.
  One that the recipient got before isn't new, even if it's now translated from another field.
- A notice that's left out of a plan stays out, even if the plan has its author understand it again.
  Its line stands where the notice does in the report's order.
