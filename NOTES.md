# Notes

## Open questions about the spec
None.

## Rules that must always hold
1. A field marked for passing along survives byte for byte, whether or not the relays understand it.
2. A relay never acts on a notice with an essential field that it can't understand.
3. Receiving a stripped copy first never prevents a fuller copy from being forwarded.
4. An essential field is never silently lost, and nothing is changed or added unless a rule allows it.
5. A one-hop field never gets past a relay that doesn't renew it. If it isn't `renewed`, its value
   only reaches the author's neighbors, under any name.
6. Losses only delay a notice. In the end it gets wherever the relays' abilities and its hop limit let
   it go, hop by hop. So a copy that came the long way never shuts out one with more hops left.
7. The report accounts for all that a recipient missed, and only blames a relay for a field that it
   really doesn't understand.
8. If a recipient got a value that contradicts the author, the report's table shows that value in
   that recipient's row.
9. The table never shows a value that the relay didn't get.
10. A plan never does harm.
11. A plan tells the truth: a real run of its notices, with its relays upgraded first, meets the wants
    that it counts and leaves just the named relays without, whatever is lost.
12. No copy ever crosses more links than its notice's limit. Nothing restarts its count.
13. A notice with no limit goes, and is reported, as if there were no such thing as a limit.
14. A relay or link that's the only obstacle on a route within the limit is named for the relay that
    went without at its end, unless a copy that would do is already past it.

## Other rules
- A one-hop field goes one hop, unless it's `renewed`. Then each relay that understands it sends it one
  hop more, and the first that doesn't drops it.
- Forwarding is a way of acting on a notice. A relay that can't understand an essential field neither
  delivers the notice nor forwards it, so it has to be translated for that relay or go around it.
- An upgrade keeps a relay's memory: its notices, and what it has learned of its neighbors.
- A relay only translates for a neighbor that needs it, and only to one form. It never translates for
  itself or for those further on. So in a chain of versions 3, 2 and 1, where 2 understands an
  essential field but only 3 has the rule, version 1 never gets the notice.
- A translation is translated back if a rule allows it, so that the committee sees what its rules
  would do. With tables that lose detail, a relay can get the author's field with another value.
- Copies aren't merged, so a relay only acts on a copy that someone sent.
- A rule's two fields have to be of the same kind, so that none can make an essential field optional.
- A rule from a one-hop field that isn't `renewed` to one that is, is refused.
- A rule only runs in the direction that it's written. With a table, it only covers the listed values.
- A relay chains its rules. The shortest chain wins, and then the earlier rule.
- A translation never overwrites a field. If the author wrote that field too, the recipient gets both.
- A field that's translated and back again counts as a translation, even if its bytes are the same.
- A relay forwards each copy that no other of its copies makes redundant. The report's cells draw on
  all of a relay's copies. A copy that it refused doesn't count as one that it got.
- Under a hop limit, a copy is only redundant beside one that has as many hops left. So a relay may
  forward both a fuller copy and a stripped one that came a shorter way.
- `got it at` has a tick for a copy whose only news is more hops left, and `--trace` says that the relay
  acts on it.
- A contradiction is listed under the field that it was translated from, and not the one it contradicts.
- A translated copy floods too, even to relays that have the original, since it can go further.
- A relay keeps its notices for the whole run, so a neighbor that's upgraded later still gets them. It
  doesn't keep a copy that it refuses.
- A relay offers a neighbor nothing until that neighbor's hello has come. Hellos and offers are
  repeated until there's a receipt, one tick after the link's slowest round trip. The offers of one
  notice to a neighbor share a timer, as the hellos do, so a later one may be repeated sooner.
- A cut loses the packets that would arrive while it lasts. Nothing is sent over a cut link.
- A notice needs a name of its own, and its author has to understand all its fields when it's sent.
- Steps at the same tick happen in the order of their lines, and before that tick's packets arrive.
- A run goes on until nothing more can happen. The same scenario and seed give the same report.
- Versions, `unread` and blame are as of the end of the run. An essential field is never `unread`.
- A route with several obstacles may have just one of them named, or none, so upgrading a relay may
  uncover another. A newer relay is blamed like an older one, if its version has retired the field.
- An old relay is a route's only obstacle if the rest would be clear once it understood the fields that
  it's blamed for and the one that's wanted. It isn't imagined to have a later version's rules.
- A relay that drops or holds back a copy gets no added reason for another copy that can't reach it.
- A copy would do if it only has to wait to bring that recipient what it lacks. One that's still at the
  relay in the way isn't past it. The links after another obstacle don't count as waiting.
- Some routes that visit a relay twice count too, where a translation on the way is what gets through.
- The hop limit isn't given as a reason for a redundant copy, or where another of that relay's copies
  would bring what's lacking, but for a cut or a lack of time. If one copy has reached its limit and
  another is hindered, the old relays come first, then the limit, and then a cut link. The obstacles
  from further back follow.
- The author has no row, since it knows what it wrote. If only the author gets a contradiction, only
  `--trace` shows it, and a plan that causes it does no harm.
- A plan's relays are upgraded first if their neighbors have heard of it before a notice is sent. A
  neighbor that's going by an old hello may send a translation that the plan didn't count on.
- A one-hop field that isn't `renewed` is wanted by the author's neighbors, even over a cut link.
- A new contradiction is harm even if the recipient can't read it. One that it got before isn't new,
  even if it's now translated from another field.
- A notice that's left out of a plan stays out, even if the plan has its author understand it again.
  Its line stands where the notice does in the report's order.
- Versions, ticks and delays in a scenario go from 0 to 4,294,967,295.
