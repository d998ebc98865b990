# Notes

## Open questions about the spec
- **Does a relay that understands a one-hop field pass it on?** The spec only says "meant for one
  hop". Here it doesn't, unless the committee declares the field `renewed`. Then each relay that
  understands the field sends it one hop more, and the first that doesn't drops it.
- **Is forwarding a way of acting on a notice?** Here it is, which is the safer reading. A relay that
  can't understand an essential field neither delivers the notice nor forwards it, so the notice has
  to be translated for that relay or go around it.
- **Does an upgrade erase a relay's memory?** Here it doesn't. The relay keeps its notices, and what
  it has learned of its neighbors.

## Rules that must always hold
1. A field marked for passing along survives byte for byte, whether or not the relays understand it.
2. A relay never acts on a notice with an essential field that it can't understand.
3. Receiving a stripped copy first never prevents a fuller copy from being forwarded.
4. An essential field is never silently lost, and nothing is changed or added unless a rule allows it.
5. A one-hop field never gets past a relay that doesn't renew it.
6. Losses only delay a notice. In the end it gets wherever the relays' abilities let it go.
7. The report accounts for all that a recipient missed, and only blames a relay for a field that it
   really doesn't understand.
