import ./notices { Field }
import ./samples { essential, flood, limited, names, one_hop, translated }
import ./translation { Rule }

fn able(understood: Str) -> Abilities { Abilities { understood: names(understood) } }

fn hello(upgrades: Size, understood: Str) -> Message {
  :hello(Hello { upgrades, understood: names(understood) })
}

fn packet(to: Str, message: Message) -> Packet { Packet { to, message } }

test "a relay repeats its hello until there's a receipt" {
  var relay = Relay(Frozen.of(able("text")))
  expect relay.handle(:link_up("mill")).packets == [packet("mill", hello(0, "text"))]
  expect relay.handle(:timeout("mill", :abilities)).packets == [packet("mill", hello(0, "text"))]

  _ = relay.handle(:arrival("mill", :hello_receipt(0)))
  expect relay.handle(:timeout("mill", :abilities)).packets.is_empty()
}

test "an upgrade is announced, and a receipt from before it doesn't count" {
  var relay = Relay(Frozen.of(able("text")))
  _ = relay.handle(:link_up("mill"))
  _ = relay.handle(:arrival("mill", :hello_receipt(0)))
  announcement = packet("mill", hello(1, "text area"))
  expect relay.handle(:upgrade(Frozen.of(able("text area")))).packets == [announcement]

  _ = relay.handle(:arrival("mill", :hello_receipt(0)))
  expect relay.handle(:timeout("mill", :abilities)).packets == [announcement]
}

test "a late hello gets a receipt, but doesn't undo a newer one" {
  var relay = Relay(Frozen.of(able("text")))
  _ = relay.handle(:arrival("mill", hello(1, "text area")))
  expect relay.handle(:arrival("mill", hello(0, "text"))).packets
    == [packet("mill", :hello_receipt(0))]
  expect relay.neighbors["mill"].hello?.understood == names("text area")
}

// A relay whose neighbors, "up" and "down", both understand these fields.
fn between(abilities: Abilities, understood: Str) -> Relay {
  var relay = Relay(Frozen.of(abilities))
  for name in ["up", "down"] {
    _ = relay.handle(:arrival(name, hello(0, understood)))
    _ = relay.handle(:arrival(name, :hello_receipt(0)))
  }

  relay
}

fn offer(fields: [Field], is_held: Bool = true) -> Message {
  :offer(Offer { contents: flood(fields), is_held })
}

fn receipt(fields: [Field]) -> Message { :receipt(flood(fields)) }

test "a notice is delivered once, and offered onward until there's a receipt" {
  var relay = between(able("text"), "text")
  fields = [essential("text")]
  expect relay.handle(:arrival("up", offer(fields))) == Reaction {
    packets: [packet("down", offer(fields)), packet("up", receipt(fields))],
    delivered: flood(fields),
  }

  expect relay.handle(:arrival("up", offer(fields)))
    == Reaction { packets: [packet("up", receipt(fields))] }
  expect relay.handle(:timeout("down", :notice("flood"))).packets == [packet("down", offer(fields))]

  _ = relay.handle(:arrival("down", receipt(fields)))
  expect relay.handle(:timeout("down", :notice("flood"))).packets.is_empty()
}

test "a fuller copy is forwarded after a stripped one, even back to the stripped one's sender" {
  var relay = between(Abilities { ..able("battery"), renewed: names("battery") }, "battery")
  _ = relay.handle(:arrival("up", offer([])))
  _ = relay.handle(:arrival("down", receipt([])))
  fuller = [one_hop("battery")]
  reaction = relay.handle(:arrival("side", offer(fuller)))
  expect reaction.delivered == flood(fuller)
  expect reaction.packets.has(packet("down", offer(fuller)))
  expect reaction.packets.has(packet("up", offer(fuller)))
}

test "a copy with an unfamiliar essential field is refused, and not kept" {
  var relay = between(able("text"), "text area")
  fields = [essential("area")]
  expect relay.handle(:arrival("up", offer(fields))) == Reaction { refused: flood(fields) }
  expect relay.held.notices().is_empty()
}

test "a notice waits for a neighbor's upgrade" {
  var relay = between(able("area"), "text")
  fields = [essential("area")]
  expect relay.handle(:publish(flood(fields))) == Reaction { delivered: flood(fields) }
  expect relay.handle(:arrival("down", hello(1, "area"))).packets
    == [packet("down", :hello_receipt(1)), packet("down", offer(fields))]
}

test "a relay that's rolled back stops forwarding what it no longer understands" {
  var relay = between(able("area"), "area")
  _ = relay.handle(:arrival("up", offer([essential("area")])))
  expect relay.handle(:upgrade(Frozen.of(able("text")))).packets
    .all(sent => sent.message is :hello(_))
  expect relay.handle(:timeout("down", :notice("flood"))).packets.is_empty()
}

test "a translation is sent back to the relay that made it, which may have a use for it" {
  zone = [translated(essential("zone"), "area")]
  var translator =
    between(Abilities { ..able("area zone"), rules: [Rule { from: "area", to: "zone" }] }, "zone")
  expect translator.handle(:publish(flood([essential("area")]))).packets
    .has(packet("down", offer(zone, false)))

  var relay = between(able("zone"), "area zone")
  expect relay.handle(:arrival("up", offer(zone, false))).packets.has(packet("up", offer(zone)))
}

// An offer and its receipt, on this hop of the three that are allowed.
fn offer_on(hop: Size) -> Message {
  :offer(Offer { contents: limited([], hop, 3), is_held: true })
}

fn receipt_on(hop: Size) -> Message { :receipt(limited([], hop, 3)) }

test "a copy at its limit is delivered, and is offered to nobody whatever happens next" {
  var relay = between(able(""), "")
  expect relay.handle(:arrival("up", offer_on(3)))
    == Reaction { packets: [packet("up", receipt_on(3))], delivered: limited([], 3, 3) }

  later: Event = each(
    :timeout("down", :notice("flood")),
    :link_up("down"),
    :upgrade(Frozen.of(able("text"))),
    :arrival("down", hello(1, "text")),
  )
  expect not relay.handle(later).packets.any(sent => sent.message is :offer(_))
}

test "a repeated offer has the same count" {
  var relay = between(able(""), "")
  expect relay.handle(:arrival("up", offer_on(1))).packets.has(packet("down", offer_on(2)))
  expect relay.handle(:timeout("down", :notice("flood"))).packets == [packet("down", offer_on(2))]
}

test "a copy that came a shorter way is offered again, until there's a receipt for that one" {
  var relay = between(able(""), "")
  _ = relay.handle(:arrival("up", offer_on(2)))
  expect relay.handle(:arrival("side", offer_on(1))).packets.has(packet("down", offer_on(2)))

  _ = relay.handle(:arrival("down", receipt_on(3)))
  expect relay.handle(:timeout("down", :notice("flood"))).packets == [packet("down", offer_on(2))]

  _ = relay.handle(:arrival("down", receipt_on(2)))
  expect relay.handle(:timeout("down", :notice("flood"))).packets.is_empty()
}
