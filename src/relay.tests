import ./samples { names }

fn able(understood: Str) -> Abilities { Abilities { understood: names(understood) } }

fn hello(upgrades: Size, understood: Str) -> Message {
  :hello(Hello { upgrades, understood: names(understood) })
}

fn packet(to: Str, message: Message) -> Packet { Packet { to, message } }

test "a relay repeats its hello until there's a receipt" {
  var relay = Relay(able("text"))
  expect relay.handle(:link_up("mill")).packets == [packet("mill", hello(0, "text"))]
  expect relay.handle(:timeout("mill", :abilities)).packets == [packet("mill", hello(0, "text"))]

  _ = relay.handle(:arrival("mill", :hello_receipt(0)))
  expect relay.handle(:timeout("mill", :abilities)).packets.is_empty()
}

test "an upgrade is announced, and a receipt from before it doesn't count" {
  var relay = Relay(able("text"))
  _ = relay.handle(:link_up("mill"))
  _ = relay.handle(:arrival("mill", :hello_receipt(0)))
  announcement = packet("mill", hello(1, "text area"))
  expect relay.handle(:upgrade(able("text area"))).packets == [announcement]

  _ = relay.handle(:arrival("mill", :hello_receipt(0)))
  expect relay.handle(:timeout("mill", :abilities)).packets == [announcement]
}

test "a late hello gets a receipt, but doesn't undo a newer one" {
  var relay = Relay(able("text"))
  _ = relay.handle(:arrival("mill", hello(1, "text area")))
  expect relay.handle(:arrival("mill", hello(0, "text"))).packets
    == [packet("mill", :hello_receipt(0))]
  expect relay.neighbors["mill"].hello?.understood == names("text area")
}
