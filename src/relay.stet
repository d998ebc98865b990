// The rules that each relay follows. A relay only knows its own abilities and what messages have
// told it. It's given one event at a time, and answers with the packets to send.
import ./forwarding { Abilities, Hop, can_act_on, knows_essentials }
import ./notices { NoticeCopy, Shelf }

// `upgrades` counts how often the sender has changed, so that a late hello can't undo a newer one.
pub data Hello { upgrades: Size, understood: Set<Text> }

// `is_held` says that the sender has no use for this copy in return. It may well have a use for a
// translation that it made, which can go where the original can't.
pub data Offer { contents: NoticeCopy, is_held: Bool }

pub type Message = hello(Hello) | hello_receipt(upgrades: Size) | offer(Offer) | receipt(NoticeCopy)
pub data Packet { to: Text, message: Message }

// What a message that needs a receipt is about.
pub type Topic = abilities | notice(Text)

// If a message has a topic, its sender needs a `timeout` on that topic once a receipt is overdue.
pub fn Message.topic(self) -> Topic? {
  match self {
    :hello(_) => :abilities
    :offer(offer) => :notice(offer.contents.notice)
    :hello_receipt(_) | :receipt(_) => none
  }
}

pub type Event =
  | link_up(neighbor: Text)
  | upgrade(Frozen<Abilities>)
  | publish(NoticeCopy)
  | arrival(neighbor: Text, message: Message)
  | timeout(neighbor: Text, topic: Topic)

pub data Reaction {
  packets: List<Packet> = [],
  delivered: NoticeCopy? = none,  // a copy that the relay acts on, which brings it something new
  refused: NoticeCopy? = none,    // a copy with an essential field that it can't understand
}

type Neighbor {
  hello: Hello? = none,  // the newest that it has sent
  knows_my_abilities: Bool = false,
  confirmed: Shelf = Shelf.new(),  // the copies that it has said it holds
}

pub type Relay {
  pub readonly abilities: Frozen<Abilities>,
  upgrades: Size = 0,
  neighbors: Map<Text, Neighbor> = Map(),
  held: Shelf = Shelf.new(),
  authored: Set<Text> = Set(),
}

pub fn Relay.new(abilities: Frozen<Abilities>) -> Relay { Relay { abilities } }

pub fn Relay.handle(edit self, event: Event) -> Reaction {
  // A relay only delivers the copy that it was just given, and only if it understands every
  // essential field.
  claim if result.delivered is some(delivered) {
    event.brings(delivered) and knows_essentials(@abilities.understood, delivered.fields)
  }

  // It only holds copies that it has delivered, and all that it offers is faithful to one of them.
  claim @holds_at_most(old @held, result.delivered)
  claim @are_faithful(result.packets)

  // Whatever came first, a copy that brings something new is delivered and goes to each neighbor.
  claim every arrived: NoticeCopy {
    if event.brings(arrived)
        and knows_essentials(@abilities.understood, arrived.fields)
        and not (old @held).covers(arrived) {
      result.delivered == arrived and @held.has(arrived) and @serves_all(arrived, result.packets)
    }
  }

  // It's offered again at each timeout, until that neighbor has confirmed a copy that's as full.
  claim if event is :timeout(to, :notice(notice)) {
    every held in @held.copies(notice) { @serves(to, held, result.packets) }
  }

  // All that was waiting goes out when a link comes up, or when either end has changed.
  claim every name, _ in @neighbors {
    if (old self).is_reopened(name, event) { @catches_up(name, result.packets) }
  }

  // A neighbor is never forgotten.
  claim every name: Text {
    if (old @neighbors).has(name) or (event is :link_up(linked) and linked == name) {
      @neighbors.has(name)
    }
  }

  // Only the neighbor itself can confirm a copy, and its word is never forgotten.
  claim every name: Text, other: NoticeCopy {
    @is_confirmed(name, other)
      == ((old self).is_confirmed(name, other) or event.confirms(name, other))
  }

  // All that it says of itself is true. Above all, it only confirms what it holds, since anything
  // more would shut out a fuller copy for good.
  claim @are_truthful(result.packets)

  // Each offer that it can understand gets a receipt, even a repeated one, so that retries end.
  claim if event is :arrival(from, :offer(offer))
      and knows_essentials(@abilities.understood, offer.contents.fields) {
    any packet in result.packets {
      packet.to == from and packet.message.confirms(offer.contents)
    }
  }

  // Only an upgrade changes what it understands, and each one makes its hello newer.
  claim identical(@abilities, if event is :upgrade(new) { new } else { old @abilities })
  claim @upgrades == old @upgrades + if event is :upgrade(_) { 1 } else { 0 }

  // It goes by each neighbor's newest hello, in whatever order they come.
  claim every name: Text {
    if event is :arrival(from, :hello(hello)) and from == name and (old self).is_news(name, hello) {
      identical(@hello_from(name), hello)
    } else {
      identical(@hello_from(name), (old self).hello_from(name))
    }
  }

  // Each hello gets a receipt, and only a receipt for its own newest hello counts.
  claim if event is :arrival(from, :hello(hello)) {
    any packet in result.packets { packet.to == from and packet.message.answers(hello.upgrades) }
  }

  claim every name: Text {
    @is_known_to(name) == match event {
      :upgrade(_) => false
      :arrival(from, message) =>
        (old self).is_known_to(name) or (from == name and message.answers(@upgrades))
      else => (old self).is_known_to(name)
    }
  }

  // Until that receipt comes, it says hello at each chance.
  claim every name, _ in @neighbors {
    if event.calls_for_hello(name) { @greets(name, result.packets) }
  }

  // A relay is the author of just what it has published.
  claim every notice: Text {
    @authored.has(notice)
      == ((old @authored).has(notice) or (event is :publish(written) and written.notice == notice))
  }

  // A copy is never forgotten, unless it's for a fuller one.
  claim every other: NoticeCopy {
    if (old @held).covers(other) { @held.covers(other) }
  }

  match event {
    :link_up(neighbor) => {
      _ = @neighbors.get_or_insert(neighbor, Neighbor {})
      Reaction { packets: @all_due(neighbor) }
    }
    :upgrade(abilities) => @upgrade(abilities)
    :publish(written) => {
      @authored.add(written.notice)
      @accept(written)
    }
    :arrival(from, :hello(hello)) => @learn(from, hello)
    :arrival(from, :hello_receipt(upgrades)) => {
      edit neighbor = @neighbors.get_or_insert(from, Neighbor {})
      if upgrades == @upgrades { neighbor.knows_my_abilities = true }
      Reaction {}
    }
    :arrival(from, :offer(offer)) => @receive(from, offer)
    :arrival(from, :receipt(received)) => {
      @confirm(from, received)
      Reaction {}
    }
    :timeout(neighbor, :abilities) => Reaction { packets: @hello_due(neighbor) }
    :timeout(neighbor, :notice(notice)) => Reaction { packets: @offers_due(neighbor, notice) }
  }
}

// The new version may renew or translate fields that the old one couldn't.
fn Relay.upgrade(edit self, abilities: Frozen<Abilities>) -> Reaction {
  @abilities = abilities
  @upgrades += 1
  for _, edit neighbor in @neighbors { neighbor.knows_my_abilities = false }
  Reaction { packets: @neighbors.keys().flat_map(name => @all_due(name)) }
}

// Even a stale hello gets a receipt, since the last receipt may have been lost.
fn Relay.learn(edit self, from: Str, hello: Hello) -> Reaction {
  receipt = Packet { to: from, message: :hello_receipt(hello.upgrades) }
  edit neighbor = @neighbors.get_or_insert(from, Neighbor {})
  if neighbor.hello is some(known) and known.upgrades >= hello.upgrades {
    return Reaction { packets: [receipt] }
  }

  neighbor.hello = hello
  Reaction { packets: [receipt] + @all_offers_due(from) }
}

// A refused copy gets no receipt. Its sender is going by an old hello, and will adapt the copy
// again when the new one gets through.
fn Relay.receive(edit self, from: Str, offer: Offer) -> Reaction {
  if offer.is_held { @confirm(from, offer.contents) }
  var reaction = @accept(offer.contents)
  if reaction.refused is none {
    reaction.packets.push(Packet { to: from, message: :receipt(offer.contents) })
  }

  reaction
}

fn Relay.confirm(edit self, from: Str, received: NoticeCopy) {
  @neighbors.get_or_insert(from, Neighbor {}).confirmed.add(received)
}

fn Relay.accept(edit self, arrived: NoticeCopy) -> Reaction {
  claim @are_faithful(result.packets) and @are_truthful(result.packets)
  claim if result.delivered is not none { @serves_all(arrived, result.packets) }

  if not can_act_on(arrived, @abilities.understood) { return Reaction { refused: arrived } }
  if not @held.add(arrived) { return Reaction {} }
  packets = @neighbors.keys().filter_map(name => @offer_due(name, arrived))
  Reaction { packets, delivered: arrived }
}

fn Relay.all_due(self, to: Str) -> List<Packet> {
  claim @are_faithful(result) and @are_truthful(result)
  claim @greets(to, result) and @catches_up(to, result)

  @hello_due(to) + @all_offers_due(to)
}

fn Relay.hello_due(self, to: Str) -> List<Packet> {
  if @neighbors.get(to) is some(neighbor) and neighbor.knows_my_abilities { return [] }
  hello = Hello { upgrades: @upgrades, understood: @abilities.understood }
  [Packet { to, message: :hello(hello) }]
}

fn Relay.all_offers_due(self, to: Str) -> List<Packet> {
  claim @are_faithful(result) and @are_truthful(result)
  claim @catches_up(to, result)

  @held.notices().flat_map(notice => @offers_due(to, notice))
}

fn Relay.offers_due(self, to: Str, notice: Str) -> List<Packet> {
  claim @are_faithful(result) and @are_truthful(result)
  claim every held in @held.copies(notice) { @serves(to, held, result) }

  @held.copies(notice).filter_map(held => @offer_due(to, held))
}

// Every offer is made here. Nothing is offered to a neighbor until its hello has come.
fn Relay.offer_due(self, to: Str, held: NoticeCopy) -> Packet? {
  claim if result is some(packet) { @is_offer_of(held, packet) and packet.to == to }
  claim if result is some(packet) { @is_truthful(packet) }
  claim if result is none { @needs_no_offer(to, held) }

  neighbor = try @neighbors.get(to)
  hello = try neighbor.hello
  hop = Hop {
    sender: @abilities.value,
    is_author: @authored.has(held.notice),
    receiver: hello.understood,
  }

  contents = try hop.adapt(held)
  if neighbor.confirmed.covers(contents) { return none }
  Packet { to, message: :offer(Offer { contents, is_held: @held.covers(contents) }) }
}

// The terms that the claims above use.

spec fn Event.brings(self, given: NoticeCopy) -> Bool {
  match self {
    :publish(written) => written == given
    :arrival(_, :offer(offer)) => offer.contents == given
    else => false
  }
}

// Whether the message says that its sender has no use for this copy.
spec fn Message.confirms(self, other: NoticeCopy) -> Bool {
  match self {
    :receipt(received) => received.covers(other)
    :offer(offer) => offer.is_held and offer.contents.covers(other)
    :hello(_) | :hello_receipt(_) => false
  }
}

spec fn Event.confirms(self, name: Str, other: NoticeCopy) -> Bool {
  self is :arrival(from, message) and from == name and message.confirms(other)
}

spec fn Relay.is_truthful(self, packet: Packet) -> Bool {
  match packet.message {
    :hello(hello) =>
      hello.upgrades == @upgrades and identical(hello.understood, @abilities.understood)
    :hello_receipt(upgrades) => @hello_from(packet.to) is some(known) and known.upgrades >= upgrades
    :offer(_) | :receipt(_) => every other: NoticeCopy {
      if packet.message.confirms(other) { @held.covers(other) }
    }
  }
}

spec fn Relay.are_truthful(self, packets: [Packet]) -> Bool {
  every packet in packets { @is_truthful(packet) }
}

spec fn Relay.is_confirmed(self, name: Str, other: NoticeCopy) -> Bool {
  @neighbors.get(name) is some(neighbor) and neighbor.confirmed.covers(other)
}

spec fn Relay.holds_at_most(self, before: Shelf, delivered: NoticeCopy?) -> Bool {
  every held: NoticeCopy {
    if @held.has(held) { before.has(held) or delivered == held }
  }
}

spec fn Relay.hop(self, hello: Hello, held: NoticeCopy) -> Hop {
  Hop {
    sender: @abilities.value,
    is_author: @authored.has(held.notice),
    receiver: hello.understood,
  }
}

spec fn Relay.is_offer_of(self, held: NoticeCopy, packet: Packet) -> Bool {
  packet.message is :offer(offer)
    and @neighbors.get(packet.to) is some(neighbor)
    and neighbor.hello is some(hello)
    and @hop(hello, held).is_faithful(held, offer.contents)
}

spec fn Relay.are_faithful(self, packets: [Packet]) -> Bool {
  every packet in packets {
    if packet.message is :offer(offer) {
      any held in @held.copies(offer.contents.notice) { @is_offer_of(held, packet) }
    }
  }
}

// The only excuses for not offering a copy: the neighbor hasn't said hello, the copy is at its hop
// limit, one end can't understand it even with a translation, or the neighbor has confirmed all
// that it would get.
spec fn Relay.needs_no_offer(self, to: Str, held: NoticeCopy) -> Bool {
  neighbor = @neighbors.get(to) else return true
  hello = neighbor.hello else return true
  hop = @hop(hello, held)
  not hop.can_cross(held) or any sent: NoticeCopy {
    hop.is_faithful(held, sent) and neighbor.confirmed.covers(sent)
  }
}

spec fn Relay.serves(self, to: Str, held: NoticeCopy, packets: [Packet]) -> Bool {
  @needs_no_offer(to, held)
    or any packet in packets { packet.to == to and @is_offer_of(held, packet) }
}

spec fn Relay.serves_all(self, held: NoticeCopy, packets: [Packet]) -> Bool {
  every name, _ in @neighbors { @serves(name, held, packets) }
}

// Whether the neighbor is served with every copy of every notice that's held.
spec fn Relay.catches_up(self, to: Str, packets: [Packet]) -> Bool {
  every held: NoticeCopy {
    if @held.has(held) { @serves(to, held, packets) }
  }
}

// Whether the event may open the way to a neighbor for a copy that couldn't go before.
spec fn Relay.is_reopened(self, name: Str, event: Event) -> Bool {
  match event {
    :link_up(neighbor) => neighbor == name
    :upgrade(_) => true
    :arrival(from, :hello(hello)) => from == name and @is_news(name, hello)
    else => false
  }
}

spec fn Relay.hello_from(self, name: Str) -> Hello? {
  neighbor = try @neighbors.get(name)
  neighbor.hello
}

// Whether this hello is newer than any that the neighbor has sent before.
spec fn Relay.is_news(self, name: Str, hello: Hello) -> Bool {
  known = @hello_from(name) else return true
  hello.upgrades > known.upgrades
}

spec fn Message.answers(self, upgrades: Size) -> Bool {
  self is :hello_receipt(answered) and answered == upgrades
}

// Whether the neighbor has said that it knows what this relay understands now.
spec fn Relay.is_known_to(self, name: Str) -> Bool {
  @neighbors.get(name) is some(neighbor) and neighbor.knows_my_abilities
}

spec fn Event.calls_for_hello(self, name: Str) -> Bool {
  match self {
    :link_up(neighbor) | :timeout(neighbor, :abilities) => neighbor == name
    :upgrade(_) => true
    else => false
  }
}

spec fn Relay.greets(self, to: Str, packets: [Packet]) -> Bool {
  @is_known_to(to) or any packet in packets { packet.to == to and packet.message is :hello(_) }
}
