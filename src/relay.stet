// The rules that each relay follows. A relay only knows its own abilities and what messages have
// told it. It's given one event at a time, and answers with the packets to send.
import ./forwarding { Abilities }

// `upgrades` counts how often the sender has changed, so that a late hello can't undo a newer one.
pub data Hello { upgrades: Size, understood: Set<Text> }

pub type Message = hello(Hello) | hello_receipt(upgrades: Size)

pub data Packet { to: Text, message: Message }

// What a message that needs a receipt is about.
pub type Topic = abilities

// If a message has a topic, its sender needs a `timeout` on that topic once a receipt is overdue.
pub fn Message.topic(self) -> Topic? {
  match self {
    :hello(_) => :abilities
    :hello_receipt(_) => none
  }
}

pub type Event =
  | link_up(neighbor: Text)
  | upgrade(Abilities)
  | arrival(neighbor: Text, message: Message)
  | timeout(neighbor: Text, topic: Topic)

pub data Reaction { packets: List<Packet> = [] }

type Neighbor {
  hello: Hello? = none,  // the newest that it has sent
  knows_my_abilities: Bool = false,
}

pub type Relay {
  pub readonly abilities: Abilities,
  upgrades: Size = 0,
  neighbors: Map<Text, Neighbor> = Map(),
}

pub fn Relay.new(abilities: Abilities) -> Relay { Relay { abilities } }

pub fn Relay.handle(edit self, event: Event) -> Reaction {
  match event {
    :link_up(neighbor) => {
      _ = @neighbors.get_or_insert(neighbor, Neighbor {})
      Reaction { packets: @hello_due(neighbor) }
    }
    :upgrade(abilities) => @upgrade(abilities)
    :arrival(neighbor, :hello(hello)) => @learn(neighbor, hello)
    :arrival(neighbor, :hello_receipt(upgrades)) => {
      if upgrades == @upgrades {
        @neighbors.get_or_insert(neighbor, Neighbor {}).knows_my_abilities = true
      }

      Reaction {}
    }
    :timeout(neighbor, :abilities) => Reaction { packets: @hello_due(neighbor) }
  }
}

fn Relay.upgrade(edit self, abilities: Abilities) -> Reaction {
  @abilities = abilities
  @upgrades += 1
  for _, edit neighbor in @neighbors { neighbor.knows_my_abilities = false }
  Reaction { packets: @neighbors.keys().flat_map(name => @hello_due(name)) }
}

// Even a stale hello gets a receipt, since the last receipt may have been lost.
fn Relay.learn(edit self, from: Str, hello: Hello) -> Reaction {
  edit neighbor = @neighbors.get_or_insert(from, Neighbor {})
  is_stale = neighbor.hello is some(known) and known.upgrades >= hello.upgrades
  if not is_stale { neighbor.hello = hello }
  Reaction { packets: [Packet { to: from, message: :hello_receipt(hello.upgrades) }] }
}

fn Relay.hello_due(self, to: Str) -> List<Packet> {
  if @neighbors.get(to) is some(neighbor) and neighbor.knows_my_abilities { return [] }
  hello = Hello { upgrades: @upgrades, understood: @abilities.understood }
  [Packet { to, message: :hello(hello) }]
}
