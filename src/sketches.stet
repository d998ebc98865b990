// Imagines what a copy would become on a link, even if an old relay is in its way. It works with
// sketches, which are copies with just the essential fields and the wanted one. No other field
// decides where a copy can go, and without them there are far fewer copies to follow.
import ./forwarding { Hop }
import ./mesh { RelayId, VersionId }
import ./notices { NoticeCopy }
import ./numbering { number_in }
import ./obstacles { Inquiry, Obstacle }

// A sketch's place in a sketcher's `sketches`.
pub type SketchId = Size

// A real or imagined copy at a relay. If that relay is the route's obstacle, it's excused, and
// passes the copy on as if it understood it.
pub data CopyAt { relay: RelayId, sketch: SketchId, is_excused: Bool = false }

// All that decides what a sketch becomes on a link.
data Crossing {
  sketch: SketchId,
  sender: VersionId,
  is_excused: Bool,
  is_author: Bool,
  receiver: VersionId,
}

pub type Sketcher {
  inquiry: read Inquiry,
  sketches: Set<NoticeCopy> = Set(),
  crossings: Map<Crossing, SketchId?> = Map(),  // those that have been worked out
}

pub fn Sketcher.new(inquiry: Inquiry) -> Sketcher { Sketcher { inquiry } }

// Returns none if the copy doesn't have what's wanted.
pub fn Sketcher.sketch_of(edit self, held: NoticeCopy) -> SketchId? {
  if not @inquiry.is_wanted(held) { return none }
  fields = held.fields.filter(field => field.kind == :essential or field == @inquiry.wanted)
  number_in(edit @sketches, NoticeCopy { notice: held.notice, fields })
}

// Takes a copy to a neighbor, even over a cut link. Returns none if an old relay is in the way.
pub fn Sketcher.cross(edit self, from: CopyAt, to: RelayId) -> CopyAt? {
  versions = @inquiry.mesh.versions
  crossing = Crossing {
    sketch: from.sketch,
    sender: versions[from.relay],
    is_excused: from.is_excused,
    is_author: from.relay == @inquiry.author,
    receiver: versions[to],
  }

  if @crossings.get(crossing) is some(known) { return CopyAt { relay: to, sketch: try known } }
  sketch = if @adapt(from, to) is some(sent) { @sketch_of(sent) } else { none }
  @crossings[crossing] = sketch
  CopyAt { relay: to, sketch: try sketch }
}

fn Sketcher.adapt(self, from: CopyAt, to: RelayId) -> NoticeCopy? {
  (hop, held) = (@inquiry.hop(from.relay, to), @sketches.key_at(from.sketch))
  if not from.is_excused { return hop.adapt(held) }
  var sender = copy hop.sender
  sender.understood.extend(held.fields.map(field => field.name))
  if @inquiry.wanted is some(field) { sender.renewed.add(field.name) }
  Hop { ..hop, sender }.adapt(held)
}

// The blame that a real copy runs into on its way to this relay.
pub fn Sketcher.faults(self, real: CopyAt, to: RelayId) -> List<Obstacle> {
  @inquiry.old_relays(real.relay, to, @sketches.key_at(real.sketch))
}

// What a relay would be sent, if it understood the fields that it's blamed for.
pub fn Sketcher.enter_excused(edit self, real: CopyAt, to: RelayId, faults: [Obstacle]) -> CopyAt {
  hop = @inquiry.hop(real.relay, to)
  var understood = copy hop.receiver
  for fault in faults {
    if fault is :old_relay(blame) { understood.add(blame.field) }
  }

  sent = Hop { ..hop, receiver: understood }.adapt(@sketches.key_at(real.sketch))
    else panic("every field that stops a copy is blamed")
  sketch = @sketch_of(sent) else panic("a wanted field that doesn't cross is blamed")
  CopyAt { relay: to, sketch, is_excused: true }
}
