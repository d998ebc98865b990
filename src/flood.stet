// Where a notice ends up if it's sent afresh. Losses and delays only change when a copy comes, so
// this has no packets or time. It takes each copy over each link, as a relay would send it.
import ./forwarding { Hop }
import ./mesh { Mesh, RelayId, VersionId, place_in }
import ./notices { Field, NoticeCopy }

// A copy's place in a flood's `copies`.
pub type CopyId = Size

// All that decides what a relay sends, apart from the neighbor's version.
data Sending { held: CopyId, sender: VersionId, is_author: Bool }

// `crossed` is 0 if there's no hop limit.
data Unsent { from: RelayId, held: CopyId, crossed: Size, field_count: Size }

// Copies with the most hops left go first, and then fuller ones, so that those they cover don't
// have to go at all.
fn goes_first(a: Unsent, b: Unsent) -> Bool {
  if a.crossed == b.crossed { a.field_count > b.field_count } else { a.crossed < b.crossed }
}

// One notice, which is spread again for each plan. The same copies and hops keep coming up, so each
// is only worked out once.
pub type Flood {
  mesh: read Mesh,
  author: RelayId,
  copies: Set<NoticeCopy> = Set(),  // all that have come up, beginning with the author's
  essentials: Set<List<Field>> = Set(),
  essentials_of: List<Size> = [],                // by copy, as a place in `essentials`
  adapted: Map<Sending, List<CopyId?>> = Map(),  // by the neighbor's version
  covering: Map<(CopyId, CopyId), Bool> = Map(),
}

pub fn Flood.new(mesh: Mesh, author: RelayId, written: NoticeCopy) -> Flood {
  var flood = Flood { mesh, author }
  _ = flood.id_of(written)
  flood
}

pub fn Flood.copies_of(self, ids: [CopyId]) -> List<NoticeCopy> {
  ids.map(id => @copies.key_at(id))
}

// The fullest copies that each relay holds once all has settled, if they're on these versions.
pub fn Flood.spread(edit self, versions: [VersionId]) -> List<List<CopyId>> {
  var shelves = List.filled(versions.size, List<CopyId>())
  shelves[@author].push(0)
  var offered = copy shelves, unsent = Heap<Unsent>()
  unsent.push(@unsent(@author, 0), goes_first)
  while unsent.pop(goes_first) is some(Unsent { from, held, .. }) {
    // A fuller copy has taken its place, and goes at least as far.
    if not shelves[from].has(held) { continue }
    sending = Sending { held, sender: versions[from], is_author: from == @author }
    if not @adapted.has(sending) { @adapt(sending) }
    by_receiver = @adapted[sending]
    for to in @mesh.neighbors[from] {
      sent = by_receiver[versions[to]] else continue
      if offered[to].has(sent) { continue }
      offered[to].push(sent)
      if @shelve(edit shelves[to], sent) { unsent.push(@unsent(to, sent), goes_first) }
    }
  }

  shelves
}

fn Flood.unsent(self, from: RelayId, held: CopyId) -> Unsent {
  contents = @copies.key_at(held)
  Unsent { from, held, crossed: contents.hops?.crossed else 0, field_count: contents.fields.size }
}

fn Flood.adapt(edit self, sending: Sending) {
  @adapted[sending] = @mesh.abilities.map(receiver => {
    hop = Hop {
      sender: @mesh.abilities[sending.sender],
      is_author: sending.is_author,
      receiver: receiver.understood,
    }

    @id_of(try hop.adapt(@copies.key_at(sending.held)))
  })
}

// Copies with the same fields and hop count get the same number, whatever the fields' order.
fn Flood.id_of(edit self, take held: NoticeCopy) -> CopyId {
  held.fields.sort_by(field => (field.original_name(), field.name[..], field.value[..]))
  if @copies.add(held) {
    essentials = held.fields.filter(field => field.kind == :essential)
    @essentials.add(essentials)
    @essentials_of.push(place_in(@essentials, essentials))
  }

  place_in(@copies, held)
}

// Does what `Shelf.add` does, for numbered copies.
fn Flood.shelve(edit self, edit shelf: List<CopyId>, arrived: CopyId) -> Bool {
  if shelf.any(held => @covers(held, arrived)) { return false }
  shelf.retain(held => not @covers(arrived, held))
  shelf.push(arrived)
  true
}

fn Flood.covers(edit self, cover: CopyId, other: CopyId) -> Bool {
  // This quickly rules out most pairs.
  if @essentials_of[cover] != @essentials_of[other] { return false }
  @covering.get_or_insert_by(
    (cover, other),
    () => @copies.key_at(cover).covers(@copies.key_at(other)),
  )
}
