// Where a notice ends up if it's sent afresh. Losses and delays only change when a copy comes, so
// this has no packets or time. It takes each copy over each link, as a relay would send it.
import ./forwarding { Hop }
import ./mesh { Mesh, RelayId, VersionId, place_in }
import ./notices { NoticeCopy }

// A copy's place in a flood's `copies`.
pub type CopyId = Size

// All that decides what a relay sends to a neighbor.
data Crossing { held: CopyId, sender: VersionId, is_author: Bool, receiver: VersionId }

// One notice, which is spread again for each plan. The same copies and hops keep coming up, so each
// is only worked out once.
pub type Flood {
  mesh: read Mesh,
  author: RelayId,
  copies: Set<NoticeCopy>,  // all that have come up, beginning with the author's
  adapted: Map<Crossing, CopyId?> = Map(),
  covering: Map<(CopyId, CopyId), Bool> = Map(),
}

pub fn Flood.new(mesh: Mesh, author: RelayId, written: NoticeCopy) -> Flood {
  Flood { mesh, author, copies: Set.of([written]) }
}

pub fn Flood.copies_of(self, ids: [CopyId]) -> List<NoticeCopy> {
  ids.map(id => @copies.key_at(id))
}

// The fullest copies that each relay holds once all has settled, if they're on these versions.
pub fn Flood.spread(edit self, versions: [VersionId]) -> List<List<CopyId>> {
  var shelves = List.filled(versions.size, List<CopyId>()), unsent = Deque<(RelayId, CopyId)>()
  shelves[@author].push(0)
  unsent.push_back((@author, 0))
  while unsent.pop_front() is some((from, held)) {
    // A fuller copy has taken its place, and goes at least as far.
    if not shelves[from].has(held) { continue }
    for to in @mesh.neighbors[from] {
      crossing = Crossing {
        held,
        sender: versions[from],
        is_author: from == @author,
        receiver: versions[to],
      }

      sent = @adapt(crossing) else continue
      if @shelve(edit shelves[to], sent) { unsent.push_back((to, sent)) }
    }
  }

  shelves
}

fn Flood.adapt(edit self, crossing: Crossing) -> CopyId? {
  @adapted.get_or_insert_by(crossing, () => {
    hop = Hop {
      sender: @mesh.abilities[crossing.sender],
      is_author: crossing.is_author,
      receiver: @mesh.understood(crossing.receiver),
    }

    sent = try hop.adapt(@copies.key_at(crossing.held))
    @copies.add(sent)
    place_in(@copies, sent)
  })
}

// Does what `Shelf.add` does, for numbered copies.
fn Flood.shelve(edit self, edit shelf: List<CopyId>, arrived: CopyId) -> Bool {
  if shelf.has(arrived) or shelf.any(held => @covers(held, arrived)) { return false }
  shelf.retain(held => not @covers(arrived, held))
  shelf.push(arrived)
  true
}

fn Flood.covers(edit self, cover: CopyId, other: CopyId) -> Bool {
  @covering.get_or_insert_by(
    (cover, other),
    () => @copies.key_at(cover).covers(@copies.key_at(other)),
  )
}
