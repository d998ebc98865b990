// Where a notice ends up if it's sent afresh. Losses and delays only change when a copy comes, so
// this has no packets or time. It takes each copy over each link, as a relay would send it.
import bitset { BitSet }
import ./forwarding { Hop }
import ./mesh { Mesh, RelayId, VersionId }
import ./notices { Field, HopLimit, NoticeCopy, max_hop_limit }
import ./numbering { number_in }
import ./rollout { Rollout }

// A copy's place in a flood's `copies`.
pub type CopyId = Size

// All that decides what a relay sends, apart from the neighbor's version.
data Sending { held: CopyId, sender: VersionId, is_author: Bool }

data Unsent { from: RelayId, held: CopyId, crossed: Size }

// How far one spread has come.
data Progress {
  versions: List<VersionId>,
  shelves: List<List<CopyId>>,
  offered: BitSet = BitSet(),  // has a place for each copy at each relay
}

fn Progress.new(versions: [VersionId], author: RelayId) -> Progress {
  var shelves = List.filled(versions.size, List<CopyId>())
  shelves[author].push(0)
  Progress { versions, shelves }
}

// The copies that one has been compared with, and those of them that it covers.
data Comparisons { compared: BitSet = BitSet(), covered: BitSet = BitSet() }

// One notice, which is spread again for each plan. The same copies and hops keep coming up, so each
// is only worked out once. Its copies have no hop counts, or there would be many more to work out.
pub type Flood {
  mesh: read Mesh,
  author: RelayId,
  limit: HopLimit,
  copies: Set<NoticeCopy> = Set(),  // all that have come up, beginning with the author's
  essentials: Set<List<Field>> = Set(),
  essentials_of: List<Size> = [],                // by copy, as a place in `essentials`
  adapted: Map<Sending, List<CopyId?>> = Map(),  // by the neighbor's version
  covering: List<Comparisons> = [],              // by copy
}

pub fn Flood.new(rollout: Rollout, author: RelayId, written: NoticeCopy) -> Flood {
  // No route is long enough to tell the highest limit from none.
  var flood = Flood { mesh: rollout.mesh, author, limit: written.hops?.limit else max_hop_limit }
  _ = flood.id_of(NoticeCopy { ..written, hops: none })
  flood
}

pub fn Flood.copies_of(self, ids: [CopyId]) -> List<NoticeCopy> {
  ids.map(id => @copies.key_at(id))
}

// The fullest copies that each relay holds once all has settled, if they're on these versions.
pub fn Flood.spread(edit self, versions: [VersionId]) -> List<List<CopyId>> {
  @spread_fullest_first(versions) else @spread_hop_by_hop(versions)
}

// Fuller copies go first, so that those they cover don't have to go at all. That lets one that came
// the long way shut out one with more hops left, which only matters if the limit then stops a copy.
// In that case it returns none.
fn Flood.spread_fullest_first(edit self, versions: [VersionId]) -> List<List<CopyId>>? {
  var progress = Progress(versions, @author), news = List<(RelayId, CopyId)>()
  var by_field_count: List<Deque<Unsent>> = [Deque()]
  by_field_count[0].push_back(Unsent { from: @author, held: 0, crossed: 0 })
  while edit by_field_count.last() is some(fullest) {
    some(Unsent { from, held, crossed }) = fullest.pop_front() else {
      by_field_count.pop()
      continue
    }

    // A fuller copy has taken its place, and goes at least as far.
    if not progress.shelves[from].has(held) { continue }
    @send(edit progress, from, held, edit news)
    if crossed == @limit and not news.is_empty() { return none }
    for (to, sent) in news {
      field_count = @copies.key_at(sent).fields.size
      while by_field_count.size <= field_count { by_field_count.push(Deque()) }
      by_field_count[field_count].push_back(Unsent { from: to, held: sent, crossed: crossed + 1 })
    }

    news.clear()
  }

  progress.shelves
}

// Each round crosses one more link, so no copy has more hops left than those that came before it.
fn Flood.spread_hop_by_hop(edit self, versions: [VersionId]) -> List<List<CopyId>> {
  var progress = Progress(versions, @author), news: List<(RelayId, CopyId)> = [(@author, 0)]
  for _ in 0..@limit {
    if news.is_empty() { break }
    for (from, held) in replace(edit news, []) { @send(edit progress, from, held, edit news) }
    news.retain(((relay, held)) => progress.shelves[relay].has(held))
  }

  progress.shelves
}

// Offers a copy to each of a relay's neighbors, and adds what they shelve to `news`.
fn Flood.send(
  edit self,
  edit progress: Progress,
  from: RelayId,
  held: CopyId,
  edit news: List<(RelayId, CopyId)>,
) {
  versions = progress.versions
  sending = Sending { held, sender: versions[from], is_author: from == @author }
  if not @adapted.has(sending) { @adapt(sending) }
  by_receiver = @adapted[sending]
  for exit in @mesh.exits[from] {
    to = exit.to
    sent = by_receiver[versions[to]] else continue
    if not progress.offered.add(sent * versions.size + to) { continue }
    if @shelve(edit progress.shelves[to], sent) { news.push((to, sent)) }
  }
}

fn Flood.adapt(edit self, sending: Sending) {
  @adapted[sending] = @mesh.abilities.map(receiver => {
    hop = Hop {
      sender: @mesh.abilities[sending.sender],
      is_author: sending.is_author,
      receiver: receiver.understood,
    }

    @id_of(try hop.adapt(@copies.key_at(sending.held)))
  })
}

// Copies with the same fields get the same number, whatever the fields' order.
fn Flood.id_of(edit self, take held: NoticeCopy) -> CopyId {
  held.fields.sort_by(field => (field.original_name(), field.name[..], field.value[..]))
  id = number_in(edit @copies, held)
  if id == @covering.size {
    essentials = held.fields.filter(field => field.kind == :essential)
    @covering.push(Comparisons {})
    @essentials_of.push(number_in(edit @essentials, essentials))
  }

  id
}

// Does what `Shelf.add` does, for numbered copies.
fn Flood.shelve(edit self, edit shelf: List<CopyId>, arrived: CopyId) -> Bool {
  if shelf.any(held => @covers(held, arrived)) { return false }
  shelf.retain(held => not @covers(arrived, held))
  shelf.push(arrived)
  true
}

fn Flood.covers(edit self, cover: CopyId, other: CopyId) -> Bool {
  // This quickly rules out most pairs.
  if @essentials_of[cover] != @essentials_of[other] { return false }
  edit known = @covering[cover]
  if known.compared.add(other) and @copies.key_at(cover).covers(@copies.key_at(other)) {
    known.covered.add(other)
  }

  known.covered.has(other)
}
