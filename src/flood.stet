// Where a notice ends up if it's sent afresh. Losses and delays only change when a copy comes, so
// this has no packets or time. It takes each copy over each link, as a relay would send it.
import bitset { BitSet }
import ./catalog { Catalog, CopyId, Sending, authors_copy }
import ./covers { Covers }
import ./mesh { Mesh, RelayId, VersionId }
import ./notices { HopLimit, NoticeCopy, max_hop_limit }
import ./rollout { Rollout }

// One notice, which is spread again for each plan.
pub type Flood {
  mesh: read Mesh,
  author: RelayId,
  limit: HopLimit,
  catalog: Catalog,
  covers: Covers = Covers(),
}

pub fn Flood.new(rollout: Rollout, author: RelayId, written: NoticeCopy) -> Flood {
  // No route is long enough to tell the highest limit from none.
  limit = written.hops?.limit else max_hop_limit
  Flood { mesh: rollout.mesh, author, limit, catalog: Catalog(rollout.mesh, written) }
}

pub fn Flood.copies_of(self, ids: [CopyId]) -> List<NoticeCopy> {
  ids.map(id => @catalog.copy_of(id))
}

// The fullest copies that each relay holds once all has settled, if they're on these versions.
// Going hop by hop is always right. The other way only saves time, and gives up where it might be
// wrong.
pub fn Flood.spread(edit self, versions: [VersionId]) -> List<List<CopyId>> {
  @spread_fullest_first(versions) else @spread_hop_by_hop(versions)
}

// Each round crosses one more link, so no copy has more hops left than those that came before it.
fn Flood.spread_hop_by_hop(edit self, versions: [VersionId]) -> List<List<CopyId>> {
  var progress = Progress(versions, @author)
  var news: List<(RelayId, CopyId)> = [(@author, authors_copy)]
  for _ in 0..@limit {
    if news.is_empty() { break }
    for (from, held) in replace(edit news, []) { @send(edit progress, from, held, edit news) }
    news.retain(((relay, held)) => progress.shelves[relay].has(held))
  }

  progress.shelves
}

// Fuller copies go first, so that those they cover don't have to go at all. That lets one that came
// the long way shut out one with more hops left, which only matters if the limit then stops a copy.
// In that case it returns none.
fn Flood.spread_fullest_first(edit self, versions: [VersionId]) -> List<List<CopyId>>? {
  var progress = Progress(versions, @author), news = List<(RelayId, CopyId)>()
  var backlog = Backlog {}
  backlog.push(@catalog, Unsent { from: @author, held: authors_copy, crossed: 0 })
  while backlog.pop_fullest() is some(Unsent { from, held, crossed }) {
    // A fuller copy has taken its place, and goes at least as far.
    if not progress.shelves[from].has(held) { continue }
    @send(edit progress, from, held, edit news)
    if crossed == @limit and not news.is_empty() { return none }
    for (to, sent) in news {
      backlog.push(@catalog, Unsent { from: to, held: sent, crossed: crossed + 1 })
    }

    news.clear()
  }

  progress.shelves
}

// Offers a copy to each of a relay's neighbors, and adds what they shelve to `news`.
fn Flood.send(
  edit self,
  edit progress: Progress,
  from: RelayId,
  held: CopyId,
  edit news: List<(RelayId, CopyId)>,
) {
  versions = progress.versions
  sending = @catalog.adapt(Sending { held, sender: versions[from], is_author: from == @author })
  by_receiver = @catalog.adapted[sending]
  for exit in @mesh.exits[from] {
    to = exit.to
    sent = by_receiver[versions[to]] else continue
    if progress.offers.has(sent, to) { continue }
    progress.offers.add(sent, to)
    if @covers.shelve(@catalog, edit progress.shelves[to], sent) { news.push((to, sent)) }
  }
}

// How far one spread has come.
data Progress { versions: List<VersionId>, shelves: List<List<CopyId>>, offers: Offers }

fn Progress.new(versions: [VersionId], author: RelayId) -> Progress {
  var shelves = List.filled(versions.size, List<CopyId>())
  shelves[author].push(authors_copy)
  Progress { versions, shelves, offers: Offers { relay_count: versions.size } }
}

// Which copies each relay has been offered, as a table with a row for each copy and a column
// for each relay.
type Offers { relay_count: Size, cells: BitSet = BitSet() }

fn Offers.cell(self, offered: CopyId, to: RelayId) -> Size { offered * @relay_count + to }

fn Offers.has(self, offered: CopyId, to: RelayId) -> Bool { @cells.has(@cell(offered, to)) }

fn Offers.add(edit self, offered: CopyId, to: RelayId) { @cells.add(@cell(offered, to)) }

data Unsent { from: RelayId, held: CopyId, crossed: Size }

// The copies that have yet to be sent on. Of those with as many fields, the oldest goes first.
type Backlog { by_field_count: List<Deque<Unsent>> = [] }

fn Backlog.push(edit self, catalog: Catalog, unsent: Unsent) {
  field_count = catalog.copy_of(unsent.held).fields.size
  while @by_field_count.size <= field_count { @by_field_count.push(Deque()) }
  @by_field_count[field_count].push_back(unsent)
}

fn Backlog.pop_fullest(edit self) -> Unsent? {
  while edit @by_field_count.last() is some(fullest) {
    if fullest.pop_front() is some(unsent) { return unsent }
    @by_field_count.pop()
  }

  none
}
