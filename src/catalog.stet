// Numbers the copies of one notice, and remembers what each becomes on a hop. A plan spreads a
// notice thousands of times, and the same copies and hops keep coming up. These copies have no hop
// counts, or there would be many more of them.
import ./forwarding { Hop }
import ./mesh { Mesh, VersionId }
import ./notices { Field, NoticeCopy }
import ./numbering { number_in }

// These are places in a catalog's `copies` and `adapted`.
pub type CopyId = Size
pub type SendingId = Size

// A catalog begins with this one.
pub const authors_copy: CopyId = 0

// All that decides what a relay sends, apart from the neighbor's version.
pub data Sending { held: CopyId, sender: VersionId, is_author: Bool }

pub type Catalog {
  mesh: read Mesh,
  pub readonly copies: Set<NoticeCopy> = Set(),
  essentials: Set<List<Field>> = Set(),
  essentials_of: List<Size> = [],  // by copy, as a place in `essentials`
  sendings: Map<Sending, SendingId> = Map(),
  pub readonly adapted: List<List<CopyId?>> = [],  // by sending, and then the neighbor's version
}

pub fn Catalog.new(mesh: Mesh, written: NoticeCopy) -> Catalog {
  var catalog = Catalog { mesh }
  _ = catalog.id_of(NoticeCopy { ..written, hops: none })
  catalog
}

pub fn Catalog.copy_of(self, id: CopyId) -> read NoticeCopy { @copies.key_at(id) }

pub fn Catalog.have_same_essentials(self, a: CopyId, b: CopyId) -> Bool {
  @essentials_of[a] == @essentials_of[b]
}

// Works out what a neighbor on each version is sent, unless that's in `adapted` already.
pub fn Catalog.adapt(edit self, sending: Sending) -> SendingId {
  if @sendings.get(sending) is some(known) { return known }
  by_receiver: List<CopyId?> = @mesh.abilities.map(receiver => {
    hop = Hop {
      sender: @mesh.abilities[sending.sender],
      is_author: sending.is_author,
      receiver: receiver.understood,
    }

    @id_of(try hop.adapt(@copy_of(sending.held)))
  })

  id = @adapted.size
  @adapted.push(by_receiver)
  @sendings[sending] = id
  id
}

// Copies with the same fields get the same number, whatever the fields' order.
fn Catalog.id_of(edit self, take held: NoticeCopy) -> CopyId {
  held.fields.sort_by(field => (field.original_name(), field.name[..], field.value[..]))
  id = number_in(edit @copies, held)
  if id == @essentials_of.size {
    essentials = held.fields.filter(field => field.kind == :essential)
    @essentials_of.push(number_in(edit @essentials, essentials))
  }

  id
}
