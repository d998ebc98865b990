// Remembers which of a catalog's copies cover which, so that each pair is only compared once.
import bitset { BitSet }
import ./catalog { Catalog, CopyId }

// The copies that one has been compared with, and those of them that it covers.
data Comparisons { compared: BitSet = BitSet(), covered: BitSet = BitSet() }

pub type Covers { by_copy: List<Comparisons> = [] }

pub fn Covers.new() -> Covers { Covers {} }

// Does what `Shelf.add` does, for numbered copies.
pub fn Covers.shelve(
  edit self,
  catalog: Catalog,
  edit shelf: List<CopyId>,
  arrived: CopyId,
) -> Bool {
  while @by_copy.size < catalog.copies.size { @by_copy.push(Comparisons {}) }
  if shelf.any(held => @covers(catalog, held, arrived)) { return false }
  shelf.retain(held => not @covers(catalog, arrived, held))
  shelf.push(arrived)
  true
}

fn Covers.covers(edit self, catalog: Catalog, cover: CopyId, other: CopyId) -> Bool {
  // This quickly rules out most pairs.
  if not catalog.have_same_essentials(cover, other) { return false }
  edit known = @by_copy[cover]
  if not known.compared.has(other) {
    known.compared.add(other)
    if catalog.copy_of(cover).covers(catalog.copy_of(other)) { known.covered.add(other) }
  }

  known.covered.has(other)
}
