// Notices as they travel between relays, and what it means for one copy to be fuller than another.

// What a relay has to do with a field that it doesn't understand.
pub table Kind | word: Str {
  essential    | "essential"
  pass_along   | "pass-along"
  one_hop      | "one-hop"
}

// The kind travels with the field, since an old relay can't look it up in a later standard.
pub data Field { name: Text, kind: Kind, value: List<u8>, translated_from: Text? = none }

// The name of the field that the author wrote, however often it has been translated since.
pub fn Field.original_name(self) -> Str {
  if @translated_from is some(name) { name } else { @name }
}

pub const max_hop_limit = 4_294_967_295  // This limit is promised in README.md.

pub type HopLimit = Int where 1 <= it <= max_hop_limit

// The links that a copy has crossed since its author wrote it. In an offer, that includes the link
// that the offer is crossing.
pub data HopCount { crossed: Size = 0, limit: HopLimit } where crossed <= limit

pub fn HopCount.left(self) -> Size { @limit - @crossed }

// One form of a notice. Copies that took different routes may have different fields and counts.
// A notice with no hop limit has no count, so its copies only differ in their fields.
pub data NoticeCopy { notice: Text, fields: List<Field>, hops: HopCount? = none }

pub fn NoticeCopy.is_at_limit(self) -> Bool { @hops is some(hops) and hops.left() == 0 }

// Whether this copy may cross as many more links as the other.
fn NoticeCopy.goes_as_far(self, other: NoticeCopy) -> Bool {
  own = @hops else return true
  other.hops is some(hops) and own.left() >= hops.left()
}

// Whether this copy has a field of the same name, with other bytes.
pub fn NoticeCopy.is_contradicted_by(self, form: Field) -> Bool {
  @fields.any(own => own.name == form.name and own.value != form.value)
}

// Whether whoever has this copy has no use for the other. More fields aren't enough for that, since
// an extra essential field or the hop limit may stop this copy where the other would get through.
pub fn NoticeCopy.covers(self, other: NoticeCopy) -> Bool {
  claim if result {
    every field in other.fields { @fields.has(field) }
  }

  // A copy that came the long way never stands in for one that came a shorter way.
  claim if @hops is some(own) and other.hops is some(hops) and own.limit == hops.limit {
    if own.crossed > hops.crossed { not result }
  }

  // A copy with the same fields is covered, in any order, or duplicates would flood forever.
  claim if @notice == other.notice and Set.of(@fields) == Set.of(other.fields) {
    match (@hops, other.hops) {
      (none, none) => result
      (some(own), some(hops)) => result or own.limit != hops.limit or own.crossed > hops.crossed
      else => true
    }
  }

  @notice == other.notice
    and @goes_as_far(other)
    and other.fields.all(field => @fields.has(field))
    and @fields.all(field => field.kind != :essential or other.fields.has(field))
}

// The fullest copies of each notice that someone has. Duplicates are told by their contents and not
// by the notice's name, or a stripped copy would shut out a fuller one.
pub type Shelf { by_notice: Map<Text, List<NoticeCopy>> = Map() }
  claim every notice, copies in @by_notice {
    every held in copies { held.notice == notice }
  }

pub fn Shelf.new() -> Shelf { Shelf {} }

pub fn Shelf.notices(self) -> List<Text> { @by_notice.keys() }

pub fn Shelf.copies(self, notice: Str) -> [NoticeCopy] {
  if @by_notice.get(notice) is some(copies) { copies } else { [] }
}

pub fn Shelf.covers(self, wanted: NoticeCopy) -> Bool {
  // Only a copy with every one of its fields can make another seem old.
  claim if result {
    any held in @copies(wanted.notice) {
      every field in wanted.fields { held.fields.has(field) }
    }
  }

  is_covered(wanted, @copies(wanted.notice))
}

// Under a hop limit, a shelf keeps many stripped copies beside the fuller ones that came a longer
// way. Their size rules them out, which is much quicker than comparing their fields.
fn is_covered(wanted: NoticeCopy, copies: [NoticeCopy]) -> Bool {
  claim result == any held in copies { held.covers(wanted) }

  // For a single copy, looking for repeats would cost as much as it saves.
  fields = wanted.fields
  min_size = if copies.size > 1 and has_no_repeats(fields) { fields.size } else { 0 }
  prove every held in copies {
    if held.covers(wanted) { held.fields.size >= min_size }
  } by {
    if min_size > 0 and held.covers(wanted) { pigeonhole(fields, field => field, held.fields) }
  }

  copies.any(held => held.fields.size >= min_size and held.covers(wanted))
}

fn has_no_repeats(fields: [Field]) -> Bool {
  claim if result { fields.all_distinct(field => field) }

  for at, field in fields {
    if fields[..at].has(field) { return false }
  }

  true
}

pub spec fn Shelf.has(self, wanted: NoticeCopy) -> Bool { @copies(wanted.notice).has(wanted) }

// Returns whether the copy was news. It then takes the place of those that it covers.
pub fn Shelf.add(edit self, arrived: NoticeCopy) -> ignorable Bool {
  claim result == not (old self).covers(arrived)

  // Nothing is forgotten, and nothing else is taken to have arrived.
  claim every other: NoticeCopy {
    @covers(other) == ((old self).covers(other) or arrived.covers(other))
  }

  // A copy is kept exactly as it arrived.
  claim if result { @has(arrived) } else { identical(self, old self) }
  claim every other: NoticeCopy {
    if @has(other) { other == arrived or (old self).has(other) }
  }

  if @covers(arrived) { return false }
  edit copies = @by_notice.get_or_insert(arrived.notice, [])
  copies.retain(held => not arrived.covers(held))
  copies.push(arrived)
  true
}
