// Short ways for tests to write fields, copies and networks.
import ./notices { Field, HopCount, HopLimit, NoticeCopy }

pub fn essential(name: Str, value: [u8] = "") -> Field { Field { name, kind: :essential, value } }

pub fn pass_along(name: Str, value: [u8] = "") -> Field { Field { name, kind: :pass_along, value } }

pub fn one_hop(name: Str, value: [u8] = "") -> Field { Field { name, kind: :one_hop, value } }

// A copy of the notice called "flood".
pub fn flood(fields: [Field]) -> NoticeCopy { NoticeCopy { notice: "flood", fields } }

// The same under a hop limit, once it has crossed some links.
pub fn limited(fields: [Field], crossed: Size, limit: HopLimit) -> NoticeCopy {
  NoticeCopy { ..flood(fields), hops: HopCount { crossed, limit } }
}

// The set of these words, as in `names("text area")`.
pub fn names(words: Str) -> Set<Text> { Set.of(words.words().map(word => copy word)) }

pub fn translated(field: Field, from: Str) -> Field { Field { ..field, translated_from: from } }

// A scenario's lines for two routes from town to farm. The short one is by way of mill, which is on
// version 1, and the others are all on this version.
//
//   town ------ mill ------ farm
//     '--- ridge --- school --'
pub fn detour(version: Int, delay_to_mill: Int = 1) -> Text {
  """
    relay town version {version}
    relay mill version 1
    relay ridge version {version}
    relay school version {version}
    relay farm version {version}
    link town mill delay {delay_to_mill}
    link mill farm
    link town ridge
    link ridge school
    link school farm
    """
}
