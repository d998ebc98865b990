// What the committee has defined, and what follows for each version. Relays never see this.
import ./forwarding { Abilities }
import ./notices { Kind }
import ./translation { Rule }

pub type Version = u32

// The versions from `first` to `last`, or with no `last`, all the later ones.
pub data Span { first: Version, last: Version? }

pub data Versions { spans: List<Span> }

pub fn Versions.has(self, version: Version) -> Bool {
  @spans.any(span => span.first <= version and not (span.last is some(last) and version > last))
}

pub data Definition { kind: Kind, understood_by: Versions, is_renewed: Bool = false }
pub data Translation { rule: Rule, known_to: Versions }

pub data Standard { fields: Map<Text, Definition> = Map(), translations: List<Translation> = [] }

pub fn Standard.abilities(self, version: Version) -> Abilities {
  // A version understands just the fields that list it, and can't renew any other.
  claim every name: Text {
    result.understood.has(name)
      == (@fields.get(name) is some(field) and field.understood_by.has(version))
  }

  claim every name in result.renewed { result.understood.has(name) and @fields[name].is_renewed }

  var understood = Set<Text>(), renewed = Set<Text>()
  for name, field in @fields {
    if not field.understood_by.has(version) { continue }
    understood.add(name)
    if field.is_renewed { renewed.add(name) }
  }

  known = @translations.filter(translation => translation.known_to.has(version))
  Abilities { understood, renewed, rules: known.map(translation => translation.rule) }
}
