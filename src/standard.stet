// What the committee has defined, and what follows for each version. Relays never see this.
import ./forwarding { Abilities }
import ./notices { Kind }
import ./translation { Rule }

pub type Version = u32

// The versions from `first` to `last`, or with no `last`, all the later ones.
pub data Span { first: Version, last: Version? }

pub data Versions { spans: List<Span> }

pub fn Versions.has(self, version: Version) -> Bool {
  claim result == any span in @spans { span.first <= version <= (span.last else version) }

  @spans.any(span => span.first <= version and not (span.last is some(last) and version > last))
}

pub data Definition { kind: Kind, understood_by: Versions, is_renewed: Bool = false }
pub data Translation { rule: Rule, known_to: Versions }

pub data Standard { fields: Map<Text, Definition> = Map(), translations: List<Translation> = [] }

pub fn Standard.abilities(self, version: Version) -> Abilities {
  // A version understands just the fields that list it.
  claim every name: Text {
    result.understood.has(name)
      == (@fields.get(name) is some(field) and field.understood_by.has(version))
  }

  // It renews just those of them that are declared so.
  claim every name: Text {
    result.renewed.has(name) == (result.understood.has(name) and @fields[name].is_renewed)
  }

  // It has just the rules that list it.
  claim every translation in @translations {
    if translation.known_to.has(version) { result.rules.has(translation.rule) }
  }

  claim every rule in result.rules {
    any translation in @translations {
      translation.known_to.has(version) and translation.rule == rule
    }
  }

  var understood = Set<Text>(), renewed = Set<Text>()
  for name, field in @fields {
    if not field.understood_by.has(version) { continue }
    understood.add(name)
    if field.is_renewed { renewed.add(name) }
  }

  known = @translations.filter(translation => translation.known_to.has(version))
  Abilities { understood, renewed, rules: known.map(translation => translation.rule) }
}
