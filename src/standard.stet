// What the committee has defined, and what follows for each version. Relays never see this.
import ./forwarding { Abilities }
import ./notices { Field, Kind }
import ./translation { Rule, Steps, is_translation, leads_to }

pub type Version = u32

// The versions from `first` to `last`, or with no `last`, all the later ones.
pub data Span { first: Version, last: Version? }

pub data Versions { spans: List<Span> }

pub fn Versions.has(self, version: Version) -> Bool {
  claim result == any span in @spans { span.first <= version <= (span.last else version) }

  @spans.any(span => span.first <= version and not (span.last is some(last) and version > last))
}

pub data Definition { kind: Kind, understood_by: Versions, is_renewed: Bool = false }
pub data Translation { rule: Rule, known_to: Versions }

pub type Standard {
  pub readonly fields: Map<Text, Definition> = Map(),
  pub readonly translations: List<Translation> = [],
}
  claim every translation in @translations { is_harmless(translation.rule, @fields) }

// Whether relays treat what the rule makes as the field was meant to be treated. It's of the same
// kind, and only renewed if the field is.
pub spec fn is_harmless(rule: Rule, fields: Map<Text, Definition>) -> Bool {
  fields.get(rule.from) is some(from)
    and fields.get(rule.to) is some(to)
    and from.kind == to.kind
    and (from.is_renewed or not to.is_renewed)
}

pub fn Standard.new() -> Standard { Standard {} }

pub fn Standard.define(edit self, name: Str, definition: Definition) {
  proved require not @fields.has(name)

  @fields[name] = definition
}

pub fn Standard.add_translation(edit self, take translation: Translation) {
  proved require is_harmless(translation.rule, @fields)

  @translations.push(translation)
}

pub fn Standard.abilities(self, version: Version) -> Abilities {
  // A version understands just the fields that list it.
  claim every name: Text {
    result.understood.has(name)
      == (@fields.get(name) is some(field) and field.understood_by.has(version))
  }

  // It renews just those of them that are declared so.
  claim every name: Text {
    result.renewed.has(name) == (result.understood.has(name) and @fields[name].is_renewed)
  }

  // It has just the rules that list it.
  claim every translation in @translations {
    if translation.known_to.has(version) { result.rules.has(translation.rule) }
  }

  claim every rule in result.rules {
    any translation in @translations {
      translation.known_to.has(version) and translation.rule == rule
    }
  }

  var understood = Set<Text>(), renewed = Set<Text>()
  for name, field in @fields {
    if not field.understood_by.has(version) { continue }
    understood.add(name)
    if field.is_renewed { renewed.add(name) }
  }

  known = @translations.filter(translation => translation.known_to.has(version))
  Abilities { understood, renewed, rules: known.map(translation => translation.rule) }
}

// A one-hop value that isn't renewed gets no second hop under another name. Whichever version
// translates it, and by whatever chain of rules, no version renews what it becomes.
pub proof fn a_translation_goes_no_further(
  standard: Standard,
  translator: Version,
  receiver: Version,
  field: Field,
  restated: Field,
) {
  require not standard.is_renewed(field.name)
  claim if is_translation(standard.abilities(translator).rules, field, restated) {
    not standard.abilities(receiver).renewed.has(restated.name)
  }

  rules = standard.abilities(translator).rules
  prove every steps: Steps {
    if leads_to(rules, field, restated, steps.count) { not standard.is_renewed(restated.name) }
  } by {
    chains_stay_unrenewed(standard, rules, field, restated, steps.count)
  }
}

pub spec fn Standard.is_renewed(self, name: Str) -> Bool {
  @fields.get(name) is some(field) and field.is_renewed
}

proof fn chains_stay_unrenewed(
  standard: Standard,
  rules: [Rule],
  field: Field,
  last: Field,
  count: Int,
) {
  require every rule in rules { is_harmless(rule, standard.fields) }
  require not standard.is_renewed(field.name)
  claim if leads_to(rules, field, last, count) { not standard.is_renewed(last.name) }
  decreases count

  if count > 0 {
    prove every before: Field {
      if leads_to(rules, field, before, count - 1) { not standard.is_renewed(before.name) }
    } by {
      chains_stay_unrenewed(standard, rules, field, before, count - 1)
    }
  }
}
