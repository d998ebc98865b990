// Rules that restate a field as another, for a neighbor that doesn't understand the first.
import ./notices { Field }

// With no table of values, a rule only changes the field's name. With one, it only applies to the
// values that are listed.
pub data Rule { from: Text, to: Text, values: Map<List<u8>, List<u8>> = Map() }

fn Rule.apply(self, field: Field) -> Field? {
  claim (result is not none)
    == (field.name == @from and (@values.is_empty() or @values.has(field.value)))
  claim if result is some(restated) {
    restated.name == @to and restated.value == (@values.get(field.value) else field.value)
  }

  if field.name != @from { return none }
  value = if @values.is_empty() { field.value } else { try @values.get(field.value) }
  Field { name: @to, kind: field.kind, value, translated_from: field.original_name() }
}

pub spec data Steps { count: Int }

// Whether a chain of this many rules turns one field into the other.
pub spec fn leads_to(rules: [Rule], first: Field, last: Field, count: Int) -> Bool {
  if count <= 0 { return first == last }
  any before: Field {
    leads_to(rules, first, before, count - 1) and any rule in rules { rule.apply(before) == last }
  }
}

// Whether the rules allow one field to be sent for the other.
pub spec fn is_translation(rules: [Rule], field: Field, restated: Field) -> Bool {
  opaque  // Few proofs need the chain, and it slows the rest down.
  restated.kind == field.kind
    and restated.translated_from == field.original_name()
    and any steps: Steps { leads_to(rules, field, restated, steps.count) }
}

// Whether some chain of rules, however long, restates the field as one that's understood.
pub spec fn can_translate(rules: [Rule], field: Field, understood: Set<Text>) -> Bool {
  any restated: Field {
    is_translation(rules, field, restated) and understood.has(restated.name)
  }
}

// Restates the field as one that's understood, by the shortest chain of rules that does it. The
// earlier rule wins a tie.
pub fn translate(field: Field, rules: [Rule], understood: Set<Text>) -> Field? {
  claim if result is some(restated) {
    understood.has(restated.name) and is_translation(rules, field, restated)
  }

  // An unfamiliar field is translated whenever the rules allow it.
  claim if not understood.has(field.name) {
    (result is not none) == can_translate(rules, field, understood)
  }

  // Rules may form a cycle, so each form is only tried once.
  var forms: List<Field> = [field], tried: Size = 0
  while tried < forms.size {
    invariant every form in forms { form == field or is_translation(rules, field, form) }
    invariant every form in forms { form == field or not understood.has(form.name) }

    // When every form has been tried, no rule leads out of them.
    invariant every at in 0..tried { has_next_forms(forms, rules, forms[at]) }

    form = forms[tried]
    for done, rule in rules {
      invariant has_next_forms(forms, rules[..done], form)

      restated = rule.apply(form) else continue
      proof one_more_step(rules, field, form, rule, restated)
      if understood.has(restated.name) { return restated }
      forms.push_unique(restated)
    }

    tried += 1
  }

  proof no_other_translations(rules, field, forms)
  none
}

// Whether the list has all that one rule can make of this form.
spec fn has_next_forms(forms: [Field], rules: [Rule], form: Field) -> Bool {
  every rule in rules {
    if rule.apply(form) is some(restated) { forms.has(restated) }
  }
}

// Once no rule adds to the forms, they include every translation.
proof fn no_other_translations(rules: [Rule], field: Field, forms: [Field]) {
  require forms.has(field)
  require every form in forms { has_next_forms(forms, rules, form) }
  claim every restated: Field {
    if is_translation(rules, field, restated) { forms.has(restated) }
  }

  prove every last: Field, steps: Steps {
    if leads_to(rules, field, last, steps.count) { forms.has(last) }
  } by {
    chains_stay_inside(rules, field, forms, last, steps.count)
  }
}

proof fn chains_stay_inside(rules: [Rule], field: Field, forms: [Field], last: Field, count: Int) {
  require forms.has(field)
  require every form in forms { has_next_forms(forms, rules, form) }
  claim if leads_to(rules, field, last, count) { forms.has(last) }
  decreases count

  if count > 0 {
    prove every before: Field {
      if leads_to(rules, field, before, count - 1) { forms.has(before) }
    } by {
      chains_stay_inside(rules, field, forms, before, count - 1)
    }
  }
}

proof fn one_more_step(rules: [Rule], field: Field, form: Field, rule: Rule, restated: Field) {
  require form == field or is_translation(rules, field, form)
  require any known in rules { identical(known, rule) }
  require rule.apply(form) == restated
  claim is_translation(rules, field, restated)

  prove every steps: Steps {
    if leads_to(rules, field, form, steps.count) {
      any more: Steps { leads_to(rules, field, restated, more.count) }
    }
  } by {
    longer_chain(rules, field, form, rule, restated, steps)
  }
}

proof fn longer_chain(
  rules: [Rule],
  field: Field,
  form: Field,
  rule: Rule,
  restated: Field,
  steps: Steps,
) {
  require leads_to(rules, field, form, steps.count)
  require any known in rules { identical(known, rule) }
  require rule.apply(form) == restated
  claim any more: Steps { leads_to(rules, field, restated, more.count) }

  longer = Steps { count: max(steps.count, 0) + 1 }
  prove leads_to(rules, field, form, longer.count - 1)
  prove leads_to(rules, field, restated, longer.count)
}
