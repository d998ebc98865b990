import ./samples { names }

fn versions(first: Version, last: Version? = none) -> Versions {
  Versions { spans: [Span { first, last }] }
}

test "spans include both ends, and may leave gaps" {
  listed = Versions { spans: [Span { first: 2, last: 3 }, Span { first: 5, last: none }] }
  expect [u32(1), 2, 3, 4, 5, 4_000_000_000].filter(version => listed.has(version))
    == [2, 3, 5, 4_000_000_000]
}

test "each version gets its own fields and rules" {
  rule = Rule { from: "area", to: "zone" }
  var standard = Standard.new()
  standard.define("zone", Definition { kind: :essential, understood_by: versions(1, 2) })
  standard.define("area", Definition { kind: :essential, understood_by: versions(2) })
  standard.define("battery", Definition {
    kind: :one_hop,
    understood_by: versions(3),
    is_renewed: true,
  })

  standard.add_translation(Translation { rule, known_to: versions(3) })

  expect standard.abilities(1) == Abilities { understood: names("zone") }
  expect standard.abilities(2) == Abilities { understood: names("zone area") }
  expect standard.abilities(3)
    == Abilities { understood: names("area battery"), renewed: names("battery"), rules: [rule] }
}
