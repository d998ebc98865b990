import ./coverage { sent_notices }
import ./runner { run_quietly }
import ./samples { one_hop }
import ./scenario { parse }

const committee = """
  field note pass-along versions 1-2
  field zone essential versions 1+
  field area essential versions 2+
  field battery one-hop versions 2+ renewed
  field signal one-hop versions 1+
  translate area to zone versions 3+ "riverbank"="north"
  """

data Findings { wants: Size, met: Size?, shortfalls: List<Shortfall> = [] }

// Judges the first notice, with these relays on version 3.
fn findings(lines: Str, upgrades: Str) -> Findings? {
  scenario = parse("{committee}\n{lines}")
  outcome = run_quietly(scenario)
  rollout = Rollout(scenario, outcome, 3)
  var trial = try trial_of(rollout, sent_notices(scenario, outcome)[0])
  versions = rollout.versions_with(upgrades.words().map(name => rollout.mesh.id_of(name)))
  wants = trial.want_count()
  met = trial.wants_met(versions) else return Findings { wants, met: none }
  Findings { wants, met, shortfalls: trial.shortfalls(versions) }
}

const chain = """
  relay town version 2
  relay mill version 1
  relay farm version 3
  link town mill
  link mill farm
  """

test "only a relay that's already on the version has wants, and only of what's meant for it" {
  lines = "{chain}\nat 5 send flood from town battery=\"80\" signal=\"-61\" note=\"hi\""
  lacked = Want.intact(one_hop("battery", "80"))
  expect findings(lines, "")
    == Findings { wants: 2, met: 1, shortfalls: [Shortfall { lacked, relays: ["farm"] }] }
}

test "a relay on any version can be without the notice, and then isn't named for its fields" {
  lines = "{chain}\nat 5 send flood from town area=\"hilltop\""
  shortfall = Shortfall { lacked: :notice, relays: ["mill", "farm"] }
  expect findings(lines, "") == Findings { wants: 2, met: 0, shortfalls: [shortfall] }
  expect findings(lines, "mill") == Findings { wants: 2, met: 2 }
}

test "a neighbor of the author wants a one-hop field, even over a cut link" {
  lines = "{chain}\nlink town farm\nat 5 send flood from town signal=\"-61\"\nat 9 cut town farm"
  lacked = Want.intact(one_hop("signal", "-61"))
  expect findings(lines, "")
    == Findings { wants: 2, met: 1, shortfalls: [Shortfall { lacked, relays: ["farm"] }] }
}

test "it's harm if the author or a recipient would no longer understand a field" {
  expect findings("{chain}\nat 5 send memo from town note=\"hi\"", each("town", "mill"))
    == Findings { wants: 1, met: none }
}

test "it's harm if an upgrade has another relay get a contradiction" {
  lines = "{chain}\nat 5 send flood from town area=\"riverbank\" zone=\"south\""
  expect findings(lines, "town") == Findings { wants: 3, met: none }
  expect findings(lines, "town mill") == Findings { wants: 3, met: 3 }
}

test "a notice is left out if its author has stopped understanding any of its fields" {
  expect findings("{chain}\nat 5 send memo from town note=\"hi\"\nat 9 upgrade town to 3", "")
    is none
}
