import sim
import ./runner { run_quietly }
import ./samples { detour, essential, flood, limited, one_hop, pass_along, translated }
import ./scenario { parse }

const committee = """
  field zone essential versions 1+
  field area essential versions 3+
  field map pass-along versions 3+
  field battery one-hop versions 2+ renewed
  translate area to zone versions 3+ "riverbank"="north"
  """

fn outcome_of(lines: Str, seed: Int = 1, until: Tick? = none) -> Outcome {
  run_quietly(parse("{committee}\n{lines}"), seed, until)
}

fn Outcome.copies(self, relay: Str) -> List<NoticeCopy> {
  @delivered(relay, "flood").map(delivery => delivery.contents)
}

const chain = """
  relay town version 3
  relay mill version 1
  relay farm version 3
  """

test "a quiet link carries a hello and a receipt each way, and one offer with its receipt" {
  outcome = outcome_of("{chain}\nlink town farm delay 3\nat 10 send flood from town")
  expect outcome.delivered("farm", "flood") == [Delivery { at: 13, contents: flood([]) }]
  expect outcome.packets_sent == 6 and outcome.packets_lost == 0
  expect outcome.is_settled and outcome.last_tick == 16
}

test "a notice crosses an old relay, whatever is lost" (seed: Int) {
  outcome = outcome_of(
    """
      {chain}
      link town mill loss 60% delay 1-9
      link mill farm loss 60% delay 0-3
      at 0 send flood from town area="riverbank" map=0x00ff battery="low"
      """,
    seed,
  )
  expect outcome.copies("farm")
    == [flood([translated(essential("zone", "north"), "area"), pass_along("map", [0, 0xff])])]
}

test "a fuller copy on a slow route follows a stripped one on a fast route" {
  outcome = outcome_of("""
    {chain}
    relay ridge version 2
    link town mill
    link mill farm
    link town farm delay 20
    link farm ridge
    at 0 send flood from town battery="low"
    """)
  expect outcome.copies("ridge") == [flood([]), flood([one_hop("battery", "low")])]
}

test "a notice waits for an upgrade, and for a link to be mended" {
  lines = """
    {chain}
    link town mill
    link mill farm
    at 0 cut mill farm
    at 0 send flood from town area="hilltop"
    at 50 upgrade mill to 3
    at 90 mend mill farm
    """
  expect outcome_of(lines).delivered("mill", "flood")[0].at == 52
  expect outcome_of(lines).delivered("farm", "flood")[0].at == 92

  early = outcome_of(lines, until: 91)
  expect early.copies("farm").is_empty() and not early.is_settled
}

test "a packet that's under way when its link is cut is lost, and the run still ends" {
  outcome =
    outcome_of("{chain}\nlink town farm delay 5\nat 20 send flood from town\nat 22 cut town farm")
  expect outcome.copies("farm").is_empty() and outcome.packets_lost == 1 and outcome.is_settled
}

test "a relay that's rolled back refuses a copy that's under way, and then gets a translation" {
  scenario = parse("""
    {committee}
    {chain}
    link town farm delay 5
    at 20 send flood from town area="riverbank"
    at 22 upgrade farm to 1
    """)
  var refusals = List<Tick>()
  outcome = run(scenario, 1, none, (at, happening) => if happening is :refused("farm", _) {
    refusals.push(at)
  })

  expect refusals == [25]
  expect outcome.copies("farm") == [flood([translated(essential("zone", "north"), "area")])]
}

test "a link loses about the share that it's given" {
  sends = List.filled_by(200, n => "at 0 send n{n} from town").join("\n")
  outcome = outcome_of("{chain}\nlink town farm loss 30%\n{sends}")
  expect 25 <= 100 * outcome.packets_lost / outcome.packets_sent < 35
}

test "a link with no loss loses nothing, and takes every delay in its range" {
  sends = List.filled_by(200, n => "at 20 send n{n} from town").join("\n")
  outcome = outcome_of("{chain}\nlink town farm delay 2-5\n{sends}")
  delays = List.filled_by(200, n => outcome.delivered("farm", "n{n}")[0].at - 20)
  expect outcome.packets_lost == 0 and Set.of(delays).keys().sorted() == [2, 3, 4, 5]
}

test "a one-hop field that isn't renewed stops after its hop, and so does its translation" {
  outcome = outcome_of("""
    field signal one-hop versions 3+
    field bars one-hop versions 2+
    translate signal to bars versions 3+
    relay town version 3
    relay mill version 2
    relay farm version 3
    link town mill
    link mill farm
    at 5 send flood from town signal="weak"
    """)
  expect outcome.copies("mill")
    == [flood([one_hop("signal", "weak"), translated(one_hop("bars", "weak"), "signal")])]
  expect outcome.copies("farm") == [flood([])]
}

test "a notice goes just as far as its limit by the shortest route, whatever is lost" (seed: Int) {
  outcome = outcome_of(
    """
      {chain}
      relay barn version 3
      relay weir version 3
      link town mill
      link mill farm
      link town farm loss 60% delay 5-20
      link farm barn loss 60%
      link barn weir
      at 0 send flood from town hops 2
      """,
    seed,
  )
  expect outcome.copies("farm") == [limited([], 2, 2), limited([], 1, 2)]
  expect outcome.copies("barn") == [limited([], 2, 2)] and outcome.copies("weir").is_empty()
}

test "a stripped copy with hops left goes on, though a fuller one came first" {
  outcome = outcome_of("""
    {detour(3, delay_to_mill: 9)}
    relay barn version 3
    link farm barn
    at 20 send flood from town hops 3 battery="low"
    """)
  expect outcome.copies("farm") == [limited([one_hop("battery", "low")], 3, 3), limited([], 2, 3)]
  expect outcome.copies("barn") == [limited([], 3, 3)]
}

test "a run that's stopped after its last receipt has settled" {
  lines = "{chain}\nlink town farm delay 3\nat 10 send flood from town"
  expect not outcome_of(lines, until: 15).is_settled
  expect outcome_of(lines, until: 16).is_settled
}

// The bytes that a run asks for, with these lines after the committee's.
fn bytes_to_run(lines: Str) -> Int {
  scenario = parse("{committee}\n{lines}")
  sim.bytes_allocated(() => { _ = run_quietly(scenario) })
}

fn numbered(count: Size, pattern: Str) -> Text {
  List.filled_by(count, n => pattern.replace("N", "{n}")).join("")
}

test "a table of 1,000 values doesn't take 100 relays 2 MB" {
  rule = "translate area to zone versions 3+" + numbered(1000, ` "N"="north"`)
  expect bytes_to_run("{rule}\n{numbered(100, "relay rN version 3\n")}") < 2_000_000
}

test "rules cost memory once, however many relays start with them or are upgraded to them" {
  rules = each(
    "translate area to zone versions 3+" + numbered(300, ` "N"="north"`) + "\n",
    numbered(300, "translate area to zone versions 3+ \"N\"=\"north\"\n"),
  )
  relay = each("relay rN version 3\n", "relay rN version 1\nat N upgrade rN to 3\n")
  (one, many) = (numbered(1, relay), numbered(50, relay))
  cost_for_one = bytes_to_run(rules + one) - bytes_to_run(one)
  expect bytes_to_run(rules + many) - bytes_to_run(many) < 2 * cost_for_one
}
