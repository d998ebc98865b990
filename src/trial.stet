// What one notice's recipients would gain or lose, if it were sent afresh after some upgrades.
import ./catalog { CopyId }
import ./coverage { Coverage }
import ./flood { Flood }
import ./holding { Holding, Want, is_harmed }
import ./mesh { Mesh, RelayId, VersionId }
import ./notices { NoticeCopy }
import ./rollout { Rollout }

type Recipient {
  relay: RelayId,
  wants: List<Want>,  // none, unless it's already on the target version or above
  before: Holding,    // with no upgrades
  // Most plans leave it just as an earlier one did.
  judged: Map<(VersionId, List<CopyId>), Size?> = Map(),
}

// How many of its wants are met, or none if it's harmed.
fn Recipient.wants_met(self, written: NoticeCopy, after: Holding) -> Size? {
  if is_harmed(written, @before, after) { return none }
  @wants.count(want => after.meets(want))
}

pub type Trial {
  mesh: read Mesh,
  author: RelayId,
  written: read NoticeCopy,
  pub readonly flood: Flood,
  recipients: List<Recipient>,
}

// Returns none if the notice is left out, since its author no longer understands it.
pub fn trial_of(rollout: Rollout, coverage: Coverage) -> Trial? {
  mesh = rollout.mesh
  author = mesh.id_of(coverage.author)
  written = coverage.written
  if not can_write(mesh.understood(mesh.versions[author]), written) { return none }

  var flood = Flood(rollout, author, written), recipients = List<Recipient>()
  for relay, shelf in flood.spread(mesh.versions) {
    if relay == author { continue }
    understood = mesh.understood(mesh.versions[relay])
    recipients.push(Recipient {
      relay,
      wants: if rollout.candidates.has(relay) {
        []
      } else {
        wants_of(coverage, mesh.name_of(relay), understood)
      },
      before: Holding { copies: flood.copies_of(shelf), understood },
    })
  }

  Trial { mesh, author, written, flood, recipients }
}

fn can_write(understood: Set<Text>, written: NoticeCopy) -> Bool {
  written.fields.all(field => understood.has(field.name))
}

fn wants_of(coverage: Coverage, relay: Str, understood: Set<Text>) -> List<Want> {
  wanted = coverage.written.fields.filter(
    field => understood.has(field.name) and coverage.is_meant_for(relay, field)
  )
  [Want.notice] + wanted.map(field => Want.intact(field))
}

pub fn Trial.want_count(self) -> Size { @recipients.sum(recipient => recipient.wants.size) }

// How many wants are met with the relays on these versions, or none if that does harm.
pub fn Trial.wants_met(edit self, versions: [VersionId]) -> Size? {
  // No upgrade is allowed to leave the author unable to write its notice.
  claim if result is not none {
    every field in @written.fields {
      @mesh.abilities[versions[@author]].understood.has(field.name)
    }
  }

  if not can_write(@mesh.understood(versions[@author]), @written) { return none }
  shelves = @flood.spread(versions)
  var met: Size = 0
  for edit recipient in @recipients {
    (version, shelf) = (versions[recipient.relay], shelves[recipient.relay])
    key = (version, shelf.sorted())
    if recipient.judged.get(key) is some(known) {
      met += try known
      continue
    }

    after = Holding { copies: @flood.copies_of(shelf), understood: @mesh.understood(version) }
    verdict = recipient.wants_met(@written, after)
    recipient.judged[key] = verdict
    met += try verdict
  }

  met
}

// The relays that would go without something.
pub data Shortfall { lacked: Want, relays: List<Text> }

// Those without the notice come first, on any version. Each field then has those that would get the
// notice, but not their want of that field.
pub fn Trial.shortfalls(edit self, versions: [VersionId]) -> List<Shortfall> {
  all_wants = [Want.notice] + @written.fields.map(field => Want.intact(field))
  var lacking = Map.of(all_wants, want => (want, List<Text>()))
  shelves = @flood.spread(versions)
  for recipient in @recipients {
    relay = recipient.relay
    after = Holding {
      copies: @flood.copies_of(shelves[relay]),
      understood: @mesh.understood(versions[relay]),
    }

    unmet: List<Want> = if after.meets(:notice) {
      recipient.wants.filter(want => not after.meets(want))
    } else {
      [:notice]
    }

    for want in unmet { lacking[want].push(@mesh.name_of(relay)) }
  }

  lacking
    .map((lacked, relays) => Shortfall { lacked, relays })
    .filter(shortfall => not shortfall.relays.is_empty())
}
