// How the models of the report's reasons read the end of a run. They share this with each other,
// and never with the code that they check.
import ./model { links_crossed, model_hop }
import ./network { Outcome }
import ./notices { Field }
import ./scenario { ends }
import ./worlds { World, WorldNotice }

// One thing that's wanted of a notice, at the end of a run. The world has the final versions.
pub data Ending { world: World, notice: read WorldNotice, outcome: read Outcome, wanted: Field? }

// With no field's name, it's any copy of the notice that's wanted.
pub fn Ending.new(world: World, notice: WorldNotice, outcome: Outcome, name: Text?) -> Ending {
  Ending {
    world: World { ..world, versions: outcome.versions.values().map(version => Int(version)) },
    notice,
    outcome,
    wanted: notice.written.first_where(field => name == field.name),
  }
}

// A copy at a relay. With no limit, its links aren't counted.
pub data Position { relay: Int, fields: List<Field>, crossed: Int }

pub fn Ending.has_wanted(self, fields: [Field]) -> Bool {
  @wanted is none or fields.any(field => field == @wanted)
}

// The relay's copies that have what's wanted.
pub fn Ending.held_by(self, relay: Int) -> List<Position> {
  @outcome.delivered("r{relay}", @notice.name)
    .map(each => Position {
      relay,
      fields: each.contents.fields,
      crossed: links_crossed(each.contents),
    })
    .filter(held => @has_wanted(held.fields))
}

pub fn Ending.is_cut(self, a: Int, b: Int) -> Bool { @outcome.cut_links.has(ends("r{a}", "r{b}")) }

// What one relay would send the other for these fields, whatever the link and the hop limit.
pub fn Ending.sent(self, a: Int, b: Int, fields: [Field]) -> List<Field>? {
  model_hop(@world, @world.versions[a], @world.versions[b], @notice.written_by(a), fields)
}
