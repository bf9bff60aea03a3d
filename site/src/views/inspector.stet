// One member's own account, for the member that's under the lens.
import ../colony { Colony }

pub view Inspector(colony: Colony, place: Int) {
  member = colony.members.get(place) else return
  gained = member.taken_from_ahead - member.passed_behind

  <div class="inspector {member.kind.name}">
    <h3>"{member.kind.label} at {place + 1} m " <small>{state_of(colony, place)}</small></h3>
    <dl>
      <Amount name="Caught" units={member.caught}/>
      <Amount name={if gained < 0 { "Gave" } else { "Was given" }} units={gained.abs()}/>
      <Amount name="Ate" units={member.eaten}/>
      <Amount name="Bud" units={member.spent_on_bud}/>
      <Amount name="Holds" units={member.store}/>
    </dl>
  </div>
}

view Amount(name: Str, units: Int) {
  <div><dt>{name}</dt><dd>{units.with_commas()}</dd></div>
}

fn state_of(colony: Colony, place: Int) -> Text {
  if colony.is_lost(place) { return "lost" }
  if colony.members[place].is_starving() { return "starving" }
  if colony.members[place].is_hungry() { "hungry" } else { "fed" }
}
