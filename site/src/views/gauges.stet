// The figures and the running commentary that float over the sea.
import ../dive { Condition, Dive }
import ../game
import ../growth { Growth }
import ../landmarks { next_to_outgrow }
import ../order { spell }
import ../sea { swarm_at }

pub view Gauges() {
  <div class="gauges">
    if game.shown_dive is some(dive) {
      <DiveGauges dive={dive}/>
    } else {
      <div>
        <p class="headline">{game.sea.label}</p>
        <p>"{game.sea.description} Each is worth {game.sea.prey_units} units of food."</p>
      </div>
      if game.logbook.longest_in(game.sea) is some(meters) {
        <p class="readings">"Your record here is {meters} m."</p>
      }
    }
  </div>
}

view DiveGauges(dive: Dive) {
  meters = dive.colony.meters()

  <div>
    <div class="length">
      <p class="headline">"{meters} m"</p>
      if game.rival is some(rival) { <p class="standing">{standing(dive, rival)}</p> }
    </div>
    <p class="goal">
      match next_to_outgrow(meters) {
        some(landmark) => "To outgrow: {landmark.title}, {landmark.meters} m"
        none => "Longer than every ship here"
      }
    </p>
  </div>
  <div class="readings">
    <dl>
      <div><dt>"Speed"</dt><dd>"{dive.speed()} cm a beat"</dd></div>
      <div><dt>"Swarm"</dt><dd>"{swarm_at(dive.beat)}%"</dd></div>
    </dl>
    <p role="status" class="condition {dive.condition().name}">
      if game.is_diving and game.is_paused { "Paused." } else { {commentary(dive.condition())} }
    </p>
  </div>
}

fn standing(dive: Dive, rival: Growth) -> Text {
  (lead, name) = (rival.lead_of(dive), spell(rival.order))
  if lead == 0 { return "Level with {name}" }
  if lead > 0 { "{lead} m ahead of {name}" } else { "{-lead} m behind {name}" }
}

table commentary(condition: Condition) -> Str {
  :growing  => "The colony is growing."
  :stalled  => "Too little food to bud. Time hurries on…"
  :starving => "A stretch of the stem is starving!"
  :broken   => "The stem has broken."
}
