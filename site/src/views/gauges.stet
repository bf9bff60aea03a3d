// The figures and the running commentary that float over the sea.
import browser
import ../clock
import ../dive { Condition, Dive }
import ../draw/paint { Area }
import ../game
import ../growth { Growth }
import ../landmarks { next_to_outgrow }
import ../order { spell }
import ../saving
import ../sea { swarm_at }

pub view Gauges() {
  <div class="gauges">
    if game.shown_dive is some(dive) {
      <DiveGauges dive={dive}/>
    } else {
      <div>
        <p class="headline">{game.sea.label}</p>
        <p>"{game.sea.description} Each is worth {game.sea.prey_units} units of food."</p>
      </div>
      if saving.logbook.longest_in(game.sea) is some(meters) {
        <p class="readings">"Your record here is {meters} m."</p>
      }
    }
  </div>
}

// Where each line of the gauges' text lies on the canvas that's behind them.
pub fn gauge_areas(canvas: HTMLCanvasElement) -> List<Area> {
  (origin, range) = (canvas.get_bounding_client_rect(), document.create_range())
  var areas = List<Area>()
  for element in document.query_selector_all(".gauges :is(p, dt, dd)") {
    range.select_node_contents(element)
    for line in range.get_client_rects() {
      areas.push(Area {
        left: line.x - origin.x,
        top: line.y - origin.y,
        width: line.width,
        height: line.height,
      })
    }
  }

  areas
}

view DiveGauges(dive: Dive) {
  meters = dive.colony.meters()

  <div>
    <div class="length">
      <p class="headline">"{meters} m"</p>
      if game.rival is some(rival) { <p class="standing">{standing(dive, rival)}</p> }
    </div>
    <p class="goal">
      match next_to_outgrow(meters) {
        some(landmark) => "To outgrow: {landmark.title}, {landmark.meters} m"
        none => "Longer than every ship here"
      }
    </p>
  </div>
  <div class="readings">
    <dl>
      <div><dt>"Speed"</dt><dd>"{dive.speed()} cm a beat"</dd></div>
      <div><dt>"Swarm"</dt><dd>"{swarm_at(dive.beat)}%"</dd></div>
    </dl>
    <p role="status" class="condition {dive.condition().name}">
      if game.is_diving and game.is_paused {
        "Paused."
      } else {
        {commentary(dive.condition(), clock.is_hurrying)}
      }
    </p>
  </div>
}

fn standing(dive: Dive, rival: Growth) -> Text {
  (lead, name) = (rival.lead_of(dive), spell(rival.order))
  if lead == 0 { return "Level with {name}" }
  if lead > 0 { "{lead} m ahead of {name}" } else { "{-lead} m behind {name}" }
}

table commentary(condition: Condition, is_hurrying: Bool) -> Str {
  :growing  | _     => "The colony is growing."
  :stalled  | true  => "Too little food to bud. Time hurries on…"
  :stalled  | false => "Too little food to bud."
  :starving | _     => "A stretch of the stem is starving!"
  :broken   | _     => "The stem has broken."
}
