// The account of a dive, which fills in as the dive goes on.
import browser
import ../dive { Dive }
import ../draw/paint { bud_green, color_of, food_gold, hunger_red }
import ../draw/ribbons { Ribbon, draw_ribbons }
import ../game
import ../growth { Growth }
import ../ledger { Ledger }
import ../moments { DiveMoment, Event, moments_of }
import ../sea { Layer }
import ./chart { Chart }
import ./verdict { Verdict }

// The report outlasts a change of sea, and a rival is only a match for a dive in its own.
live rival = if game.rival?.sea == game.recording?.furthest().sea { game.rival } else { none }

pub view Report() {
  if game.recording is some(recording) {
    <Verdict dive={recording.furthest()}/>
    <FoodFlow ledger={Ledger(recording.shown().colony)}/>
    <Chart growth={Growth(recording)} shown_beat={recording.shown_beat} rival={@rival}/>
    if recording.is_finished() {
      <Moments moments={moments_of(recording.beats)} shown_beat={recording.shown_beat}/>
    }
    <Hauls dive={recording.shown()}/>
  } else {
    <p class="muted">"Release a colony, and every unit of food that it catches is tracked here."</p>
  }
}

view Moments(moments: List<DiveMoment>, shown_beat: Int) {
  <ol class="moments" aria-label="Moments">
    for moment in moments key caption(moment.event) {
      <li>
        <button
          class="small"
          aria-current={game.is_on_stage and moment.beat == shown_beat}
          disabled={not game.is_on_stage}
          on.click={game.go_to(moment.beat)}
        >
          "{caption(moment.event)} " <span class="muted">"beat {moment.beat.with_commas()}"</span>
        </button>
      </li>
    }
  </ol>
}

fn caption(event: Event) -> Text {
  match event {
    :outgrew(landmark) => "Outgrew {landmark.title}"
    :last_bud => "Last bud"
    :first_starving => "First starving"
    :broke => "The break"
  }
}

view FoodFlow(ledger: Ledger) {
  live fates = [
    Ribbon { label: "Eaten by swimmers", units: ledger.swimmers, color: color_of(:swimmer) },
    Ribbon { label: "Eaten by feeders", units: ledger.feeders, color: color_of(:feeder) },
    Ribbon { label: "Eaten by floats", units: ledger.floats, color: color_of(:float) },
    Ribbon { label: "Spent on buds", units: ledger.buds, color: bud_green },
    Ribbon { label: "Still stored", units: ledger.stored, color: food_gold },
    Ribbon { label: "Lost in the break", units: ledger.lost, color: hunger_red },
  ]

  task draw {
    restart on @fates

    await next_draw()
    pen = document.element("canvas#ribbons").get_context("2d") else return
    loop {
      draw_ribbons(pen, @fates)
      await Window.wait_for(["resize"])
    }
  }

  <section>
    <h3 class="caught">"{ledger.caught.with_commas()} units caught"</h3>
    <div class="fan">
      <canvas id="ribbons" aria-hidden="true"></canvas>
      <ul class="fates">
        for fate in @fates {
          <li>"{fate.label} " <b>{fate.units.with_commas()}</b></li>
        }
      </ul>
    </div>
  </section>
}

view Hauls(dive: Dive) {
  <section>
    <h3>"The {dive.sea.prey} in each layer"</h3>
    <ul class="hauls">
      for layer in Layer.all {
        haul = dive.haul(layer)
        percent = 100 * haul.caught / max(haul.caught + haul.missed, 1)
        <li>
          "{layer.label} "
          <span class="muted">"{haul.caught} caught, {haul.missed} got away"</span>
          <div class="track"><div style.width="{percent}%"></div></div>
        </li>
      }
    </ul>
  </section>
}
