// Charts a dive's length against its beats.
import ../growth { Growth }
import ../landmarks { Landmark, next_to_outgrow }
import ../order { spell }
import ../sea { swarm_at, swarm_ends_at, swarm_thins_at }

// The edges of the plot, in a picture that's 320 by 160. The labels go around it.
const left = 92.0
const right = 306.0
const top = 16.0
const bottom = 142.0

// Even a short dive's chart reaches the swarm's thinning.
const fewest_beats = 600
const beats_per_tick = 200

// The beat and the length at the plot's far corner.
data Scales { beats: Int, meters: Int }

// They leave room for the next landmark to outgrow.
fn scales_for(beats: Int, meters: Int) -> Scales {
  Scales {
    beats: max(beats.ceil_div(100) * 100, fewest_beats),
    meters: (next_to_outgrow(meters)?.meters else meters) * 11 / 10,
  }
}

fn Scales.x(self, beat: Int) -> F64 { left + (right - left) * F64(beat) / F64(@beats) }

fn Scales.y(self, meters: Int) -> F64 { bottom - (bottom - top) * F64(meters) / F64(@meters) }

// A line has a corner on each side of a bud, and at its ends.
fn Scales.points(self, growth: Growth) -> Text {
  var points = List<Text>()
  for beat, meters in growth.lengths {
    if beat > 0 and growth.lengths[beat - 1] == meters and growth.lengths.get(beat + 1) == meters {
      continue
    }

    points.push("{@x(beat).to_fixed(1)},{@y(meters).to_fixed(1)}")
  }

  points.join(" ")
}

pub view Chart(growth: Growth, shown_beat: Int, rival: Growth?) {
  live scales = scales_for(
    max(growth.last_beat(), rival?.last_beat() else 0),
    max(growth.last_meters(), rival?.last_meters() else 0),
  )

  <section class="chart">
    <h3>"Length by beat"</h3>
    <svg viewBox="0 0 320 160" role="img" aria-label={summary(growth)}>
      <Thinning scales={@scales}/>
      <Axes scales={@scales}/>
      if rival is some(other) { <polyline class="rival" points={@scales.points(other)}/> }
      <polyline class="own" points={@scales.points(growth)}/>
      x = @scales.x(shown_beat)
      <line class="shown" x1={x} x2={x} y1={top} y2={bottom}/>
      <circle cx={x} cy={@scales.y(growth.lengths[shown_beat])} r="3.5"/>
    </svg>
    if rival is some(other) {
      <ul>
        <li class="own">{spell(growth.order)}</li>
        <li class="rival">{summary(other)}</li>
      </ul>
    }
  </section>
}

fn summary(growth: Growth) -> Text {
  "{spell(growth.order)}, {growth.last_meters()} m at beat {growth.last_beat().with_commas()}"
}

// The shaded wedge deepens as the swarm thins, and is full once it has gone.
view Thinning(scales: Scales) {
  gone_at = min(swarm_ends_at, scales.beats)
  depth = top + (bottom - top) * F64(100 - swarm_at(gone_at)) / 100.0
  start = scales.x(swarm_thins_at)

  <polygon points="{start},{top} {scales.x(gone_at)},{depth} {right},{depth} {right},{top}"/>
  <line class="thinning" x1={start} x2={start} y1={top} y2={bottom}/>
  <text class="swarm" x={start} y={top - 5.0} text-anchor="middle">"Swarm thins"</text>
}

view Axes(scales: Scales) {
  <Level scales={scales} meters={0} label="0 m"/>
  for landmark in Landmark.all {
    if landmark.meters > scales.meters { continue }
    <Level scales={scales} meters={landmark.meters} label="{landmark.label} {landmark.meters} m"/>
  }
  for beat in 0..=scales.beats by beats_per_tick {
    <text class="tick" x={scales.x(beat)} y={bottom + 14.0} text-anchor="middle">
      {beat.with_commas()}
    </text>
  }
}

view Level(scales: Scales, meters: Int, label: Str) {
  y = scales.y(meters)

  <line class="level" x1={left} x2={right} y1={y} y2={y}/>
  <text class="level" x={left - 5.0} y={y + 3.5} text-anchor="end">{label}</text>
}
