// The places where a colony can be released.
import json { Json }

pub table Layer | label: Str {
  upper         | "Upper"
  middle        | "Middle"
  deep          | "Deep"
}

// `current` is in centimeters a beat, and `prey_units` is the food in one animal.
pub table Sea | label: Str        | prey: Str     | prey_units: Size | current: Int | description: Str {
  monterey    | "Monterey Canyon" | "krill"       | 24               | 20           | "A gentle current, with krill in every layer."
  gulf        | "Gulf Stream"     | "copepods"    | 18               | 70           | "A racing current, with small copepods near the top."
  ningaloo    | "Ningaloo Deep"   | "lanternfish" | 44               | 10           | "Almost still water, with fat lanternfish far down."
}

pub Sea is Json

// The chance, in percent, that a meter of water holds prey while the swarm is at its thickest.
pub table richness(sea: Sea, layer: Layer) -> Int {
  :monterey | _       => 70
  :gulf     | :upper  => 95
  :gulf     | :middle => 40
  :gulf     | :deep   => 5
  :ningaloo | :upper  => 10
  :ningaloo | :middle => 20
  :ningaloo | :deep   => 90
}

// The swarm thins and then is gone, so even the best colony goes hungry in the end.
pub const swarm_thins_at = 450
pub const swarm_ends_at = 900

// How thick the swarm is at this beat, in percent.
pub fn swarm_at(beat: Int) -> Int {
  (100 * (swarm_ends_at - beat) / (swarm_ends_at - swarm_thins_at)).clamp(0, 100)
}
