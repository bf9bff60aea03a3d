// The prey that drift past a colony, from its head to its tail.
import random
import ./sea { Layer, Sea, richness, swarm_at }

// How much water is followed, in meters ahead of the head and in all. No order reaches 100 m.
pub const meters_ahead = 8
const meters_followed = 200

// In centimeters a beat. It's one member's length, so no prey can jump past a tentacle.
pub const top_speed = 100
pub type Speed = Int where 0 <= it <= top_speed

pub type Water {
  sea: Sea,
  dice: random.Rng,
  // The layers that hold prey in each meter, starting with the one farthest ahead.
  pub readonly meters: List<List<Layer>> = [],
  // How far the water has moved past the colony, in centimeters.
  pub readonly drifted: Int = 0,
}

// Each sea has a fixed seed, so the same order always has the same fate there.
pub fn Water.new(sea: Sea) -> Water {
  var water = Water { sea, dice: random.new(Int(sea)) }
  for _ in 0..meters_followed { water.add_meter(swarm_at(0)) }
  water
}

fn Water.add_meter(edit self, swarm: Int) {
  var layers = List<Layer>()
  for layer in Layer.all {
    if @dice.below(100 * 100) < richness(@sea, layer) * swarm { layers.push(layer) }
  }

  @meters.insert(0, layers)
}

// The layers that hold prey below the member at `place`.
pub fn Water.prey_at(self, place: Int) -> [Layer] { @meters[meters_ahead + place] }

// Takes the prey from a layer below the member at `place`, and says whether there was any.
pub fn Water.take_prey(edit self, place: Int, layer: Layer) -> Bool {
  edit layers = @meters[meters_ahead + place]
  found = layers.find(layer) else return false
  _ = layers.remove(found)
  true
}

// Moves the water for one beat, and says whether that brought all the prey to the next member.
pub fn Water.drift(edit self, speed: Speed, beat: Int) -> Bool {
  meters_before = @drifted / 100
  @drifted += speed
  if @drifted / 100 == meters_before { return false }
  @add_meter(swarm_at(beat))
  @meters.truncate(meters_followed)
  true
}
