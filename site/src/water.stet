// The prey that drift past a colony, from its head to its tail.
import random
import ./sea { Layer, Sea, richness, swarm_at, swarm_ends_at }

// How much water is followed, in meters ahead of the head and in all. No order reaches 100 m, as
// slow/survey.sh shows by running every one.
pub const meters_ahead = 8
const meters_followed = 200
pub const meters_behind = meters_followed - meters_ahead

// In centimeters a beat. It's one member's length, so no prey can jump past a tentacle.
pub const top_speed = 100
pub type Speed = Int where 0 <= it <= top_speed

pub type Water {
  pub readonly sea: Sea,
  dice: random.Rng,
  // The layers that hold prey in each meter, starting with the one farthest ahead.
  pub readonly meters: List<List<Layer>>,
  // How far the water has moved past the colony, in centimeters.
  pub readonly drifted: Int = 0,
}
  claim @meters.size == meters_followed and @drifted >= 0

// Each sea has a fixed seed, so the same order always has the same fate there.
pub fn Water.new(sea: Sea) -> Water {
  claim result.sea == sea

  var dice = random.new(Int(sea)), meters = List<List<Layer>>()
  for _ in 0..meters_followed { meters.insert(0, stock_meter(edit dice, sea, swarm_at(0))) }
  Water { sea, dice, meters }
}

fn stock_meter(edit dice: random.Rng, sea: Sea, swarm: Int) -> List<Layer> {
  claim if swarm == 0 { result.is_empty() }

  var layers = List<Layer>()
  for layer in Layer.all {
    if dice.below(100 * 100) < richness(sea, layer) * swarm { layers.push(layer) }
  }

  layers
}

// The layers that hold prey below the member at `place`.
pub fn Water.prey_at(self, place: Int) -> [Layer] { @meters[meters_ahead + place] }

// The same, for claims. They count water that isn't followed as empty.
pub spec fn Water.below(self, place: Int) -> [Layer] {
  if 0 <= meters_ahead + place < @meters.size { @meters[meters_ahead + place] } else { [] }
}

// Whether a meter of water has lost one animal from this layer, and nothing else.
pub spec fn has_lost_one(before: [Layer], after: [Layer], taken: Layer) -> Bool {
  before.find(taken) is some(found) and after == before.without(found)
}

// Whether the same prey is still to come.
pub spec fn Water.has_dice_of(self, other: Water) -> Bool { identical(@dice, other.dice) }

// Takes the prey from a layer below the member at `place`, and says whether there was any.
pub fn Water.take_prey(edit self, place: Int, layer: Layer) -> Bool {
  claim result == (old self).prey_at(place).has(layer)
  claim every index, before in old @meters {
    if result and index == meters_ahead + place {
      has_lost_one(before, @meters[index], layer)
    } else {
      @meters[index] == before
    }
  }

  claim @sea == old @sea and @drifted == old @drifted and @has_dice_of(old self)

  edit layers = @meters[meters_ahead + place]
  found = layers.find(layer) else return false
  _ = layers.remove(found)
  true
}

// Moves the water for one beat, and says whether that brought all the prey to the next member.
pub fn Water.drift(edit self, speed: Speed, beat: Int) -> Bool {
  claim @sea == old @sea and @drifted == old @drifted + speed
  claim @drifted / 100 == old @drifted / 100 + (if result { 1 } else { 0 })

  // Prey only comes in at the far end ahead, and only while the swarm lasts.
  claim if result {
    every index in 1..meters_followed { @meters[index] == old @meters[index - 1] }
  } else {
    @meters == old @meters
  }

  claim if result and beat >= swarm_ends_at { @meters[0].is_empty() }

  meters_before = @drifted / 100
  @drifted += speed
  if @drifted / 100 == meters_before { return false }
  @meters.insert(0, stock_meter(edit @dice, @sea, swarm_at(beat)))
  @meters.truncate(meters_followed)
  true
}

pub fn Water.after_drift(self, speed: Speed, beat: Int) -> Water {
  var later = self
  _ = later.drift(speed, beat)
  later
}
