// One colony's life, a beat at a time, from its release until its stem breaks.
import ./body
import ./colony { Colony }
import ./member { Member, appetite, has_caught }
import ./order { Order }
import ./sea { Layer, Sea }
import ./stem
import ./water { Speed, Water, has_lost_one, meters_ahead }

// The least time between two buds.
pub const beats_per_bud = 5

// Growth counts as stalled after this many beats with no bud.
const stall_beats = 50

pub type Condition = growing | stalled | starving | broken

// How many of one layer's prey were caught, and how many drifted past the tail.
pub data Haul { caught: Int = 0, missed: Int = 0 }

pub type Dive {
  pub readonly sea: Sea,
  pub readonly colony: Colony,
  pub readonly water: Water,
  pub readonly beat: Int = 0,
  last_bud_beat: Int = 0,
  hauls: List<Haul> = Layer.all.map(_ => Haul {}),
  // How many meters of water behind the tail have had their prey counted as missed.
  wake: Int = 0,
}
  claim @water.sea == @sea and @hauls.size == Layer.all.size
  // All the food that the members have caught is the worth of the animals in the report.
  claim @colony.units_caught() == @sea.prey_units * @hauls.sum(haul => haul.caught)

pub fn Dive.new(sea: Sea, order: Order) -> Dive {
  Dive { sea, colony: Colony(order), water: Water(sea) }
}

pub fn Dive.is_over(self) -> Bool { @colony.is_broken() }

pub fn Dive.condition(self) -> Condition {
  if @is_over() { return :broken }
  if @colony.members.any(member => member.is_starving()) { return :starving }
  if @beat - @last_bud_beat >= stall_beats { :stalled } else { :growing }
}

pub fn Dive.speed(self) -> Speed { body.speed(@colony.members, @sea) }

pub fn Dive.sags(self) -> List<Int> { body.sags(@colony.members.map(member => member.kind)) }

pub fn Dive.haul(self, layer: Layer) -> Haul { @hauls[Int(layer)] }

pub fn Dive.step(edit self) {
  claim @colony.order == old @colony.order
  claim old @colony.members.size <= @colony.members.size <= old @colony.members.size + 1
  claim if old @is_over() { identical(self, old self) }

  // No beat ends with a starving stretch unbroken, or with a break anywhere else.
  claim stem.breaks_at(@colony.members, @colony.break_at)

  if @is_over() { return }
  @beat += 1
  @drift()
  @fish()
  @colony.pass_food()
  @colony.eat(@beat)
  if @beat - @last_bud_beat >= beats_per_bud { @bud() }
  @colony.strain()
}

pub fn Dive.finish(edit self) {
  while not @is_over() { @step() }
}

fn Dive.drift(edit self) {
  claim identical(@colony, old @colony) and @sea == old @sea

  if not @water.drift(@speed(), @beat) { return }
  for layer in @water.prey_at(@colony.meters()) { @hauls[Int(layer)].missed += 1 }
  @wake += 1
}

fn Dive.bud(edit self) {
  if not @colony.bud() { return }
  @last_bud_beat = @beat
  if @wake == 0 { return }

  // The bud has overtaken this prey, which hasn't got away after all.
  for layer in @water.prey_at(@colony.meters() - 1) { @hauls[Int(layer)].missed -= 1 }
  @wake -= 1
}

// A feeder that's neither reeling in nor full takes an animal from the layer that it reaches.
spec fn catches(member: Member, layer: Layer, prey: [Layer]) -> Bool {
  member.kind == :feeder and member.reeling == 0 and member.store < appetite and prey.has(layer)
}

// Either one animal has left the water below this member and become its food, or neither the
// member nor that water has changed.
spec fn has_fished(before: Dive, after: Dive, place: Int, layer: Layer) -> Bool {
  member = before.colony.members.get(place) else return false
  member_after = after.colony.members.get(place) else return false
  (prey, prey_after) = (before.water.below(place), after.water.below(place))
  if catches(member, layer, prey) {
    has_caught(member, member_after, before.sea.prey_units)
      and has_lost_one(prey, prey_after, layer)
  } else {
    member_after == member and prey_after == prey
  }
}

fn Dive.fish(edit self) {
  claim @colony.members.size == old @colony.members.size
  claim every place, sag in old @sags() {
    has_fished(old self, self, place, body.layer_reached(sag))
  }

  claim every index, prey in old @water.meters {
    0 <= index - meters_ahead < @colony.members.size or @water.meters[index] == prey
  }

  sags = @sags()
  for place, sag in sags {
    invariant @colony.members.size == sags.size
    invariant every done in 0..place {
      has_fished(old self, self, done, body.layer_reached(sags[done]))
    }

    invariant every later in place..sags.size {
      @colony.members[later] == old @colony.members[later]
    }

    invariant every index, prey in old @water.meters {
      0 <= index - meters_ahead < place or @water.meters[index] == prey
    }

    layer = body.layer_reached(sag)
    if @colony.members[place].can_catch() and @water.take_prey(place, layer) {
      @colony.feed(place, @sea.prey_units)
      @hauls[Int(layer)].caught += 1
    }
  }
}
