// One colony's life, a beat at a time, from its release until its stem breaks.
import ./beat { Beat }
import ./body
import ./colony { Colony, bud_cost, has_budded }
import ./order { Order }
import ./sea { Layer, Sea }
import ./stem
import ./water { Speed, Water, meters_ahead, meters_behind }

// The least time between two buds.
pub const beats_per_bud = 5

// Growth counts as stalled after this many beats with no bud.
const stall_beats = 50

pub type Condition = growing | stalled | starving | broken

// How many of one layer's prey were caught, and how many drifted past the tail.
pub data Haul { caught: Int = 0, missed: Int = 0 }

pub type Dive {
  pub readonly sea: Sea,
  pub readonly colony: Colony,
  pub readonly water: Water,
  pub readonly beat: Int = 0,
  pub readonly last_bud_beat: Int = 0,
  hauls: List<Haul> = Layer.all.map(_ => Haul {}),
  // How many meters of water behind the tail have had their prey counted as missed.
  wake: Int = 0,
}
  claim @water.sea == @sea and @hauls.size == Layer.all.size and 0 <= @last_bud_beat <= @beat
  // All the food that the members have caught is the worth of the animals in the report.
  claim @colony.units_caught() == @sea.prey_units * @hauls.sum(haul => haul.caught)

pub fn Dive.new(sea: Sea, order: Order) -> Dive {
  claim result.sea == sea and result.colony.order == order and result.beat == 0
  claim result.colony.is_newborn()

  Dive { sea, colony: Colony(order), water: Water(sea) }
}

pub fn Dive.is_over(self) -> Bool {
  claim result == (@colony.break_at is not none)

  @colony.is_broken()
}

pub fn Dive.condition(self) -> Condition {
  if @is_over() { return :broken }
  if @colony.members.any(member => member.is_starving()) { return :starving }
  if @beat - @last_bud_beat >= stall_beats { :stalled } else { :growing }
}

pub fn Dive.speed(self) -> Speed { body.speed(@colony.members, @sea) }

pub fn Dive.sags(self) -> List<Int> {
  claim body.are_sags_of(@colony.members.map(member => member.kind), result)

  body.sags(@colony.members.map(member => member.kind))
}

pub fn Dive.haul(self, layer: Layer) -> Haul { @hauls[Int(layer)] }

// beat.stet spells out the rules that this claims.
pub fn Dive.step(edit self) {
  spec runs = not old @is_over()
  spec waited = old @beat + 1 - old @last_bud_beat
  claim @colony.order == old @colony.order and @sea == old @sea
  claim if old @is_over() { identical(self, old self) }
  claim if runs {
    @beat == old @beat + 1 and @water.drifted > old @water.drifted
  }

  claim if runs { @water.drifted == old @water.drifted + old @speed() }
  claim if runs { Beat(old self, self).turns_prey_into_food(old @sags()) }
  claim if runs { Beat(old self, self).spares_prey_out_of_reach() }
  claim if runs { Beat(old self, self).brings_prey_only_in_the_swarm() }
  claim if runs { Beat(old self, self).throws_the_dice_once() }
  claim if runs { Beat(old self, self).passes_food_once() }
  claim if runs { Beat(old self, self).moves_no_unit_twice() }
  claim if runs { Beat(old self, self).serves_each_meal_once() }
  claim if runs {
    Beat(old self, self).buds_if_affordable(waited >= beats_per_bud)
  }

  claim @last_bud_beat
    == if @colony.members.size > old @colony.members.size { @beat } else { old @last_bud_beat }

  // No beat ends with a starving stretch unbroken, or with a break anywhere else.
  claim stem.breaks_at(@colony.members, @colony.break_at)

  if @is_over() { return }
  @beat += 1
  @drift()
  spec drifted = self
  @fish()
  spec fished = self
  @colony.pass_food()
  spec traded = @colony.members
  @colony.eat(@beat)
  spec fed = @colony.members
  is_bud_due = @beat - @last_bud_beat >= beats_per_bud
  if is_bud_due { @bud() }
  @colony.strain()
  proof beat.stages_make_a_beat(
    Beat(old self, self),
    fished.colony.members,
    traded,
    fed,
    is_bud_due,
  )
  proof beat.catches_last_the_beat(Beat(old self, self), drifted, fished, old @sags())
}

pub fn Dive.stepped(self) -> Dive {
  var later = self
  later.step()
  later
}

pub spec fn Dive.after_beats(self, beats: Int) -> Dive {
  if beats <= 0 { self } else { @after_beats(beats - 1).stepped() }
}

fn Dive.drift(edit self) {
  claim identical(@colony, old @colony) and @sea == old @sea
  claim @water.drifted == old @water.drifted + old @speed()
  claim @water.drifted > old @water.drifted
  claim Beat(old self, self).brings_prey_only_in_the_swarm()
  claim (old @water).after_drift(old @speed(), @beat) returns _
  claim identical(@water, old @water.after_drift(@speed(), @beat))
  claim every place in 1 - meters_ahead..meters_behind {
    @water.below(place) == Beat(old self, self).prey_brought(place)
  }

  if not @water.drift(@speed(), @beat) { return }
  for layer in @water.prey_at(@colony.meters()) { @hauls[Int(layer)].missed += 1 }
  @wake += 1
}

fn Dive.bud(edit self) {
  spec members = old @colony.members
  claim if members[members.size - 1].store >= bud_cost {
    has_budded(members, @colony.members) and @last_bud_beat == @beat
  } else {
    identical(self, old self)
  }

  claim identical(@water, old @water) and @beat == old @beat

  if not @colony.bud() { return }
  @last_bud_beat = @beat
  if @wake == 0 { return }

  // The bud has overtaken this prey, which hasn't got away after all.
  for layer in @water.prey_at(@colony.meters() - 1) { @hauls[Int(layer)].missed -= 1 }
  @wake -= 1
}

fn Dive.fish(edit self) {
  claim @colony.members.size == old @colony.members.size and @water.has_dice_of(old @water)
  claim every place, sag in old @sags() {
    beat.has_fished(old self, self, place, beat.layer_fished(sag))
  }

  claim every index, prey in old @water.meters {
    0 <= index - meters_ahead < @colony.members.size or @water.meters[index] == prey
  }

  sags = @sags()
  for place, sag in sags {
    invariant @colony.members.size == sags.size
    invariant every done in 0..place {
      beat.has_fished(old self, self, done, beat.layer_fished(sags[done]))
    }

    invariant every later in place..sags.size {
      @colony.members[later] == old @colony.members[later]
    }

    invariant every index, prey in old @water.meters {
      0 <= index - meters_ahead < place or @water.meters[index] == prey
    }

    layer = body.layer_reached(sag)
    if @colony.members[place].can_catch() and @water.take_prey(place, layer) {
      @colony.feed(place, @sea.prey_units)
      @hauls[Int(layer)].caught += 1
    }
  }
}
