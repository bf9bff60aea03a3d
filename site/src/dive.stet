// One colony's life, a beat at a time, from its release until its stem breaks.
import ./body
import ./colony { Colony }
import ./order { Order }
import ./sea { Layer, Sea }
import ./stem
import ./water { Speed, Water }

// The least time between two buds.
pub const beats_per_bud = 5

// Growth counts as stalled after this many beats with no bud.
const stall_beats = 50

pub type Condition = growing | stalled | starving | broken

// How many of one layer's prey were caught, and how many drifted past the tail.
pub data Haul { caught: Int = 0, missed: Int = 0 }

pub type Dive {
  pub readonly sea: Sea,
  pub readonly colony: Colony,
  pub readonly water: Water,
  pub readonly beat: Int = 0,
  last_bud_beat: Int = 0,
  hauls: List<Haul> = Layer.all.map(_ => Haul {}),
  // How many meters of water behind the tail have had their prey counted as missed.
  wake: Int = 0,
}

pub fn Dive.new(sea: Sea, order: Order) -> Dive {
  Dive { sea, colony: Colony(order), water: Water(sea) }
}

pub fn Dive.is_over(self) -> Bool { @colony.is_broken() }

pub fn Dive.condition(self) -> Condition {
  if @is_over() { return :broken }
  if @colony.members.any(member => member.is_starving()) { return :starving }
  if @beat - @last_bud_beat >= stall_beats { :stalled } else { :growing }
}

pub fn Dive.speed(self) -> Speed { body.speed(@colony.members, @sea) }

pub fn Dive.sags(self) -> List<Int> { body.sags(@colony.members.map(member => member.kind)) }

pub fn Dive.haul(self, layer: Layer) -> Haul { @hauls[Int(layer)] }

pub fn Dive.step(edit self) {
  claim @colony.order == old @colony.order
  claim old @colony.members.size <= @colony.members.size <= old @colony.members.size + 1
  claim if old @is_over() { identical(self, old self) }

  // No beat ends with a starving stretch unbroken, or with a break anywhere else.
  claim stem.breaks_at(@colony.members, @colony.break_at)

  if @is_over() { return }
  @beat += 1
  @drift()
  @fish()
  @colony.pass_food()
  @colony.eat(@beat)
  if @beat - @last_bud_beat >= beats_per_bud { @bud() }
  @colony.strain()
}

pub fn Dive.finish(edit self) {
  while not @is_over() { @step() }
}

fn Dive.drift(edit self) {
  if not @water.drift(@speed(), @beat) { return }
  for layer in @water.prey_at(@colony.meters()) { @hauls[Int(layer)].missed += 1 }
  @wake += 1
}

fn Dive.bud(edit self) {
  if not @colony.bud() { return }
  @last_bud_beat = @beat
  if @wake == 0 { return }

  // The bud has overtaken this prey, which hasn't got away after all.
  for layer in @water.prey_at(@colony.meters() - 1) { @hauls[Int(layer)].missed -= 1 }
  @wake -= 1
}

fn Dive.fish(edit self) {
  for place, sag in @sags() {
    layer = body.layer_reached(sag)
    if @colony.members[place].can_catch() and @water.take_prey(place, layer) {
      @colony.feed(place, @sea.prey_units)
      @hauls[Int(layer)].caught += 1
    }
  }
}
