// What one beat has to do, as the difference between a dive before it and after it. `Dive.step`
// claims all of this. None of it runs, and it mustn't be merged with the code that it checks.
import ./colony { Colony, bud_cost, has_budded }
import ./dive { Dive, beats_per_bud }
import ./member {
  Member, appetite, has_caught, has_lived_a_beat, meal_size, next_hunger, patience, reel_beats,
}
import ./sea { Layer, swarm_ends_at }
import ./stem { break_has_one_place, breaks_at, ends_starving_trio, fair_share, has_traded }
import ./water { has_lost_one, meters_ahead, meters_behind }

part proofs/adding
part proofs/beat
part proofs/ending

pub spec data Beat { before: Dive, after: Dive }

pub spec fn Beat.new(before: Dive, after: Dive) -> Beat { Beat { before, after } }

// Where there's no member, there's an empty account.
spec fn member_at(dive: Dive, place: Int) -> Member {
  dive.colony.members.get(place) else Member { kind: :float }
}

spec fn Beat.places(self) -> Int { @before.colony.members.size }

spec fn Beat.caught(self, place: Int) -> Int {
  member_at(@after, place).caught - member_at(@before, place).caught
}

spec fn Beat.passed_behind(self, place: Int) -> Int {
  member_at(@after, place).passed_behind - member_at(@before, place).passed_behind
}

spec fn Beat.eaten(self, place: Int) -> Int {
  member_at(@after, place).eaten - member_at(@before, place).eaten
}

spec fn Beat.spent_on_bud(self, place: Int) -> Int {
  member_at(@after, place).spent_on_bud - member_at(@before, place).spent_on_bud
}

spec fn Beat.held_before_passing(self, place: Int) -> Int {
  member_at(@before, place).store + @caught(place)
}

spec fn Beat.held_after_passing(self, place: Int) -> Int {
  @held_before_passing(place) + @passed_behind(place - 1) - @passed_behind(place)
}

spec fn Beat.meters_moved(self) -> Int { @after.water.drifted / 100 - @before.water.drifted / 100 }

// The prey that the current has brought below `place`, before any of it is caught.
pub spec fn Beat.prey_brought(self, place: Int) -> [Layer] {
  if place < meters_behind { @before.water.below(place - @meters_moved()) } else { [] }
}

// Next to a float a feeder fishes the upper layer, two away the middle, and any farther the deep.
pub spec fn layer_fished(sag: Int) -> Layer {
  if sag <= 1 { :upper } else if sag == 2 { :middle } else { :deep }
}

// A feeder that's neither reeling in nor full takes an animal from the layer that it reaches.
spec fn catches(member: Member, layer: Layer, prey: [Layer]) -> Bool {
  member.kind == :feeder and member.reeling == 0 and member.store < appetite and prey.has(layer)
}

// Across the fishing alone, either one animal has left the water below this member and become its
// food, or neither the member nor that water has changed.
pub spec fn has_fished(before: Dive, after: Dive, place: Int, layer: Layer) -> Bool {
  member = before.colony.members.get(place) else return false
  member_after = after.colony.members.get(place) else return false
  (prey, prey_after) = (before.water.below(place), after.water.below(place))
  if catches(member, layer, prey) {
    has_caught(member, member_after, before.sea.prey_units)
      and has_lost_one(prey, prey_after, layer)
  } else {
    member_after == member and prey_after == prey
  }
}

// A member gains one animal's worth of food if one leaves the water below it, and otherwise none.
spec fn Beat.fishes(self, place: Int, sag: Int) -> Bool {
  (member, layer) = (member_at(@before, place), layer_fished(sag))
  (prey, prey_left) = (@prey_brought(place), @after.water.below(place))
  reeling = member_at(@after, place).reeling
  if catches(member, layer, prey) {
    @caught(place) == @before.sea.prey_units
      and has_lost_one(prey, prey_left, layer)
      and reeling == reel_beats - 1
  } else {
    @caught(place) == 0 and prey_left == prey and reeling == max(member.reeling - 1, 0)
  }
}

pub spec fn Beat.turns_prey_into_food(self, sags: [Int]) -> Bool {
  sags.size == @places() and every place, sag in sags { @fishes(place, sag) }
}

// The farthest meter ahead is left out, since new prey comes in there.
pub spec fn Beat.spares_prey_out_of_reach(self) -> Bool {
  every place in 1 - meters_ahead..meters_behind {
    0 <= place < @places() or @after.water.below(place) == @prey_brought(place)
  }
}

pub spec fn Beat.brings_prey_only_in_the_swarm(self) -> Bool {
  farthest = @after.water.meters[0]
  if @meters_moved() == 0 { return farthest == @before.water.meters[0] }
  @after.beat < swarm_ends_at or farthest.is_empty()
}

// New prey depends only on the water, the speed and the beat.
pub spec fn Beat.throws_the_dice_once(self) -> Bool {
  if not (@before.water.after_drift(@before.speed(), @after.beat) returns _) { return false }
  drifted = @before.water.after_drift(@before.speed(), @after.beat)
  @after.water.has_dice_of(drifted) and @after.water.meters[0] == drifted.meters[0]
}

// Each pair of neighbors shares just once, and nothing goes past the last member.
pub spec fn Beat.passes_food_once(self) -> Bool {
  every place in 0..@places() {
    share = fair_share(@held_before_passing(place), @held_before_passing(place + 1))
    @passed_behind(place) == if place + 1 < @places() { share } else { 0 }
  }
}

// A member gives away only what it already held or has just caught, and never what it's given.
pub spec fn Beat.moves_no_unit_twice(self) -> Bool {
  every place in 0..@places() {
    given = max(@passed_behind(place), 0) + max(-@passed_behind(place - 1), 0)
    given <= @held_before_passing(place)
  }
}

pub spec fn Beat.serves_each_meal_once(self) -> Bool {
  every place, member in @before.colony.members {
    held = @held_after_passing(place)
    @eaten(place) == meal_size(member.kind, held, @after.beat)
      and member_at(@after, place).hunger == next_hunger(member.hunger, held)
  }
}

// A bud that's due comes just when the last member has its cost left after eating. That member
// alone pays, and the new one starts with an empty account.
pub spec fn Beat.buds_if_affordable(self, is_due: Bool) -> Bool {
  end = @places() - 1
  grows = is_due and @held_after_passing(end) - @eaten(end) >= bud_cost
  bud = member_at(@after, end + 1)
  @after.colony.members.size == (if grows { end + 2 } else { end + 1 })
    and @spent_on_bud(end) == (if grows { bud_cost } else { 0 })
    and bud == Member { kind: bud.kind }
    and every place in 0..end { @spent_on_bud(place) == 0 }
}
