// One body in the chain. It keeps its own account of every unit of food that it has handled.
import ./order { Kind }

// A member is starving once it has gone this many more beats without food than with it.
pub const patience = 30

// A feeder that holds this much lets prey go by.
pub const appetite = 40

// How many beats a feeder takes to reel in a catch.
pub const reel_beats = 10

pub data Member {
  kind: Kind,
  store: Int = 0,
  caught: Int = 0,
  eaten: Int = 0,
  spent_on_bud: Int = 0,
  // Net totals for the stem on each side. They're negative if more food went toward the head.
  taken_from_ahead: Int = 0,
  passed_behind: Int = 0,
  hunger: Int = 0,
  reeling: Int = 0,
}

// Whether the member's store is just what came in less what went out.
pub spec fn Member.is_balanced(self) -> Bool {
  @store >= 0
    and @eaten >= 0
    and @spent_on_bud >= 0
    and @store == @caught + @taken_from_ahead - @passed_behind - @eaten - @spent_on_bud
}

pub fn Member.is_hungry(self) -> Bool { @hunger > 0 }

pub fn Member.is_starving(self) -> Bool { @hunger >= patience }

pub fn Member.can_catch(self) -> Bool { @kind == :feeder and @reeling == 0 and @store < appetite }

// A catch goes into the feeder's store and is booked as caught, and nothing else is booked.
pub spec fn has_caught(before: Member, after: Member, units: Int) -> Bool {
  Member { store, caught, .. } = after
  store == before.store + units
    and caught == before.caught + units
    and after == Member { ..before, store, caught, reeling: reel_beats }
}

// A meal is one unit. It's eaten on the beats when it's due, by a member that holds any food.
pub spec fn meal_size(kind: Kind, held: Int, beat: Int) -> Int {
  if held > 0 and beat % kind.beats_per_meal == 0 { 1 } else { 0 }
}

// Hunger eases by one in a beat with food, and builds by one in a beat without.
pub spec fn next_hunger(hunger: Int, held: Int) -> Int {
  if held > 0 { max(hunger - 1, 0) } else { min(hunger + 1, patience) }
}

// The meal comes out of the member's store, and the rest of its account stays as it was.
pub spec fn has_lived_a_beat(before: Member, after: Member, beat: Int) -> Bool {
  meal = meal_size(before.kind, before.store, beat)
  Member { store, eaten, hunger, reeling, .. } = after
  store == before.store - meal
    and eaten == before.eaten + meal
    and hunger == next_hunger(before.hunger, before.store)
    and reeling == max(before.reeling - 1, 0)
    and after == Member { ..before, store, eaten, hunger, reeling }
}

// The member after a beat, in which it eats if a meal is due and goes hungry if it has nothing.
pub fn Member.after_beat(self, beat: Int) -> Member {
  claim has_lived_a_beat(self, result, beat)

  has_food = @store > 0
  meal = if has_food and beat % @kind.beats_per_meal == 0 { 1 } else { 0 }
  Member {
    ..self,
    store: @store - meal,
    eaten: @eaten + meal,
    hunger: if has_food { max(@hunger - 1, 0) } else { min(@hunger + 1, patience) },
    reeling: max(@reeling - 1, 0),
  }
}
