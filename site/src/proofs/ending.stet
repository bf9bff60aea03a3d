// Why every dive ends, whatever the dice say. The swarm ends, the current carries the last prey out
// of the water, the stores are eaten up, and then the head starves.
part of beat

// Every kind has a meal due on one beat in this many.
const beats_per_common_meal = 10

// Whether no prey has come in since the water had drifted by `mark` meters.
pub spec fn is_clear_since(dive: Dive, mark: Int) -> Bool {
  every index, prey in dive.water.meters {
    index >= dive.water.drifted / 100 - mark or prey.is_empty()
  }
}

pub spec fn beats_of_swarm_left(dive: Dive) -> Int { max(swarm_ends_at - dive.beat, 0) }

// In centimeters.
pub spec fn drift_until_clear(dive: Dive, mark: Int) -> Int {
  max((mark + dive.water.meters.size) * 100 - dive.water.drifted, 0)
}

pub spec fn food_uneaten(dive: Dive) -> Int {
  dive.colony.members.sum(member => member.caught - member.eaten)
}

spec fn holds_food(dive: Dive) -> Bool {
  any member in dive.colony.members { member.store > 0 }
}

// Counts down to the next common meal while there's food, and after that to the head's starving.
pub spec fn wait_left(dive: Dive) -> Int {
  members = dive.colony.members
  if dive.is_over() { return 0 }
  if holds_food(dive) {
    1 + 3 * patience + beats_per_common_meal - dive.beat % beats_per_common_meal
  } else {
    1 + 3 * patience - members[0].hunger - members[1].hunger - members[2].hunger
  }
}

proof fn front_has_caught_its_meals(colony: Colony, count: Int) {
  require 1 <= count <= colony.members.size
  claim colony.members[..count].sum(member => member.caught - member.eaten)
    >= colony.members[count - 1].passed_behind

  if count > 1 { front_has_caught_its_meals(colony, count - 1) }
}

proof fn nothing_uncaught_is_eaten(dive: Dive) {
  claim food_uneaten(dive) >= 0

  front_has_caught_its_meals(dive.colony, dive.colony.members.size)
}

proof fn water_stays_clear(beat: Beat, sags: [Int], mark: Int) {
  require beat.turns_prey_into_food(sags) and beat.spares_prey_out_of_reach()
  require beat.brings_prey_only_in_the_swarm() and beat.after.beat >= swarm_ends_at
  require 0 <= beat.meters_moved() <= 1 and is_clear_since(beat.before, mark)
  claim is_clear_since(beat.after, mark)
  claim if drift_until_clear(beat.before, mark) == 0 {
    every place in 0..beat.places() { beat.caught(place) == 0 }
  }

  prove every index, prey in beat.after.water.meters {
    if 0 < index < beat.after.water.drifted / 100 - mark { prey.is_empty() }
  } by {
    prove beat.prey_brought(index - meters_ahead).is_empty()
  }
}

// Passing can empty a member, but then its neighbor has some.
proof fn food_outlasts_passing(beat: Beat, place: Int) {
  require beat.passes_food_once() and 0 <= place < beat.places()
  require every other in 0..beat.places() { beat.caught(other) == 0 }
  require beat.before.colony.members[place].store > 0
  claim beat.held_after_passing(place) > 0
    or (place + 1 < beat.places() and beat.held_after_passing(place + 1) > 0)
}

proof fn meals_use_food_up(before: [Member], after: [Member]) {
  require before.size == after.size
  require every place, member in before {
    after[place].caught == member.caught and after[place].eaten >= member.eaten
  }

  claim every place, member in before {
    after.sum(it => it.caught - it.eaten) + after[place].eaten - member.eaten
      <= before.sum(it => it.caught - it.eaten)
  }

  claim after.sum(it => it.caught - it.eaten) <= before.sum(it => it.caught - it.eaten)

  if before.size > 0 {
    meals_use_food_up(before[..before.size - 1], after[..after.size - 1])
  }
}

proof fn fasting_nears_the_end(beat: Beat, is_due: Bool) {
  require every place in 0..beat.places() { beat.caught(place) == 0 }
  require beat.passes_food_once()
    and beat.serves_each_meal_once()
    and beat.buds_if_affordable(is_due)
  require beat.after.beat == beat.before.beat + 1
  require beat.after.is_over() or not ends_starving_trio(beat.after.colony.members, 2)
  require not beat.before.is_over()
  claim food_uneaten(beat.after) <= food_uneaten(beat.before)
  claim food_uneaten(beat.after) < food_uneaten(beat.before)
    or wait_left(beat.after) < wait_left(beat.before)

  spec before = beat.before.colony.members
  spec after = beat.after.colony.members[..beat.places()]
  prove every place, member in before {
    after[place].caught == member.caught and after[place].eaten >= member.eaten
  } by {
    prove beat.caught(place) == 0 and beat.eaten(place) >= 0
  }

  meals_use_food_up(before, after)
  prove food_uneaten(beat.after) == after.sum(it => it.caught - it.eaten)
  if before.find_where(member => member.store > 0) is some(place) {
    food_outlasts_passing(beat, place)
    spec eater = if beat.held_after_passing(place) > 0 { place } else { place + 1 }
    if beat.after.beat % beats_per_common_meal == 0 {
      prove beat.after.beat % before[eater].kind.beats_per_meal == 0 by { cases before[eater].kind }
      prove after[eater].eaten == before[eater].eaten + 1
    }
  } else {
    prove every place in 0..beat.places() { beat.held_before_passing(place) == 0 }
    prove every place in -1..beat.places() { beat.passed_behind(place) == 0 }
    prove every place in 0..beat.places() { beat.held_after_passing(place) == 0 }
    prove every place, member in after {
      member.store == 0 and member.hunger == min(before[place].hunger + 1, patience)
    } by {
      prove beat.held_after_passing(place) == 0
        and beat.eaten(place) == 0
        and beat.spent_on_bud(place) >= 0
    }

    prove not holds_food(beat.after)
  }
}

pub proof fn nears_the_end(beat: Beat, sags: [Int], is_due: Bool, mark: Int) {
  spec before = beat.before
  spec after = beat.after

  require not before.is_over() and is_clear_since(before, mark)
  require after.beat == before.beat + 1 and 0 < after.water.drifted - before.water.drifted <= 100
  require beat.turns_prey_into_food(sags) and beat.spares_prey_out_of_reach()
  require beat.brings_prey_only_in_the_swarm() and beat.passes_food_once()
  require beat.serves_each_meal_once() and beat.buds_if_affordable(is_due)
  require breaks_at(after.colony.members, after.colony.break_at)

  claim if beats_of_swarm_left(before) == 0 { is_clear_since(after, mark) }
  claim if beats_of_swarm_left(before) == 0 and drift_until_clear(before, mark) == 0 {
    food_uneaten(after) >= 0
      and (food_uneaten(after), wait_left(after)) < (food_uneaten(before), wait_left(before))
  }

  if beats_of_swarm_left(before) > 0 { return }
  water_stays_clear(beat, sags, mark)
  if drift_until_clear(before, mark) > 0 { return }
  nothing_uncaught_is_eaten(after)
  fasting_nears_the_end(beat, is_due)
}
