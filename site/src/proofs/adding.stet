// Why adding to an order changes nothing that has happened: a beat only reads the order to choose
// the kind of its bud.
part of beat

// Whether two dives are at the same beat, with the same members, food and prey, whatever their
// orders.
pub spec fn are_alike(one: Dive, other: Dive) -> Bool {
  one.sea == other.sea
    and one.beat == other.beat
    and one.last_bud_beat == other.last_bud_beat
    and one.colony.members == other.colony.members
    and one.colony.break_at == other.colony.break_at
    and identical(one.water, other.water)
}

spec fn start_alike(one: Beat, other: Beat) -> Bool {
  are_alike(one.before, other.before)
    and one.after.beat == other.after.beat
    and one.after.water.drifted == other.after.water.drifted
}

proof fn fish_alike(one: Beat, other: Beat, sags: [Int]) {
  require start_alike(one, other)
  require one.turns_prey_into_food(sags) and other.turns_prey_into_food(sags)
  claim every place in 0..one.places() {
    one.caught(place) == other.caught(place)
      and member_at(one.after, place).reeling == member_at(other.after, place).reeling
      and one.after.water.below(place) == other.after.water.below(place)
  }
}

proof fn leave_the_same_water(one: Beat, other: Beat) {
  require start_alike(one, other) and one.after.sea == other.after.sea
  require every place in 0..one.places() {
    one.after.water.below(place) == other.after.water.below(place)
  }

  require one.spares_prey_out_of_reach() and other.spares_prey_out_of_reach()
  require one.after.water.has_dice_of(other.after.water)
    and one.after.water.meters[0] == other.after.water.meters[0]
  claim identical(one.after.water, other.after.water)
}

proof fn share_alike(one: Beat, other: Beat) {
  require start_alike(one, other)
  require every place in 0..one.places() { one.caught(place) == other.caught(place) }
  require one.passes_food_once() and other.passes_food_once()
  claim every place in 0..one.places() {
    one.passed_behind(place) == other.passed_behind(place)
      and one.held_after_passing(place) == other.held_after_passing(place)
  }
}

proof fn leave_the_same_members(one: Beat, other: Beat, is_due: Bool) {
  spec members = one.after.colony.members
  spec others = other.after.colony.members

  require start_alike(one, other) and one.after.colony.fits(other.after.colony.order)
  require every place in 0..one.places() {
    one.caught(place) == other.caught(place)
      and member_at(one.after, place).reeling == member_at(other.after, place).reeling
  }

  require one.passes_food_once() and other.passes_food_once()
  require one.serves_each_meal_once() and other.serves_each_meal_once()
  require one.buds_if_affordable(is_due) and other.buds_if_affordable(is_due)

  claim members == others

  share_alike(one, other)
  prove every place in 0..one.places() {
    one.eaten(place) == other.eaten(place)
      and member_at(one.after, place).hunger == member_at(other.after, place).hunger
  }

  prove members.size == others.size
  prove every place, member in members { member.kind == others[place].kind }
  prove every place in 0..one.places() {
    members[place].passed_behind == others[place].passed_behind
  }

  prove every place in 0..one.places() {
    members[place].taken_from_ahead == others[place].taken_from_ahead
  }

  prove every place in 0..one.places() { members[place].spent_on_bud == others[place].spent_on_bud }
  prove every place in 0..one.places() {
    members[place].caught == others[place].caught and members[place].eaten == others[place].eaten
  }

  prove every place in 0..one.places() { members[place].store == others[place].store }
  prove every place, member in members { member == others[place] }
}

pub proof fn steps_alike(one: Dive, other: Dive) {
  require one.stepped() returns _ and other.stepped() returns _
  require are_alike(one, other)
    and not one.is_over()
    and one.stepped().colony.fits(other.colony.order)
  claim are_alike(one.stepped(), other.stepped())

  spec first = Beat(one, one.stepped())
  spec second = Beat(other, other.stepped())
  prove one.speed() == other.speed() and one.sags() == other.sags()
  prove start_alike(first, second)
  prove first.throws_the_dice_once() and second.throws_the_dice_once()
  spec drifted = one.water.after_drift(one.speed(), one.beat + 1)
  prove identical(drifted, other.water.after_drift(other.speed(), other.beat + 1))
  prove first.after.water.has_dice_of(drifted) and second.after.water.has_dice_of(drifted)
  fish_alike(first, second, one.sags())
  leave_the_same_water(first, second)
  leave_the_same_members(first, second, one.beat + 1 - one.last_bud_beat >= beats_per_bud)
  break_has_one_place(
    first.after.colony.members, first.after.colony.break_at, second.after.colony.break_at,
  )
}
