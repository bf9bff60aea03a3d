part of beat

spec fn Beat.keeps_catches(self, fished: [Member]) -> Bool {
  every place, member in fished {
    Member { caught, reeling, .. } = member_at(@after, place)
    caught == member.caught and reeling == max(member.reeling - 1, 0)
  }
}

// Joins what's known of the members after each stage into the rules of the whole beat.
pub proof fn stages_make_a_beat(
  beat: Beat,
  fished: [Member],
  traded: [Member],
  fed: [Member],
  is_due: Bool,
) {
  spec before = beat.before.colony.members
  spec after = beat.after.colony.members

  require fished.size == before.size and traded.size == before.size and fed.size == before.size
  require every place, member in fished {
    member == before[place] or has_caught(before[place], member, beat.before.sea.prey_units)
  }

  require every place, member in traded { has_traded(fished, place, member) }
  require every place, member in fed { has_lived_a_beat(traded[place], member, beat.after.beat) }
  require if is_due and fed[fed.size - 1].store >= bud_cost {
    has_budded(fed, after)
  } else {
    after == fed
  }

  claim beat.keeps_catches(fished)
  claim beat.passes_food_once()
  claim beat.moves_no_unit_twice()
  claim beat.serves_each_meal_once()
  claim beat.buds_if_affordable(is_due)

  prove every place, member in fed {
    last = member_at(beat.after, place)
    last == Member { ..member, store: last.store, spent_on_bud: last.spent_on_bud }
  }

  prove every place, member in fished {
    beat.held_before_passing(place) == member.store and member.store >= 0
  }

  prove every place, member in traded {
    beat.passed_behind(place) == member.passed_behind - fished[place].passed_behind
  }

  prove beat.passes_food_once()
  prove every place, member in traded { beat.held_after_passing(place) == member.store }
  prove every place, member in fed { beat.eaten(place) == traded[place].store - member.store }
  prove every place, member in fed { member.spent_on_bud == before[place].spent_on_bud }
}

// The later stages leave both the catches and the water alone.
pub proof fn catches_last_the_beat(beat: Beat, drifted: Dive, fished: Dive, sags: [Int]) {
  require drifted.colony.members == beat.before.colony.members and drifted.sea == beat.before.sea
  require every place in 0..meters_behind { drifted.water.below(place) == beat.prey_brought(place) }
  require sags.size == beat.places()
  require every place, sag in sags { has_fished(drifted, fished, place, layer_fished(sag)) }
  require beat.keeps_catches(fished.colony.members)
  require beat.after.water.meters == fished.water.meters
  claim beat.turns_prey_into_food(sags)

  prove every place, sag in sags { beat.fishes(place, sag) }
}
