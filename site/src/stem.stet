// How food moves along the shared stem, and where the stem gives way.
import ./member { Member, patience }

// A third of the difference, to the nearest whole unit.
pub spec fn fair_share(ahead: Int, behind: Int) -> Int { (ahead - behind + 1).floor_div(3) }

// The fuller of two neighbors gives the other about a third of the difference between them. With a
// third, a member can serve both sides in one beat from what it already holds.
fn share(ahead: Int, behind: Int) -> Int {
  claim result == fair_share(ahead, behind)

  if ahead >= behind { (ahead - behind + 1) / 3 } else { -((behind - ahead + 1) / 3) }
}

// What will cross the stem just ahead of `place` in the next beat. It's negative if the food is
// going toward the head. Nothing crosses either end of the chain.
pub fn crossing(members: [Member], place: Int) -> Int {
  claim if 0 < place < members.size {
    result == fair_share(members[place - 1].store, members[place].store)
  } else {
    result == 0
  }

  if 0 < place < members.size { share(members[place - 1].store, members[place].store) } else { 0 }
}

// Nobody hands on more than they held when the beat began, so no unit can skip over a member.
pub proof fn food_moves_one_place_a_beat(ahead: Int, held: Int, behind: Int) {
  require ahead >= 0 and held >= 0 and behind >= 0
  claim max(-fair_share(ahead, held), 0) + max(fair_share(held, behind), 0) <= held
}

// Food never goes from an emptier member to a fuller one.
pub proof fn food_goes_to_the_emptier(ahead: Int, behind: Int) {
  claim (fair_share(ahead, behind) > 0) == (ahead >= behind + 2)
  claim (fair_share(ahead, behind) < 0) == (behind >= ahead + 2)
}

// The member has traded once with each neighbor, and booked that and nothing else.
pub spec fn has_traded(members: [Member], place: Int, after: Member) -> Bool {
  before = members.get(place) else return false
  taken = if place > 0 { fair_share(members[place - 1].store, before.store) } else { 0 }
  passed = if place + 1 < members.size {
    fair_share(before.store, members[place + 1].store)
  } else {
    0
  }

  Member { store, taken_from_ahead, passed_behind, .. } = after
  store == before.store + taken - passed
    and taken_from_ahead == before.taken_from_ahead + taken
    and passed_behind == before.passed_behind + passed
    and after == Member { ..before, store, taken_from_ahead, passed_behind }
}

// The member at `place`, once it has traded with its two neighbors.
pub fn after_passing(members: [Member], place: Size) -> Member {
  member = members[place]
  (taken, passed) = (crossing(members, place), crossing(members, place + 1))
  Member {
    ..member,
    store: member.store + taken - passed,
    taken_from_ahead: member.taken_from_ahead + taken,
    passed_behind: member.passed_behind + passed,
  }
}

// Whether the member at `place` and the two ahead of it are all starving.
pub spec fn ends_starving_trio(members: [Member], place: Int) -> Bool {
  2 <= place < members.size
    and members[place - 2].hunger >= patience
    and members[place - 1].hunger >= patience
    and members[place].hunger >= patience
}

// Whether this is where the stem has to part: at the front of the hungry stretch that holds the
// first three starving members in a row, or nowhere if there aren't three.
pub spec fn breaks_at(members: [Member], break_at: Size?) -> Bool {
  first = break_at
    else return every place in 0..members.size { not ends_starving_trio(members, place) }

  first < members.size
    and (first == 0 or members[first - 1].hunger <= 0)
    and any last in first..members.size {
      ends_starving_trio(members, last)
        and (every place in 0..last { not ends_starving_trio(members, place) })
        and every place in first..=last { members[place].hunger > 0 }
    }
}

// The rule leaves no choice of where to break.
pub proof fn break_has_one_place(members: [Member], one: Size?, other: Size?) {
  require breaks_at(members, one) and breaks_at(members, other)
  claim one == other
}

// A break never takes a fed member that's ahead of all the starvation, and never leaves any of
// three starving neighbors on the colony.
pub proof fn break_takes_no_more_or_less(members: [Member], first: Size, place: Size) {
  require breaks_at(members, first) and place < members.size
  claim if members[place].hunger == 0
      and every ahead in 0..place { members[ahead].hunger < patience } {
    place < first
  }

  claim if ends_starving_trio(members, place) { first <= place - 2 }
}

// The stem breaks when three members in a row are starving. It parts ahead of the whole hungry
// stretch that they're in, and this returns the place of the first member to be lost.
pub fn find_break(members: [Member]) -> Size? {
  claim breaks_at(members, result)

  var stretch_start: Size = 0
  for place, member in members {
    invariant every hungry in stretch_start..place { members[hungry].hunger > 0 }
    invariant every ahead in 0..place { not ends_starving_trio(members, ahead) }

    if not member.is_hungry() { stretch_start = place + 1 }
    if place >= 2 and members[place - 2..=place].all(it => it.is_starving()) {
      return stretch_start
    }
  }

  none
}
