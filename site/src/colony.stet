// The chain of members. Only this file can change one, so its claims hold for the whole page.
import ./member { Member, reel_beats }
import ./order { Order, founders, kind_at }
import ./stem

pub const bud_cost = 5

// `members` runs from the head to the growing end.
pub type Colony { pub readonly order: Order, pub readonly members: List<Member> }
  claim @members.size >= founders.size
  // The members stand in the written order.
  claim every place, member in @members { member.kind == kind_at(@order, place) }
  // No member makes, destroys or owes food.
  claim every member in @members { member.is_balanced() }
  // What a member has passed on, its neighbor has taken, and nothing leaks from either end.
  claim every place in 1..@members.size {
    @members[place].taken_from_ahead == @members[place - 1].passed_behind
  }
  claim @members[0].taken_from_ahead == 0 and @members[@members.size - 1].passed_behind == 0

pub fn Colony.new(order: Order) -> Colony {
  Colony { order, members: founders.map(kind => Member { kind }) }
}

// Each member is a meter long.
pub fn Colony.meters(self) -> Size { @members.size }

// Gives prey that's worth `units` to the member at `place`.
pub fn Colony.feed(edit self, place: Size, units: Size) {
  require place < @members.size and @members[place].can_catch()

  edit feeder = @members[place]
  feeder.store += units
  feeder.caught += units
  feeder.reeling = reel_beats
}

// Every pair of neighbors shares at the same moment.
pub fn Colony.pass_food(edit self) {
  claim @members.size == old @members.size
  claim every place, before in old @members {
    @members[place].store
      == before.store + stem.crossing(old @members, place) - stem.crossing(old @members, place + 1)
  }

  @members = List.filled_by(@members.size, place => stem.after_passing(@members, place))
}

pub fn Colony.eat(edit self, beat: Int) {
  @members = @members.map(member => member.after_beat(beat))
}

// Adds the next member of the order if the last member can pay for it, and says whether it could.
pub fn Colony.bud(edit self) -> Bool {
  spec end = old @members.size - 1
  claim result == (old @members[end].store >= bud_cost)
  claim if not result { identical(self, old self) }
  claim if result {
    @members.size == end + 2
      and @members[end + 1].store == 0
      and @members[end].store == old @members[end].store - bud_cost
  }

  claim @order == old @order and every place in 0..end { @members[place] == old @members[place] }

  last = @members.size - 1
  if @members[last].store < bud_cost { return false }
  @members[last].store -= bud_cost
  @members[last].spent_on_bud += bud_cost
  @members.push(Member { kind: kind_at(@order, @members.size) })
  true
}
