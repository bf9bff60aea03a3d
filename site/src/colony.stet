// The chain of members. Only this file can change one, so its claims hold for the whole page.
import ./member { Member, has_caught, has_lived_a_beat, patience, reel_beats }
import ./order { Order, founders, kind_at }
import ./stem

pub const bud_cost = 5

pub type Colony {
  pub readonly order: Order,
  // From the head to the growing end. A broken piece stays in the list, for the record.
  pub readonly members: List<Member>,
  // The place of the first member that was lost, once the stem has broken.
  pub readonly break_at: Size? = none,
}
  claim @members.size >= founders.size
  claim if @break_at is some(place) { place < @members.size }
  // A break is where the starving stretch is, and nothing moves it afterward.
  claim if @break_at is not none { stem.breaks_at(@members, @break_at) }
  // The members stand in the written order.
  claim every place, member in @members { member.kind == kind_at(@order, place) }
  // No member makes, destroys or owes food.
  claim every member in @members { member.is_balanced() }
  claim every member in @members { member.kind == :feeder or member.caught == 0 }
  claim every member in @members { 0 <= member.hunger <= patience }
  // Each member behind the founders was paid for by the one ahead of it, and nobody else has paid.
  claim every place, member in @members {
    member.spent_on_bud == if founders.size <= place + 1 < @members.size { bud_cost } else { 0 }
  }
  // What a member has passed on, its neighbor has taken, and nothing leaks from either end.
  claim every place in 1..@members.size {
    @members[place].taken_from_ahead == @members[place - 1].passed_behind
  }
  claim @members[0].taken_from_ahead == 0 and @members[@members.size - 1].passed_behind == 0

// Just the founders, who have no food and no hunger.
pub spec fn Colony.is_newborn(self) -> Bool {
  @break_at is none
    and @members.size == founders.size
    and every member in @members { member == Member { kind: member.kind } }
}

pub fn Colony.new(order: Order) -> Colony {
  claim result.order == order and result.is_newborn()

  Colony { order, members: founders.map(kind => Member { kind }) }
}

// Each member is a meter long. This is the score, so it counts a broken piece too.
pub fn Colony.meters(self) -> Size {
  claim (result - founders.size) * bud_cost == @members.sum(member => member.spent_on_bud)

  proof front_has_paid_for_its_buds(self, @members.size - 1)
  @members.size
}

proof fn front_has_paid_for_its_buds(colony: Colony, count: Int) {
  require 0 <= count < colony.members.size
  claim colony.members[..count].sum(member => member.spent_on_bud)
    == max(count + 1 - founders.size, 0) * bud_cost

  if count > 0 { front_has_paid_for_its_buds(colony, count - 1) }
}

pub fn Colony.is_broken(self) -> Bool { @break_at is not none }

pub fn Colony.is_lost(self, place: Int) -> Bool { @break_at is some(first) and place >= first }

// Whether another order would have budded these same members.
pub fn Colony.fits(self, other: Order) -> Bool {
  claim result == every place, member in @members { member.kind == kind_at(other, place) }

  for place, member in @members {
    if member.kind != kind_at(other, place) { return false }
  }

  true
}

pub spec fn Colony.units_caught(self) -> Int { @members.sum(member => member.caught) }

// Gives prey that's worth `units` to the member at `place`.
pub fn Colony.feed(edit self, place: Size, units: Size) {
  require not @is_broken() and place < @members.size and @members[place].can_catch()
  claim @members.size == old @members.size
  claim has_caught(old @members[place], @members[place], units)
  claim every other, before in old @members { other == place or @members[other] == before }
  claim @units_caught() == old @units_caught() + units

  edit feeder = @members[place]
  feeder.store += units
  feeder.caught += units
  feeder.reeling = reel_beats
}

// Every pair of neighbors shares at the same moment.
pub fn Colony.pass_food(edit self) {
  require not @is_broken()
  claim @members.size == old @members.size
  claim every place, after in @members { stem.has_traded(old @members, place, after) }
  claim @units_caught() == old @units_caught()

  @members = List.filled_by(@members.size, place => stem.after_passing(@members, place))
}

pub fn Colony.eat(edit self, beat: Int) {
  require not @is_broken()
  claim @members.size == old @members.size
  claim every place, before in old @members { has_lived_a_beat(before, @members[place], beat) }
  claim @units_caught() == old @units_caught()

  @members = @members.map(member => member.after_beat(beat))
}

// The last member has paid for a new one, which has an empty account. Nothing else has changed.
pub spec fn has_budded(before: [Member], after: [Member]) -> Bool {
  end = before.size - 1
  if end < 0 or after.size != end + 2 { return false }
  Member { store, spent_on_bud, .. } = after[end]
  store == before[end].store - bud_cost
    and spent_on_bud == before[end].spent_on_bud + bud_cost
    and after[end] == Member { ..before[end], store, spent_on_bud }
    and after[end + 1] == Member { kind: after[end + 1].kind }
    and every place in 0..end { after[place] == before[place] }
}

// Adds the next member of the order if the last member can pay for it, and says whether it could.
pub fn Colony.bud(edit self) -> Bool {
  require not @is_broken()
  spec end = old @members.size - 1
  claim result == (old @members[end].store >= bud_cost)
  claim if not result { identical(self, old self) }
  claim if result { has_budded(old @members, @members) }
  claim @order == old @order
  claim @units_caught() == old @units_caught()

  last = @members.size - 1
  if @members[last].store < bud_cost { return false }
  @members[last].store -= bud_cost
  @members[last].spent_on_bud += bud_cost
  @members.push(Member { kind: kind_at(@order, @members.size) })
  true
}

// Breaks the stem if a stretch of it is starving.
pub fn Colony.strain(edit self) {
  require not @is_broken()
  claim @members == old @members and @order == old @order
  claim stem.breaks_at(@members, @break_at)

  @break_at = stem.find_break(@members)
}
