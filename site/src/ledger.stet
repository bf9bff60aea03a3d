// Adds up where a colony's food has gone.
import ./colony { Colony }
import ./member { Member }
import ./order { Kind }

pub data Ledger {
  caught: Int = 0,
  swimmers: Int = 0,
  feeders: Int = 0,
  floats: Int = 0,
  buds: Int = 0,
  stored: Int = 0,
  lost: Int = 0,
}

spec fn eaten_by(members: [Member], kind: Kind) -> Int {
  members.sum(member => if member.kind == kind { member.eaten } else { 0 })
}

pub fn Ledger.new(colony: Colony) -> Ledger {
  spec first_lost = colony.break_at else colony.members.size

  // Every whole unit caught is stored, spent or lost with a broken piece.
  claim result.caught
    == result.stored + result.lost + result.swimmers + result.feeders + result.floats + result.buds
  claim result.caught == colony.members.sum(member => member.caught)
  claim result.swimmers == eaten_by(colony.members, :swimmer)
  claim result.feeders == eaten_by(colony.members, :feeder)
  claim result.floats == eaten_by(colony.members, :float)
  claim result.buds == colony.members.sum(member => member.spent_on_bud)
  claim result.stored + result.lost == colony.members.sum(member => member.store)
  claim result.lost == colony.members[first_lost..].sum(member => member.store)

  var ledger = Ledger {}
  for place, member in colony.members {
    // What the members so far can't account for is just what they've passed to this one.
    invariant ledger.caught
      == ledger.stored
        + ledger.lost
        + ledger.swimmers
        + ledger.feeders
        + ledger.floats
        + ledger.buds
        + (if place == 0 { 0 } else { colony.members[place - 1].passed_behind })

    invariant ledger.lost == colony.members[min(first_lost, place)..place].sum(it => it.store)

    ledger.caught += member.caught
    ledger.buds += member.spent_on_bud
    match member.kind {
      :swimmer => ledger.swimmers += member.eaten
      :feeder => ledger.feeders += member.eaten
      :float => ledger.floats += member.eaten
    }

    if colony.is_lost(place) { ledger.lost += member.store } else { ledger.stored += member.store }
  }

  ledger
}
