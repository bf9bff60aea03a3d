// What follows from the way the members are arranged: how the stem hangs, and how fast it moves.
import ./member { Member }
import ./order { Kind }
import ./sea { Layer, Sea }
import ./water { Speed, top_speed }

// One swimmer's pull. Dividing the colony's pull by its drag gives centimeters a beat.
const pull = 160

spec fn is_float_at(kinds: [Kind], place: Int) -> Bool {
  0 <= place < kinds.size and kinds[place] == :float
}

// Whether there's a float just this far from `place`. The chain's whole length stands for none.
spec fn leads_to_float(kinds: [Kind], place: Int, sag: Int) -> Bool {
  0 <= sag <= kinds.size
    and (sag == kinds.size or is_float_at(kinds, place - sag) or is_float_at(kinds, place + sag))
}

// Each sag leads to a float, and no float is nearer.
pub spec fn are_sags_of(kinds: [Kind], distances: [Int]) -> Bool {
  distances.size == kinds.size and every place, sag in distances {
    leads_to_float(kinds, place, sag)
      and every other, kind in kinds { kind != :float or sag <= (place - other).abs() }
  }
}

// How far each member is from the nearest float, which is how far the stem sags there.
pub fn sags(kinds: [Kind]) -> List<Int> {
  claim are_sags_of(kinds, result)

  var distances = kinds.map(kind => if kind == :float { 0 } else { kinds.size })
  for place in 1..kinds.size {
    invariant every at, sag in distances {
      0 <= sag <= kinds.size and (sag == kinds.size or is_float_at(kinds, at - sag))
    }

    distances[place] = min(distances[place], distances[place - 1] + 1)
  }

  for place in reverse 1..kinds.size {
    invariant every at, sag in distances {
      every other, kind in kinds {
        kind != :float or (at < other and at < place - 1) or sag <= (at - other).abs()
      }
    }

    distances[place - 1] = min(distances[place - 1], distances[place] + 1)
  }

  distances
}

// The layer that a feeder's tentacle reaches.
pub table layer_reached(sag: Int) -> Layer {
  0..=1 => :upper
  2     => :middle
  else  => :deep
}

// A swimmer with no food stops pulling. One that's right behind another swimmer pulls double.
pub fn pull_of(members: [Member], place: Size) -> Int {
  if members[place].kind != :swimmer or members[place].store == 0 { return 0 }
  if place > 0 and members[place - 1].kind == :swimmer { 2 * pull } else { pull }
}

// How fast the water goes past the colony.
pub fn speed(members: [Member], sea: Sea) -> Speed {
  claim result >= sea.current

  var total_pull = 0
  for place in 0..members.size { total_pull += pull_of(members, place) }
  min(sea.current + total_pull / members.sum(member => member.kind.drag), top_speed)
}
