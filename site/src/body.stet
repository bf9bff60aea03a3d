// What follows from the way the members are arranged: how the stem hangs, and how fast it moves.
import ./member { Member }
import ./order { Kind }
import ./sea { Layer, Sea }
import ./water { Speed, top_speed }

// One swimmer's pull. Dividing the colony's pull by its drag gives centimeters a beat.
const pull = 160

// How far each member is from the nearest float, which is how far the stem sags there.
pub fn sags(kinds: [Kind]) -> List<Int> {
  claim result.size == kinds.size

  var distances = kinds.map(kind => if kind == :float { 0 } else { kinds.size })
  for place in 1..kinds.size {
    distances[place] = min(distances[place], distances[place - 1] + 1)
  }

  for place in reverse 1..kinds.size {
    distances[place - 1] = min(distances[place - 1], distances[place] + 1)
  }

  distances
}

// The layer that a feeder's tentacle reaches.
pub table layer_reached(sag: Int) -> Layer {
  0..=1 => :upper
  2     => :middle
  else  => :deep
}

// A swimmer with no food stops pulling. One that's right behind another swimmer pulls double.
pub fn pull_of(members: [Member], place: Size) -> Int {
  if members[place].kind != :swimmer or members[place].store == 0 { return 0 }
  if place > 0 and members[place - 1].kind == :swimmer { 2 * pull } else { pull }
}

// How fast the water goes past the colony.
pub fn speed(members: [Member], sea: Sea) -> Speed {
  claim result >= sea.current

  var total_pull = 0
  for place in 0..members.size { total_pull += pull_of(members, place) }
  min(sea.current + total_pull / members.sum(member => member.kind.drag), top_speed)
}
