// How long a colony was at each beat, which is all that the chart or a comparison needs of it.
import ./dive { Dive }
import ./order { Order }
import ./recording { Recording }
import ./sea { Sea }

pub type Growth {
  pub readonly sea: Sea,
  pub readonly order: Order,
  pub readonly lengths: List<Int>,
}
  claim @lengths.size >= 1

pub fn Growth.new(recording: Recording) -> Growth {
  claim result.lengths.size == recording.beats.size
  claim every beat, dive in recording.beats { result.lengths[beat] == dive.colony.members.size }

  Growth {
    sea: recording.furthest().sea,
    order: recording.furthest().colony.order,
    lengths: recording.beats.map(dive => Int(dive.colony.meters())),
  }
}

pub fn Growth.last_beat(self) -> Int { @lengths.size - 1 }

pub fn Growth.last_meters(self) -> Int { @lengths[@last_beat()] }

// How many meters ahead of this colony another dive is. One that has broken keeps its final length.
pub fn Growth.lead_of(self, other: Dive) -> Int {
  claim other.colony.members.size - result
    == (@lengths.get(other.beat) else @lengths[@lengths.size - 1])

  other.colony.meters() - @lengths[min(other.beat, @last_beat())]
}
