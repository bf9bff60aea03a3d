// The beats that are worth going back to in a finished dive.
import ./dive { Dive }
import ./landmarks { Landmark }
import ./member { patience }

pub type Event = outgrew(Landmark) | last_bud | first_starving | broke

pub data DiveMoment { event: Event, beat: Int }

// Moments that share a beat are listed in this order.
const events: List<Event> =
  Landmark.all.map(it => Event.outgrew(it)) + [Event.last_bud, :first_starving, :broke]

// Whether a beat ends with what the event is about: more length, a new bud, starvation or a break.
spec fn shows(event: Event, beats: [Dive], beat: Int) -> Bool {
  dive = beats.get(beat) else return false
  match event {
    :outgrew(landmark) => dive.colony.members.size > landmark.meters
    :last_bud => beat > 0 and dive.colony.members.size > beats[beat - 1].colony.members.size
    :first_starving => any member in dive.colony.members { member.hunger >= patience }
    :broke => dive.colony.break_at is not none
  }
}

// `beats` has the dive as each beat left it. This is none if the event never came.
fn beat_of(event: Event, beats: [Dive]) -> Int? {
  claim if result is some(beat) { shows(event, beats, beat) }

  // It's the last such beat for a bud, and the first for the others.
  claim every other in 0..beats.size {
    not shows(event, beats, other)
      or (result is some(beat) and if event is :last_bud { other <= beat } else { beat <= other })
  }

  match event {
    :outgrew(landmark) => beats.find_where(dive => dive.colony.meters() > landmark.meters)
    :first_starving => beats.find_where(dive => dive.colony.members.any(it => it.is_starving()))
    :broke => beats.find_where(dive => dive.is_over())
    :last_bud => {
      for beat in reverse 1..beats.size {
        if beats[beat].colony.meters() > beats[beat - 1].colony.meters() { return beat }
      }

      none
    }
  }
}

pub fn moments_of(beats: [Dive]) -> List<DiveMoment> {
  claim every moment in result { beat_of(moment.event, beats) == moment.beat }
  claim every event: Event {
    beat_of(event, beats) is none or any moment in result { moment.event == event }
  }

  claim every later in 1..result.size { result[later - 1].beat <= result[later].beat }

  found = events.filter_map(event => beat_of(event, beats).map(beat => DiveMoment { event, beat }))
  found.sorted_by(moment => moment.beat)
}
