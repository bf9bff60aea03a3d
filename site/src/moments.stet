// The beats that are worth going back to in a finished dive.
import ./dive { Dive }
import ./landmarks { Landmark }

pub type Event = outgrew(Landmark) | last_bud | first_starving | broke

pub data DiveMoment { event: Event, beat: Int }

// Moments that share a beat are listed in this order.
const events: List<Event> =
  Landmark.all.map(it => Event.outgrew(it)) + [Event.last_bud, :first_starving, :broke]

// `beats` has the dive as each beat left it. This is none if the event never came.
fn beat_of(event: Event, beats: [Dive]) -> Int? {
  match event {
    :outgrew(landmark) => beats.find_where(dive => dive.colony.meters() > landmark.meters)
    :first_starving => beats.find_where(dive => dive.colony.members.any(it => it.is_starving()))
    :broke => beats.find_where(dive => dive.is_over())
    :last_bud => {
      for beat in reverse 1..beats.size {
        if beats[beat].colony.meters() > beats[beat - 1].colony.meters() { return beat }
      }

      none
    }
  }
}

pub fn moments_of(beats: [Dive]) -> List<DiveMoment> {
  found = events.filter_map(event => beat_of(event, beats).map(beat => DiveMoment { event, beat }))
  found.sorted_by(moment => moment.beat)
}
