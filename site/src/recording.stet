// Every beat of a dive that has been played, and which of them is being shown.
import ./beat { Beat }
import ./dive { Dive, beats_per_bud }
import ./order { Kind, Order, founders, longest_order }
import ./sea { Sea }

pub type Recording {
  // The dive as each beat left it, starting with the founders at release.
  pub readonly beats: List<Dive>,
  pub readonly shown_beat: Int = 0,
}
  claim 0 <= @shown_beat < @beats.size
  // Each beat is just what playing straight from the release gives, whatever has been shown since.
  claim identical(@beats[0], Dive(@beats[0].sea, @beats[0].colony.order))
  claim every beat, dive in @beats {
    dive.beat == beat and identical(dive, @beats[0].after_beats(beat))
  }
  claim are_one_dive(@beats)
  // Only the last beat can have the break.
  claim every beat in 0..@beats.size - 1 { not @beats[beat].is_over() }

// The beats share a sea and an order, the colony never gets shorter, and each beat before the last
// has been played on from without a panic.
spec fn are_one_dive(beats: [Dive]) -> Bool {
  opaque
  every beat, dive in beats {
    dive.sea == beats[0].sea
      and dive.colony.order == beats[0].colony.order
      and (every earlier in 0..beat {
        beats[earlier].colony.members.size <= dive.colony.members.size
      })
      and (beat == beats.size - 1 or dive.stepped() returns _)
  }
}

pub fn Recording.new(sea: Sea, order: Order) -> Recording {
  claim result.beats.size == 1 and identical(result.beats[0], Dive(sea, order))

  Recording { beats: [Dive(sea, order)] }
}

// A whole dive, shown at its break.
pub fn Recording.finished(sea: Sea, order: Order) -> Recording {
  claim terminates
  claim identical(result.beats[0], Dive(sea, order)) and result.shown().is_over()

  var recording = Recording(sea, order)
  recording.finish()
  recording
}

pub fn Recording.furthest_beat(self) -> Int { @beats.size - 1 }

pub fn Recording.furthest(self) -> read Dive { @beats[@furthest_beat()] }

pub fn Recording.shown(self) -> read Dive {
  claim result.beat == @shown_beat and identical(result, @beats[0].after_beats(@shown_beat))

  @beats[@shown_beat]
}

// Whether the break has been reached, whichever beat is shown.
pub fn Recording.is_finished(self) -> Bool {
  claim result == any dive in @beats { dive.is_over() }

  @furthest().is_over()
}

// A beat that's beyond either end goes to that end.
pub fn Recording.go_to(edit self, beat: Int) {
  claim identical(@beats, old @beats)
  claim @shown_beat == min(max(beat, 0), @beats.size - 1)

  @shown_beat = beat.clamp(0, @furthest_beat())
}

// Nothing that had been played has been changed or forgotten.
spec fn Recording.keeps(self, earlier: Recording) -> Bool {
  earlier.beats.size <= @beats.size
    and every beat, dive in earlier.beats { identical(@beats[beat], dive) }
}

// Shows the next beat, which is only played if it hasn't been already.
pub fn Recording.step(edit self) {
  claim @shown_beat == old @shown_beat + (if (old self).shown().is_over() { 0 } else { 1 })
  claim @beats.size == max(old @beats.size, @shown_beat + 1) and @keeps(old self)

  if @shown().is_over() { return }
  if @shown_beat == @furthest_beat() { @beats.push(@furthest().stepped()) }
  @shown_beat += 1
}

// Skips to the break. By the claims on Recording, that gives just the dive that watching it would.
pub fn Recording.finish(edit self) {
  claim terminates
  claim @shown().is_over() and @keeps(old self)

  // How far the water had drifted when prey could last have come in.
  spec var mark = @furthest().water.drifted / 100
  while not @furthest().is_over() {
    // The water that has come in since the mark is empty. proofs/ending.stet has the argument.
    invariant @keeps(old self) and beat.is_clear_since(@furthest(), mark)
    decreases (
      beat.beats_of_swarm_left(@furthest()),
      beat.drift_until_clear(@furthest(), mark),
      max(beat.food_uneaten(@furthest()), 0),
      beat.wait_left(@furthest()),
    )

    spec before = @furthest()
    @beats.push(@furthest().stepped())
    spec after = @furthest()
    proof beat.nears_the_end(
      Beat(before, after),
      before.sags(),
      after.beat - before.last_bud_beat >= beats_per_bud,
      mark,
    )
    spec mark = if beat.beats_of_swarm_left(before) > 0 { after.water.drifted / 100 } else { mark }
  }

  @shown_beat = @furthest_beat()
}

// The order with one more member, if the dive can go on with that from the beat shown. One that
// didn't fit the members so far would have no fate of its own for a link or the logbook to give.
pub fn Recording.order_with(self, kind: Kind) -> Order? {
  spec written = @shown().colony.order
  spec members = @shown().colony.members
  claim if result is some(longer) { longer == written + [kind] }
  claim (result is not none)
    == (not @is_finished() and written.size < longest_order and every place, member in members {
      place < founders.size
        or member.kind == (written + [kind])[(place - founders.size) % (written.size + 1)]
    })

  // Any member can be added until the order begins to repeat.
  claim if not @is_finished()
      and written.size < longest_order
      and members.size <= founders.size + written.size {
    result is not none
  }

  colony = @shown().colony
  longer = try Order.of(colony.order + [kind])
  if not @is_finished() and colony.fits(longer) { longer } else { none }
}

// Adds a member to the order if it can, and says whether it could. Later beats are dropped.
pub fn Recording.add(edit self, kind: Kind) -> Bool {
  claim result == (old @order_with(kind) is not none)
  claim if not result { identical(self, old self) }
  claim if result {
    @shown_beat == old @shown_beat and @beats.size == @shown_beat + 1
  }

  claim if result {
    every dive in @beats { dive.colony.order == old @order_with(kind) }
  }

  // Nothing that has already happened changes, and the dive is still unfinished.
  claim every at, dive in @beats { beat.are_alike(dive, old @beats[at]) }
  claim if result { not @is_finished() }

  longer = @order_with(kind) else return false
  var again = Recording(@shown().sea, longer)
  for played in 0..@shown_beat {
    invariant again.shown_beat == played and again.beats.size == played + 1
    invariant every at, dive in again.beats {
      dive.colony.order == longer and beat.are_alike(dive, @beats[at])
    }

    prove identical(@beats[played + 1], @beats[played].stepped())
    prove @beats[played + 1].colony.fits(longer)
    spec before = again.shown()
    again.step()
    proof beat.steps_alike(@beats[played], before)
  }

  self = again
  true
}
