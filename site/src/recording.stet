// Every beat of a dive that has been played, and which of them is being shown.
import ./dive { Dive }
import ./order { Order }
import ./sea { Sea }

pub type Recording {
  // The dive as each beat left it, starting with the founders at release.
  pub readonly beats: List<Dive>,
  pub readonly shown_beat: Int = 0,
}
  claim 0 <= @shown_beat < @beats.size

pub fn Recording.new(sea: Sea, order: Order) -> Recording {
  Recording { beats: [Dive(sea, order)] }
}

// A whole dive, shown at its break.
pub fn Recording.finished(sea: Sea, order: Order) -> Recording {
  var recording = Recording(sea, order)
  recording.finish()
  recording
}

pub fn Recording.furthest_beat(self) -> Int { @beats.size - 1 }

pub fn Recording.furthest(self) -> read Dive { @beats[@furthest_beat()] }

pub fn Recording.shown(self) -> read Dive { @beats[@shown_beat] }

// Whether the break has been reached, whichever beat is shown.
pub fn Recording.is_finished(self) -> Bool { @furthest().is_over() }

// A beat that's beyond either end goes to that end.
pub fn Recording.go_to(edit self, beat: Int) { @shown_beat = beat.clamp(0, @furthest_beat()) }

// Shows the next beat, which is only played if it hasn't been already.
pub fn Recording.step(edit self) {
  if @shown().is_over() { return }
  if @shown_beat == @furthest_beat() { @beats.push(@furthest().stepped()) }
  @shown_beat += 1
}

pub fn Recording.finish(edit self) {
  while not @shown().is_over() { @step() }
}
