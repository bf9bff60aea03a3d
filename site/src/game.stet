// The state of the page: the order that's being written, and the dive that's under way.
import ./dive { Dive }
import ./order { Kind, Order }
import ./sea { Sea }

const beats_per_second = 10.0

pub var sea = Sea.monterey
pub var kinds: List<Kind> = [:swimmer, :feeder, :float]

// The latest dive, which is kept once it's over.
pub var dive: Dive? = none

// How far the clock is toward the next beat, from 0 to 1.
pub var beat_fraction = 0.0

pub live order = Order.of(@kinds)
pub live is_diving = @dive is some(dive) and not dive.is_over()

pub fn release() {
  written = @order else return
  @dive = Dive(@sea, written)
  @beat_fraction = 0.0
}

task keep_time {
  run while @is_diving

  var last_frame = await Window.next_frame()
  loop {
    now = await Window.next_frame()

    // A hidden tab gets no frames, so a long gap counts as a short one.
    seconds = min(now - last_frame, 250.0) / 1000.0
    last_frame = now
    @beat_fraction += seconds * beats_per_second
    while @beat_fraction >= 1.0 {
      @beat_fraction -= 1.0
      if edit @dive is some(dive) { dive.step() }
    }
  }
}
