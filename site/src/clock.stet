// Decides how many beats pass in each frame, while a dive plays or is replayed.
import ./dive { Condition }
import ./game

pub const beats_per_second = 10.0

// How many times as fast the clock runs, for Fast, a stall or both.
const speedup = 4.0

// In milliseconds. A hidden tab gets no frames, so a longer gap counts as this.
const longest_frame = 250.0

pub var is_fast = false

live is_dive_playing = game.is_diving and not game.is_paused

// A stalled colony is dull to watch, so an unfinished dive's clock hurries by itself.
pub live is_hurrying = @is_dive_playing and game.shown_dive?.condition() == Condition.stalled

pub fn toggle_fast() { @is_fast = not @is_fast }

// Calls `play` in every frame, with the beats that have passed at the usual pace.
fn in_every_frame(play: fn(F64)) {
  var last_frame = await Window.next_frame()
  loop {
    now = await Window.next_frame()
    play(min(now - last_frame, longest_frame) / 1000.0 * beats_per_second)
    last_frame = now
  }
}

task keep_time {
  run while @is_dive_playing

  await in_every_frame(
    beats => game.advance_dive(if @is_fast or @is_hurrying { beats * speedup } else { beats })
  )
}

// A replay never hurries.
task replay {
  run while game.is_replaying

  await in_every_frame(beats => game.advance_replay(beats))
}
