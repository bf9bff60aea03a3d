// The strip under the picture, which moves through the beats that have been played.
import icons { Icon }
import ../game

const beats_per_page = 50

// It keeps its room when there's no dive, so that the buttons below it don't move.
pub view Timeline() {
  <div class="timeline" tabindex="-1">
    if game.is_on_stage and game.recording is some(recording) {
      <Slider beat={recording.shown_beat} furthest={recording.furthest_beat()}/>
      <ReplayButton/>
    } else {
      <p>"Release a colony to look back through its dive."</p>
    }
  </div>
}

view Slider(beat: Int, furthest: Int) {
  // The browser's own page would be a tenth of the slider.
  fn turn_page(event: KeyEvent) {
    match event.key {
      "PageUp" => game.go_to(beat + beats_per_page)
      "PageDown" => game.go_to(beat - beats_per_page)
      else => return
    }

    event.prevent_default()
  }

  <label for="beat">"Beat {beat.with_commas()} of {furthest.with_commas()}"</label>
  <input
    id="beat"
    type="range"
    min="0"
    max={furthest}
    value={beat}
    on.input={game.go_to(value)}
    on.keydown={turn_page(event)}
  />
}

// It takes up room during the dive too, so that the slider keeps its length at the break.
view ReplayButton() {
  <button
    class="small"
    class.idle={game.is_diving}
    aria-pressed={game.is_replaying}
    on.click={game.toggle_replay()}
  >
    <Icon name={if game.is_replaying { icons.pause } else { icons.play }}/>"Replay"
  </button>
}
