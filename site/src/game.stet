// The state of the page: the order that's being written, the dive that's under way, and its rival.
// clock.stet moves the dive on, and saving.stet keeps it once it's over.
import extra/sortable
import ./dive { Dive }
import ./growth { Growth }
import ./link { linked_order, linked_sea, put_in_address }
import ./logbook { Entry }
import ./order { Kind, Order, longest_order }
import ./recording { Recording }
import ./saving
import ./sea { Sea }

const wait_after_break = 1.5s

// It falls short of the first ship, and the advice at its break says how to pass that.
const first_order: Order = [:swimmer, :feeder, :float]

// One place in the order that's being written. Its id lets it be dragged.
pub data Bead { key id: Int, kind: Kind }

pub var sea = linked_sea() else Sea.monterey
pub var beads = beads_for(linked_order() else first_order)

// The latest dive, which is kept once it's over.
pub var recording: Recording? = none

// The whole dive that the others are compared with. It's always one of the chosen sea's.
pub var rival: Growth? = none

// How far the clock is toward the next beat, from 0 to 1.
pub var beat_fraction = 0.0

// Counts the jumps to another beat, which the picture cuts to instead of gliding.
pub var jumps = 0

pub var is_paused = false
pub var is_replaying = false

// This is none while there are no beads.
pub live order = Order.of(@beads.map(bead => bead.kind))
pub live is_diving = @recording is some(recording) and not recording.is_finished()
pub live is_playing = @is_replaying or (@is_diving and not @is_paused)
pub live is_waiting = hold_release.running
pub live can_release = not @is_diving and not @is_waiting

// The latest dive stays on the stage until the player changes the sea or the order.
pub live is_on_stage = @recording is some(recording)
  and recording.shown().sea == @sea
  and @order == recording.shown().colony.order

pub live shown_dive: Dive? = if @is_on_stage { @recording?.shown() } else { none }

fn beads_for(kinds: [Kind]) -> List<Bead> {
  List.filled_by(kinds.size, id => Bead { id, kind: kinds[id] })
}

pub fn choose_sea(chosen: Sea) {
  if @is_diving or chosen == @sea { return }
  @sea = chosen
  @rival = none
}

pub fn can_add(kind: Kind) -> Bool {
  if not @is_diving { return @beads.size < longest_order }
  @is_paused and @recording is some(recording) and recording.order_with(kind) is not none
}

// An unfinished dive takes the member too, and so stays on the stage.
pub fn add(kind: Kind) {
  if not can_add(kind) { return }
  if @is_diving and edit @recording is some(recording) { _ = recording.add(kind) }
  highest_id = @beads.map(bead => bead.id).max() else 0
  @beads.push(Bead { id: highest_id + 1, kind })
}

pub fn remove(id: Int) {
  if not @is_diving { @beads.retain(bead => bead.id != id) }
}

pub fn rearrange(move: sortable.Move<Int>) {
  if not @is_diving { move.apply(edit @beads, bead => bead.id) }
}

pub fn rewrite(kinds: [Kind]) {
  if not @is_diving { @beads = beads_for(kinds) }
}

pub fn release() {
  if not @can_release { return }
  written = @order else return
  @recording = Recording(@sea, written)
  @beat_fraction = 0.0
  @is_paused = false
  @is_replaying = false
}

// Puts a dive on the stage without releasing it, so it isn't logged.
pub fn open(logged: Order) {
  if @is_diving { return }
  rewrite(logged)
  whole = Recording.finished(@sea, logged)
  @recording = whole
  go_to(whole.furthest_beat())
}

pub fn is_rival(logged: Order) -> Bool { @rival?.order == logged }

pub fn toggle_rival(logged: Order) {
  @rival = if is_rival(logged) { none } else { Growth(Recording.finished(@sea, logged)) }
}

pub fn call_back() { @recording = none }

pub fn toggle_pause() { @is_paused = not @is_paused }

pub fn skip_to_break() {
  if not @is_diving { return }
  if edit @recording is some(recording) { recording.finish() }
  log_if_over()
}

pub fn go_to(beat: Int) {
  if edit @recording is some(recording) { recording.go_to(beat) }
  @beat_fraction = 0.0
  @is_paused = true
  @is_replaying = false
  @jumps += 1
}

pub fn toggle_replay() {
  dive = @shown_dive else return
  if @is_diving { return }
  if dive.is_over() { go_to(0) }
  @is_replaying = not @is_replaying
  hold_release.stop()
}

pub fn advance_dive(beats: F64) {
  advance(beats)
  log_if_over()
  if not @is_diving { hold_release() }
}

// A replay's break is neither logged nor followed by a wait.
pub fn advance_replay(beats: F64) {
  advance(beats)
  if @shown_dive is some(dive) and dive.is_over() { @is_replaying = false }
}

// Part of a beat is carried over to the next call.
fn advance(beats: F64) {
  @beat_fraction += beats
  while @beat_fraction >= 1.0 {
    @beat_fraction -= 1.0
    if edit @recording is some(recording) { recording.step() }
  }
}

fn log_if_over() {
  if @shown_dive is some(dive) and dive.is_over() {
    saving.log(Entry { sea: dive.sea, order: dive.colony.order, meters: dive.colony.meters() })
  }
}

// A break that the player didn't choose comes unannounced, and turns Pause into Release.
action hold_release() {
  restart if running

  await sleep(wait_after_break)
}

task end_wait_on_change {
  restart on @sea, @order

  hold_release.stop()
}

task return_to_the_break {
  restart on @is_on_stage

  if @is_on_stage { return }
  if edit @recording is some(recording) { recording.go_to(recording.furthest_beat()) }
  @is_replaying = false
}

// The page starts from its address, so this keeps each tab's own sea and order through a reload.
task keep_address {
  restart on @sea, @beads

  put_in_address(@sea, @beads.map(bead => bead.kind))
}
