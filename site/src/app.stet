// The Longest Animal: write the order in which a siphonophore buds, and see how long it grows.
import widgets/toasts
import widgets/tooltips
import ./clock
import ./colony { Colony }
import ./dive { Dive }
import ./game
import ./sea { Sea }
import ./views/dock { Dock }
import ./views/notebook { Notebook }
import ./views/stage { Stage }
import ./views/timeline { Timeline }
import ./water { Water }

// Nothing on the page gets around the claims on a beat by running one of its stages alone.
claim never uses Water.drift except [Dive.step]
claim never uses Water.take_prey except [Dive.step]
claim never uses Colony.feed except [Dive.step]
claim never uses Colony.pass_food except [Dive.step]
claim never uses Colony.eat except [Dive.step]
claim never uses Colony.bud except [Dive.step]

// The logbook is only saved by skipping or playing to a break. Adding a member, looking back,
// replaying, opening and comparing can't reach it.
claim never uses Storage.set except [game.log_if_over]
claim never uses game.log_if_over except [game.skip_to_break, clock.keep_time]

view Page() {
  <main class="app dark">
    <header class="masthead">
      <h1>"The Longest Animal"</h1>
      <p>"Grow a siphonophore longer than a ship."</p>
      <SeaPicker/>
    </header>
    <Stage/>
    <Timeline/>
    <Dock/>
    <Notebook/>
    <toasts.ToastList/>
    <tooltips.Tooltips/>
  </main>
}

view SeaPicker() {
  <div class="segmented" role="group" aria-label="Sea">
    for sea in Sea.all {
      <button
        aria-pressed={sea == game.sea}
        disabled={game.is_diving}
        on.click={game.choose_sea(sea)}
      >
        {sea.label}
      </button>
    }
  </div>
}
