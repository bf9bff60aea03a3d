// The strip under the sea, where the order is written and the dive is controlled.
import icons { Icon }
import extra/sortable { Sortable }
import ../game { Bead }
import ../order { Kind, founders, longest_order }
import ./portrait { Portrait }

pub view Dock() {
  <section class="dock" aria-label="Budding order" tabindex="-1">
    <header>
      <h2>"Budding order"</h2>
      // Both hints always take up room, so that the buttons below don't move at the break.
      <div class="hints">
        <p class.idle={game.is_diving}>{@editing_hint}</p>
        <p class.idle={not game.is_diving}>
          "The lit member buds next. Point at the colony for a closer look."
        </p>
      </div>
    </header>
    if game.is_diving { <BuddingOrder/> } else { <Editor/> }
    // Each button keeps its own place, so a click that comes just after the break changes no order.
    <footer>
      <AddButtons/>
      <div class="helm">
        // The key replaces these as they're hidden, so that the dock takes over the focus.
        <div class="dive-buttons" class.idle={not game.is_diving} key={game.is_diving}>
          <DiveButtons/>
        </div>
        <MainButton/>
      </div>
    </footer>
  </section>
}

live editing_hint = if game.beads.is_empty() {
  "Add at least one member."
} else if game.beads.size < longest_order {
  "It repeats as the colony grows. Drag to rearrange it."
} else {
  "An order holds {longest_order} members at most."
}

// The turn in the order that buds next, at the beat shown.
live next_turn: Int? = if game.shown_dive is some(dive) and not dive.is_over() {
  (dive.colony.meters() - founders.size) % dive.colony.order.size
} else {
  none
}

view Editor() {
  <Sortable
    class="beads"
    items={game.beads}
    id={bead => bead.id}
    name={bead => name_of(bead)}
    label="Members"
    flow={:across}
    on.move={game.rearrange(value)}
  >
    view row(bead) {
      <div
        class="bead {bead.kind.name}"
        aria-current={@next_turn is some(turn) and game.beads.find(bead) == turn}
      >
        <Portrait kind={bead.kind}/>
        <span class="name">{bead.kind.label}</span>
        <button
          class="plain remove"
          aria-label="Remove {name_of(bead)}"
          on.click={game.remove(bead.id)}
        >
          <Icon name={icons.x}/>
        </button>
      </div>
    }
  </Sortable>
}

// For example, "feeder 2" is a feeder that's second in the order.
fn name_of(bead: Bead) -> Text {
  turn = game.beads.find(bead) else return bead.kind.name
  "{bead.kind.name} {turn + 1}"
}

// The order can't be changed during a dive.
view BuddingOrder() {
  colony = game.shown_dive?.colony else return

  <ol class="beads">
    for turn, kind in colony.order key turn {
      <li class="bead waiting {kind.name}" aria-current={@next_turn == turn}>
        <Portrait kind={kind}/>
        <span class="name">{kind.label}</span>
      </li>
    }
  </ol>
}

view AddButtons() {
  for kind in Kind.all {
    <button
      class="add {kind.name}"
      aria-label="Add {kind.name}"
      disabled={not game.can_add}
      on.click={game.add(kind)}
    >
      <Icon name={icons.plus}/>{kind.label}
    </button>
  }
  <button
    class="ghost"
    disabled={game.is_diving or game.beads.is_empty()}
    on.click={game.rewrite([])}
  >
    "Clear"
  </button>
}

view DiveButtons() {
  <button class="fast" aria-pressed={game.is_fast} on.click={game.toggle_fast()}>
    <Icon name={icons.fast_forward}/>"Fast"
  </button>
  <button on.click={game.skip_to_break()}>
    <Icon name={icons.skip_forward}/>"Skip to the break"
  </button>
  <button class="ghost" on.click={game.call_back()}>"Call it back"</button>
}

// One button does all three jobs, so that it keeps the focus throughout a dive.
view MainButton() {
  // A click comes as a press ends. One that began before Release was on offer wasn't meant for it.
  var began_early = false

  fn begin_press() { @began_early = not game.can_release }

  fn press_key(event: KeyEvent) {
    if event.key is not "Enter" | " " { return }
    if not event.repeat { begin_press() }

    // Enter would click again each time that it repeats.
    if event.repeat and event.key == "Enter" and not game.is_diving { event.prevent_default() }
  }

  fn click() {
    if game.is_diving { game.toggle_pause() } else if not @began_early { game.release() }
    @began_early = false
  }

  // The wait sets aria-disabled, since `disabled` would drop the focus.
  <button
    class="primary"
    disabled={game.order is none}
    aria-disabled={game.is_waiting}
    on.pointerdown={begin_press()}
    on.keydown={press_key(event)}
    on.click={click()}
  >
    if not game.is_diving {
      <Icon name={icons.waves}/>"Release"
    } else if game.is_paused {
      <Icon name={icons.play}/>"Resume"
    } else {
      <Icon name={icons.pause}/>"Pause"
    }
  </button>
}
