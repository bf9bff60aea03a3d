// The strip under the sea, where the order is written and the dive is controlled.
import icons { Icon }
import extra/sortable { Sortable }
import ../clock
import ../game { Bead }
import ../order { Kind, founders, longest_order }
import ./portrait { Portrait }

pub view Dock() {
  <section class="dock" aria-label="Budding order" tabindex="-1">
    <header>
      <h2>"Budding order"</h2>
      // Every hint always takes up room, at its longest, so that no change of hint moves a button.
      <div class="hints">
        for other in Hint.all { <p class="idle">{wording(other, wordiest_order)}</p> }
        <p>{wording(@hint, game.beads.map(bead => bead.kind))}</p>
      </div>
    </header>
    if game.is_diving { <BuddingOrder/> } else { <Editor/> }
    // Each button keeps its own place, so a click that comes just after the break changes no order.
    <footer>
      <div class="add-buttons"><AddButtons/></div>
      <div class="helm">
        // The key replaces these as they're hidden, so that the dock takes over the focus.
        <div class="dive-buttons" class.idle={not game.is_diving} key={game.is_diving}>
          <DiveButtons/>
        </div>
        <MainButton/>
      </div>
    </footer>
  </section>
}

type Hint = empty | editing | full | playing | paused | only_first_fits | none_fits

live hint: Hint = if game.is_diving and not game.is_paused {
  :playing
} else if game.beads.size == longest_order {
  :full
} else if not game.is_diving {
  if game.beads.is_empty() { :empty } else { :editing }
} else if Kind.all.all(kind => game.can_add(kind)) {
  :paused
} else if Kind.all.any(kind => game.can_add(kind)) {
  :only_first_fits
} else {
  :none_fits
}

const wordiest_order = List.filled(longest_order, Kind.swimmer)

fn wording(hint: Hint, kinds: [Kind]) -> Text {
  first = kinds.first()?.name else "member"
  slide_back = "Slide back to {founders.size + kinds.size} m"
  match hint {
    :empty => "Add at least one member."
    :editing => "It repeats as the colony grows. Drag to rearrange it."
    :full => "An order holds {longest_order} members at most."
    :playing => "The lit member buds next. Point at the colony for a closer look. "
      + if kinds.size == longest_order { wording(:full, kinds) } else { "Pause to add a member." }
    :paused => "The lit member buds next. While it’s paused, you can add a member to the end."
    :only_first_fits =>
      "The order has begun to repeat, so only a {first} fits. {slide_back} to add another kind."
    :none_fits => "The order has begun to repeat, so no new member fits. {slide_back} to add one."
  }
}

// The turn in the order that buds next, at the beat shown.
live next_turn: Int? = if game.shown_dive is some(dive) and not dive.is_over() {
  (dive.colony.meters() - founders.size) % dive.colony.order.size
} else {
  none
}

view Editor() {
  <Sortable
    class="beads"
    items={game.beads}
    id={bead => bead.id}
    name={bead => name_of(bead)}
    label="Members"
    flow={:across}
    on.move={game.rearrange(value)}
  >
    view row(bead) {
      <div
        class="bead {bead.kind.name}"
        aria-current={@next_turn is some(turn) and game.beads.find(bead) == turn}
      >
        <Portrait kind={bead.kind}/>
        <span class="name">{bead.kind.label}</span>
        <button
          class="plain remove"
          aria-label="Remove {name_of(bead)}"
          on.click={game.remove(bead.id)}
        >
          <Icon name={icons.x}/>
        </button>
      </div>
    }
  </Sortable>
}

// For example, "feeder 2" is a feeder that's second in the order.
fn name_of(bead: Bead) -> Text {
  turn = game.beads.find(bead) else return bead.kind.name
  "{bead.kind.name} {turn + 1}"
}

// No member can be removed or dragged during a dive.
view BuddingOrder() {
  colony = game.shown_dive?.colony else return

  <ol class="beads">
    for turn, kind in colony.order key turn {
      <li class="bead waiting {kind.name}" aria-current={@next_turn == turn}>
        <Portrait kind={kind}/>
        <span class="name">{kind.label}</span>
      </li>
    }
  </ol>
}

view AddButtons() {
  for kind in Kind.all {
    <button
      class="add {kind.name}"
      aria-label="Add {kind.name}"
      disabled={not game.can_add(kind)}
      on.click={game.add(kind)}
    >
      <Icon name={icons.plus}/>{kind.label}
    </button>
  }
  <button
    class="ghost"
    disabled={game.is_diving or game.beads.is_empty()}
    on.click={game.rewrite([])}
  >
    "Clear"
  </button>
}

view DiveButtons() {
  <button class="fast" aria-pressed={clock.is_fast} on.click={clock.toggle_fast()}>
    <Icon name={icons.fast_forward}/>"Fast"
  </button>
  <button on.click={game.skip_to_break()}>
    <Icon name={icons.skip_forward}/>"Skip to the break"
  </button>
  <button class="ghost" on.click={game.call_back()}>"Call it back"</button>
}

// One button does all three jobs, so that it keeps the focus throughout a dive.
view MainButton() {
  // A click comes as a press ends. One that began before Release was on offer wasn't meant for it.
  var began_early = false

  fn begin_press() { @began_early = not game.can_release }

  fn press_key(event: KeyEvent) {
    if event.key is not "Enter" | " " { return }
    if not event.repeat { begin_press() }

    // Enter would click again each time that it repeats.
    if event.repeat and event.key == "Enter" and not game.is_diving { event.prevent_default() }
  }

  fn click() {
    if game.is_diving { game.toggle_pause() } else if not @began_early { game.release() }
    @began_early = false
  }

  // The wait sets aria-disabled, since `disabled` would drop the focus.
  <button
    class="primary"
    disabled={game.order is none}
    aria-disabled={game.is_waiting}
    on.pointerdown={begin_press()}
    on.keydown={press_key(event)}
    on.click={click()}
  >
    if not game.is_diving {
      <Icon name={icons.waves}/>"Release"
    } else if game.is_paused {
      <Icon name={icons.play}/>"Resume"
    } else {
      <Icon name={icons.pause}/>"Pause"
    }
  </button>
}
