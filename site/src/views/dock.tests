import test_tabs { BrowserTab, css, wait }
import ../helpers {
  dive_to_the_end, has_broken, headline, hint, listed_dives, lit_members, open_game, shown_order,
  slide_to, slider_label, watch_to_the_break, write_order,
}

with test_tabs

test "members are added at the end, and removed one at a time" {
  tab = open_game()
  tab.click("Add feeder")
  expect shown_order(tab) == "Swimmer Feeder Float Feeder"
  tab.click("Remove feeder 2")
  tab.click("Add swimmer")
  expect shown_order(tab) == "Swimmer Float Feeder Swimmer"
}

test "a member can be dragged to another turn" {
  tab = open_game()
  tab.drag(css(".bead.float"), css(".bead.swimmer"))
  wait(1s)
  expect shown_order(tab) == "Float Swimmer Feeder"
}

test "an empty order can't be released, and a full one can't be added to" {
  tab = open_game()
  write_order(tab, "SFOSFOSFOS")
  expect tab.is_disabled("Add float") and tab.is_visible("An order holds 10 members at most.")
  tab.click("Clear")
  wait(1s)
  expect tab.is_disabled("Release") and tab.is_visible("Add at least one member.")
}

test "the order and the sea are fixed while a dive plays, until the colony is called back" {
  tab = open_game()
  tab.click("Release")
  expect lit_members(tab) == ["Swimmer"]
  expect hint(tab)
    == "The lit member buds next. Point at the colony for a closer look. Pause to add a member."
  expect tab.is_disabled("Gulf Stream")
  expect tab.is_disabled("Add float") and tab.is_disabled("Clear")
  expect not tab.is_visible("Remove float 3")
  tab.click("Call it back")
  expect hint(tab) == "It repeats as the colony grows. Drag to rearrange it."
  expect tab.is_enabled("Gulf Stream")
  expect tab.is_enabled("Add float") and tab.is_visible("Remove float 3")
  expect not tab.is_visible("Call it back") and tab.is_focused(css(".dock"))
}

test "the lit member is the one that buds next" {
  tab = open_game()
  tab.click("Release")
  for (length, next) in [("6 m", "Float"), ("8 m", "Feeder")] {
    wait(1s)
    expect tab.is_visible(length) and lit_members(tab) == [next]
  }
}

test "looking back through a finished dive lights the member that was to bud next" {
  tab = open_game()
  dive_to_the_end(tab)
  for (beat, lit) in [(0, "Swimmer"), (250, "Float"), (200, "Feeder"), (695, "")] {
    slide_to(tab, beat)
    expect lit_members(tab).join(" ") == lit
  }
}

// The wait after a break.

// Releases FO in Ningaloo Deep, which breaks at 11 m. The pointer and the focus rest on Pause.
fn start_short_dive(is_fast: Bool = true) -> BrowserTab {
  tab = open_game("/?sea=ningaloo&order=FO")
  tab.click("Release")
  if is_fast { tab.click("Fast") }
  tab.hover("Pause")
  tab.focus("Pause")
  tab
}

test "a click on Pause just after the break leaves the dive on the stage" {
  tab = start_short_dive(is_fast: false)
  watch_to_the_break(tab)
  wait(300ms)
  tab.pointer_down()
  tab.pointer_up()
  wait(4s)
  expect headline(tab) == "11 m" and has_broken(tab)
  expect tab.is_visible("352 units caught")
  expect listed_dives(tab) == ["FO 11 m"]
}

test "Enter and Space do nothing just after the break, and the button keeps the focus" {
  tab = start_short_dive()
  watch_to_the_break(tab)
  for (delay, name) in [(300ms, "enter"), (700ms, "space")] {
    wait(delay)
    tab.press(name)
    expect has_broken(tab) and tab.is_focused("Release")
  }

  wait(1s)
  tab.press("enter")
  expect headline(tab) == "4 m" and tab.is_focused("Pause")
}

type Means = mouse | finger | enter | space

fn press_down(tab: BrowserTab, means: Means) {
  match means {
    :mouse => tab.pointer_down()
    :finger => tab.finger_down(css(".dock .primary"), 20.0, 15.0)
    :enter | :space => tab.key_down(means.name)
  }
}

fn let_go(tab: BrowserTab, means: Means) {
  match means {
    :mouse => tab.pointer_up()
    :finger => tab.finger_up()
    :enter | :space => tab.key_up(means.name)
  }
}

fn press_by(tab: BrowserTab, means: Means) {
  press_down(tab, means)
  let_go(tab, means)
}

fn is_waiting(tab: BrowserTab) -> Bool { tab.attribute("Release", "aria-disabled") == "true" }

test "for a second and a half after the break, no press does anything or lengthens the wait" {
  set_time_limit(120s)
  means = each(Means.all)
  tab = start_short_dive(is_fast: each(true, false))
  watch_to_the_break(tab)
  for _ in 0..8 {
    press_by(tab, means)
    expect has_broken(tab) and is_waiting(tab) and tab.is_focused("Release")
    wait(200ms)
  }

  expect has_broken(tab) and not is_waiting(tab)
  press_by(tab, means)
  expect tab.is_visible("4 m") and tab.is_enabled("Pause")
}

test "a press that's held until the wait is over releases nothing, and the next one does" {
  set_time_limit(120s)
  means = each(Means.all)
  tab = start_short_dive()

  // Enter would pause the dive at once, and the others only act when they're let go.
  begins_in_the_dive = means != :enter and each(false, true)
  if not begins_in_the_dive { watch_to_the_break(tab) }
  press_down(tab, means)
  watch_to_the_break(tab)
  for _ in 0..4 {
    wait(500ms)
    if means is :enter | :space { tab.key_repeat(means.name) }
  }

  let_go(tab, means)
  expect has_broken(tab)

  // A screen reader or voice control may click with no pointer or key.
  if each(false, true) { tab.fire_event("Release", "click") } else { press_by(tab, means) }
  expect tab.is_visible("4 m")
}

test "there's no wait after a dive that the player ended" {
  tab = open_game()
  dive_to_the_end(tab)
  expect tab.is_visible("32 m")
  for ending in ["Call it back", "Skip to the break", "Pause"] {
    tab.click("Release")
    expect tab.is_visible("4 m")
    wait(1s)
    tab.click(ending)
  }
}

test "a dive is logged at the break, and a changed order can be released at once" {
  tab = start_short_dive()
  watch_to_the_break(tab)
  tab.click("Add swimmer")
  tab.click("Release")
  expect tab.is_visible("4 m") and shown_order(tab) == "Feeder Float Swimmer"
  expect listed_dives(tab) == ["FO 11 m"]
}

test "the wait ends just when the order or the sea is changed, even if it's changed back" {
  set_time_limit(120s)
  (steps, ends_the_wait) = each(
    ("Gulf Stream", true),
    ("Remove float 2", true),
    ("Gulf Stream, Ningaloo Deep", true),
    ("Add float, Remove float 3", true),
    ("Ningaloo Deep, Logbook, Use FO", false),
  )
  tab = start_short_dive()
  watch_to_the_break(tab)
  for step in steps.split_text(", ") { tab.click(step) }
  tab.hover("Release")
  press_by(tab, :mouse)
  expect tab.is_visible("4 m") == ends_the_wait
}

test "Release works in a replay that began during the wait after the break" {
  tab = open_game("/?sea=ningaloo&order=FO")
  for label in ["Release", "Fast"] { tab.click(label) }
  watch_to_the_break(tab, within: 10s)
  expect tab.is_disabled("Release")
  for label in ["Replay", "Release"] { tab.click(label) }
  expect slider_label(tab) == "Beat 0 of 0"
}
