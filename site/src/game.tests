// What stays on the stage, which dives are logged, and adding a member during a dive.
import test_tabs { BrowserTab, css, wait }
import ./helpers {
  dive_to_the_end, headline, hint, is_replaying, listed_dives, lit_members, logbook_text,
  monterey_32, open_game, play_past, shown_beat, shown_order, slide_to, slider, slider_label,
  watch_to_the_break, write_order,
}

with test_tabs

// What stays on the stage.

test "changing the order or the sea after a dive goes back to planning" {
  tab = open_game()
  dive_to_the_end(tab)
  expect headline(tab) == "32 m"
  write_order(tab, "SSFFSS")
  expect headline(tab) == "Monterey Canyon"
  dive_to_the_end(tab)
  tab.click("Ningaloo Deep")
  expect headline(tab) == "Ningaloo Deep"
  dive_to_the_end(tab)
  expect headline(tab) == "93 m" and tab.is_visible("Longer than every ship here")
}

test "a pause doesn't carry over to the next dive" {
  tab = open_game()
  tab.click("Release")
  tab.click("Pause")
  expect tab.is_visible("Resume")
  tab.click(each("Skip to the break", "Call it back"))
  tab.click("Release")
  expect tab.is_visible("Pause")
}

test "a change of order or sea removes the slider, and returns the report to the break" {
  (change, undo) = each(("Add feeder", "Remove feeder 4"), ("Gulf Stream", "Monterey Canyon"))
  tab = open_game()
  dive_to_the_end(tab)
  slide_to(tab, 200)
  tab.click("Monterey Canyon")
  expect tab.is_visible("1,872 units caught")
  tab.click(change)
  expect tab.count(slider()) == 0 and tab.is_visible("5,856 units caught")
  tab.click(undo)
  expect slider_label(tab) == "Beat 695 of 695"
}

test "a release or a change of order ends a replay" {
  tab = open_game()
  dive_to_the_end(tab)
  tab.click("Replay")
  for label in ["Add feeder", "Remove feeder 4"] { tab.click(label) }
  expect slider_label(tab) == "Beat 695 of 695" and not is_replaying(tab)
  for label in ["Replay", "Release", "Pause"] { tab.click(label) }
  wait(1s)
  expect slider_label(tab) == "Beat 0 of 0"
}

// Which dives are logged.

test "a dive that's called back isn't logged, and one that's watched to its end is" {
  tab = open_game()
  tab.click("Ningaloo Deep")
  tab.click("Release")
  tab.click("Call it back")
  write_order(tab, "FO")
  tab.click("Release")
  tab.click("Fast")
  watch_to_the_break(tab, within: 10s)
  expect listed_dives(tab) == ["FO 11 m"]
}

test "a logged length stays until its order next finishes a dive in that sea" {
  tab = open_game(saved: logbook_text([monterey_32.replace("32", "50")]))
  expect tab.is_visible("Your record here is 50 m.")
  dive_to_the_end(tab)
  expect listed_dives(tab) == ["SFO 32 m"]
}

test "reaching the break again, by slider or by replay, doesn't log the dive again" {
  tab = open_game()
  dive_to_the_end(tab)

  // Logging it again would put back the entry that another tab has removed.
  tab.store(:local, "logbook", `{"entries":[]}`)
  for beat in [0, 695, 690] { slide_to(tab, beat) }
  tab.click("Replay")
  wait(2s)
  expect shown_beat(tab) == 695 and tab.stored(:local, "logbook") == `{"entries":[]}`
}

// Adding a member during a dive.

fn release_and_slide_to(tab: BrowserTab, beat: Int) {
  tab.click("Release")
  play_past(tab, beat)
  slide_to(tab, beat)
}

fn addable(tab: BrowserTab) -> Text {
  Kind.all.filter(kind => tab.is_enabled("Add {kind.name}")).map(kind => kind.letter).join("")
}

fn figures(tab: BrowserTab) -> List<Text> {
  tab.texts(css(".gauges p, .gauges dd, .caught, .fates li, .hauls li"))
}

test "a member added at a paused beat changes no figure, and only the longer order is logged" {
  tab = open_game("/?order=SFF")
  release_and_slide_to(tab, 12)
  expect headline(tab) == "6 m" and tab.is_visible("96 units caught")
  expect tab.texts(css(".fates li"))[4] == "Still stored 71" and addable(tab) == "SFO"
  expect hint(tab)
    == "The lit member buds next. While it’s paused, you can add a member to the end."
  before = figures(tab)
  tab.click("Add float")
  wait(1s)
  expect figures(tab) == before and tab.is_visible("Paused.") and tab.is_visible("Resume")
  expect slider_label(tab) == "Beat 12 of 12" and tab.address() == "/?sea=monterey&order=SFFO"
  expect tab.stored(:local, "logbook") is none
  tab.click("Skip to the break")
  expect slider_label(tab) == "Beat 730 of 730" and headline(tab) == "49 m"
  expect tab.is_visible("8,424 units caught") and tab.texts(css(".verdict .letters")) == ["S F F O"]
  tab.click("Copy a link to this dive")
  expect (tab.copied() else "").ends_with("/?sea=monterey&order=SFFO")
  expect listed_dives(tab) == ["SFFO 49 m"]
}

test "a rival stays, and Resume plays the longer order to its break" {
  set_time_limit(180s)
  tab = open_game()
  dive_to_the_end(tab)
  for label in ["Logbook", "Compare SFO"] { tab.click(label) }
  write_order(tab, "SSOFF")
  release_and_slide_to(tab, 25)
  expect headline(tab) == "7 m" and tab.is_visible("2 m behind SFO")
  saved = tab.stored(:local, "logbook")
  tab.click("Add feeder")
  expect headline(tab) == "7 m" and tab.is_visible("2 m behind SFO")
  expect tab.stored(:local, "logbook") == saved
  for label in ["Fast", "Resume"] { tab.click(label) }
  play_past(tab, 200)
  slide_to(tab, 200)
  expect headline(tab) == "38 m" and tab.is_visible("12 m ahead of SFO")
  tab.click("Resume")
  watch_to_the_break(tab)
  expect slider_label(tab) == "Beat 764 of 764" and headline(tab) == "79 m"
  expect listed_dives(tab) == ["SSOFFF 79 m", "SFO 32 m"]
}

test "adding at an earlier beat drops the later ones, and keeps those before it" {
  set_time_limit(120s)
  tab = open_game()
  for label in ["Release", "Fast"] { tab.click(label) }
  play_past(tab, 100)
  slide_to(tab, 7)
  expect headline(tab) == "5 m" and tab.is_visible("48 units caught")
  tab.click("Add feeder")
  expect slider_label(tab) == "Beat 7 of 7" and tab.value(slider()) == "7"
  expect tab.name_of(css(".chart svg")) == "SFOF, 5 m at beat 7"
  tab.click("Skip to the break")
  expect slider_label(tab) == "Beat 680 of 680" and headline(tab) == "29 m"
  expect tab.texts(css(".moments button"))[0] == "Outgrew a giant squid beat 50"
  slide_to(tab, 7)
  expect headline(tab) == "5 m" and tab.is_visible("48 units caught")
}

test "several members can be added in one pause, and Call it back keeps them" {
  tab = open_game("/?sea=ningaloo&order=SS")
  for label in ["Release", "Pause"] { tab.click(label) }
  expect slider_label(tab) == "Beat 0 of 0"
  for name in ["feeder", "feeder", "swimmer", "swimmer"] { tab.click("Add {name}") }
  tab.click("Call it back")
  expect shown_order(tab) == "Swimmer Swimmer Feeder Feeder Swimmer Swimmer"
  expect tab.stored(:local, "logbook") is none
  dive_to_the_end(tab)
  expect headline(tab) == "93 m"
}

test "a tenth member fills the order, and no other change is on offer in a pause" {
  tab = open_game("/?sea=gulf&order=SFOSFOSFO")
  dive_to_the_end(tab)
  release_and_slide_to(tab, 30)
  expect headline(tab) == "8 m"
  tab.click("Add feeder")
  expect addable(tab) == "" and hint(tab) == "An order holds 10 members at most."
  expect tab.count(css(".bead")) == 10 and tab.count(css(".remove, .sortable-handle")) == 0
  tab.click("Logbook")
  for label in ["Clear", "Monterey Canyon", "Ningaloo Deep", "Use SFOSFOSFO", "Open SFOSFOSFO"] {
    expect tab.is_disabled(label)
  }

  tab.click("Resume")
  expect hint(tab).ends_with("for a closer look. An order holds 10 members at most.")
  tab.click("Skip to the break")
  expect slider_label(tab) == "Beat 612 of 612" and headline(tab) == "60 m"
}

test "nothing is added while a dive plays, and adding to a finished one takes it off the stage" {
  tab = open_game()
  tab.click("Release")
  wait(1s)
  for (label, kinds) in [("Pause", ""), ("Resume", "SFO"), ("Skip to the break", "")] {
    expect addable(tab) == kinds
    tab.click(label)
  }

  expect slider_label(tab) == "Beat 695 of 695" and headline(tab) == "32 m"
  slide_to(tab, 7)
  tab.click("Add feeder")
  expect headline(tab) == "Monterey Canyon" and tab.is_enabled("Release")
  expect listed_dives(tab) == ["SFO 32 m"]
}

test "a member that's added as the first turn ends is lit, and buds next" {
  tab = open_game()
  release_and_slide_to(tab, 19)
  expect headline(tab) == "7 m" and lit_members(tab) == ["Swimmer"]
  tab.click("Add float")
  expect lit_members(tab) == ["Float"]
    and tab.count(css(".bead:last-child[aria-current=true]")) == 1
  tab.click("Resume")
  play_past(tab, 20)
  for _ in 0..8 { tab.press_in(css("#sea"), "right") }
  expect tab.has_text(css(".inspector h3"), "Float at 8 m")
}

test "once the order repeats, a member that wouldn't fit is dimmed, and the hint says why" {
  tab = open_game()
  release_and_slide_to(tab, 25)
  expect headline(tab) == "9 m" and addable(tab) == ""
  expect hint(tab)
    == "The order has begun to repeat, so no new member fits. Slide back to 7 m to add one."
  slide_to(tab, 19)
  expect headline(tab) == "7 m" and addable(tab) == "SFO"
  slide_to(tab, 20)
  expect headline(tab) == "8 m" and addable(tab) == "S"
  expect hint(tab)
    == "The order has begun to repeat, so only a swimmer fits. Slide back to 7 m to add another kind."
  tab.click("Add swimmer")
  expect slider_label(tab) == "Beat 20 of 20" and addable(tab) == "SFO"

  // Its link gives a friend the very same dive.
  tab.click("Skip to the break")
  friend = open_game(tab.address())
  dive_to_the_end(friend)
  expect shown_order(friend) == "Swimmer Feeder Float Swimmer" and figures(friend) == figures(tab)
}
