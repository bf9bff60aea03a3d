// How fast a dive and a replay run, and what the stage says about that.
import test_tabs { BrowserTab, css, wait }
import ./helpers {
  headline, is_replaying, open_game, order_of, play_past, played_to, shown_beat, slide_to,
  slider_label,
}

with test_tabs

test "the clock gives ten beats a second, or forty when it's fast, and none while it's paused" {
  tab = open_game()
  tab.click("Release")
  beats_a_second = each(10, 40)
  if beats_a_second == 40 { tab.click("Fast") }
  wait(3s)
  tab.click("Pause")
  expect tab.is_visible("Paused.")
  wait(3s)
  expect headline(tab)
    == "{played_to(:monterey, order_of("SFO"), 3 * beats_a_second).colony.meters()} m"
}

fn commentary_of(tab: BrowserTab) -> Text { tab.texts(css(".condition")).join("") }

test "Fast stays pressed for the next dive, and a stall makes it no faster" {
  set_time_limit(120s)
  tab = open_game("/?order=S")
  for label in ["Release", "Fast", "Call it back", "Release"] { tab.click(label) }
  expect tab.attribute("Fast", "aria-pressed") == "true"

  // The clock starts at the first frame, which is up to ten of these beats away.
  for (time, beat, has_stalled) in [(3s, 120, false), (7s, 400, true), (3s, 520, true)] {
    wait(time)
    expect beat - 10 <= shown_beat(tab) <= beat
    if has_stalled {
      expect commentary_of(tab) == "Too little food to bud. Time hurries on…"
    }
  }
}

test "a stall says that time hurries on in an unfinished dive, and not in a finished one" {
  set_time_limit(120s)
  tab = open_game("/?order=S")
  tab.click("Release")
  play_past(tab, 399)
  expect commentary_of(tab) == "Too little food to bud. Time hurries on…"
  tab.click("Skip to the break")
  expect slider_label(tab) == "Beat 928 of 928"
  slide_to(tab, 400)
  expect commentary_of(tab) == "Too little food to bud."
  tab.click("Replay")
  wait(3s)
  expect 427 <= shown_beat(tab) <= 430 and commentary_of(tab) == "Too little food to bud."
}

test "the stage says that time hurries just when it does, however a beat is reached" {
  set_time_limit(180s)
  tab = open_game("/?order=S")
  tab.click("Release")
  play_past(tab, 399)
  for (steps, play) in [
    ("Pause", "Resume"), ("Skip to the break", "Replay"), ("Logbook, Open S", "Replay"),
  ] {
    for label in steps.split_text(", ") { tab.click(label) }

    // S is growing at beat 5, and has stalled at beat 400.
    for (beat, is_played) in [(5, false), (5, true), (400, false), (400, true)] {
      slide_to(tab, beat)
      if is_played { tab.click(play) }
      wait(1s)
      expect commentary_of(tab).contains("hurries") == (shown_beat(tab) > beat + 10)
    }
  }
}

test "a replay runs from beat 0 at ten beats a second, and Release is on offer throughout" {
  set_time_limit(120s)
  tab = open_game("/?sea=ningaloo&order=FO")

  // Neither Fast nor the stall in this dive hurries a replay.
  for label in ["Release", "Fast", "Skip to the break", "Replay"] { tab.click(label) }
  expect slider_label(tab) == "Beat 0 of 190"

  // The clock starts at the first frame, which is up to a quarter of a second away.
  for second in 1..=18 {
    wait(1s)
    expect 10 * second - 3 <= shown_beat(tab) <= 10 * second
    expect is_replaying(tab) and tab.is_enabled("Release")
  }

  wait(1.25s)
  expect slider_label(tab) == "Beat 190 of 190" and not is_replaying(tab)
  tab.click("Release")
  expect slider_label(tab) == "Beat 0 of 0" and tab.is_visible("Pause")
}
