import test_tabs { BrowserTab, css, wait }
import ../helpers {
  dive_to_the_end, has_broken, headline, is_replaying, listed_dives, lit_members, open_game,
  play_past, shown_beat, slide_to, slider, slider_label,
}

with test_tabs

fn fates(tab: BrowserTab) -> Text { tab.texts(css(".fates b")).join(" ") }

test "the gauges, the lens and the report show the chosen beat, and the verdict stays" {
  tab = open_game()
  expect tab.count(slider()) == 0
  dive_to_the_end(tab)
  expect slider_label(tab) == "Beat 695 of 695" and tab.value(slider()) == "695"
  tab.press_in(slider(), "home")
  expect headline(tab) == "4 m" and tab.is_visible("0 units caught")
  for _ in 0..4 { tab.press("pageup") }
  expect slider_label(tab) == "Beat 200 of 695" and headline(tab) == "26 m"
  expect tab.texts(css(".readings dd")) == ["47 cm a beat", "100%"]
  expect tab.is_visible("1,872 units caught") and fates(tab) == "586 254 105 110 817 0"
  expect tab.is_visible("32 m, longer than a blue whale")
  for _ in 0..26 { tab.press_in(css("#sea"), "right") }
  expect tab.has_text(css(".inspector h3"), "at 26 m") and tab.texts(css(".inspector dd"))[4] == "1"
  tab.press_in(slider(), "end")
  expect tab.is_visible("5,856 units caught") and has_broken(tab)
  tab.press("left")
  expect slider_label(tab) == "Beat 694 of 695"
    and tab.texts(css(".fates li"))[4] == "Still stored 753"
  expect tab.is_visible("A stretch of the stem is starving!")
}

test "arrows move one beat and the page keys fifty, and none goes past an end" {
  tab = open_game()
  dive_to_the_end(tab)
  for (name, beat) in [
    ("right", 695),
    ("pagedown", 645),
    ("up", 646),
    ("pageup", 695),
    ("down", 694),
    ("home", 0),
    ("left", 0),
    ("right", 1),
    ("pageup", 51),
    ("pagedown", 1),
    ("pagedown", 0),
  ] {
    tab.press_in(slider(), name)
    expect slider_label(tab) == "Beat {beat} of 695" and tab.value(slider()) == "{beat}"
  }
}

test "a pointer or a finger drags the slider, and the stage follows before it's let go" {
  tab = open_game()
  tab.resize(390, 844)
  dive_to_the_end(tab)
  box = tab.bounding_box(slider())
  (end, middle, y) = (box.width - 8.0, box.width / 2.0, box.height / 2.0)
  if each(true, false) {
    tab.point_at(slider(), end, y)
    tab.pointer_down()
    tab.point_at(slider(), middle, y)
  } else {
    tab.finger_down(slider(), end, y)
    tab.finger_move(slider(), middle, y)
  }

  expect (shown_beat(tab) - 347).abs() <= 5 and headline(tab) == "29 m"
  expect tab.bounding_box(slider()) == box
}

test "moving the slider pauses an unfinished dive, which goes on from there to the same end" {
  set_time_limit(120s)
  tab = open_game()
  tab.click("Release")
  expect slider_label(tab) == "Beat 0 of 0"
  play_past(tab, 270, within: 30s)
  furthest = shown_beat(tab)
  slide_to(tab, 250)
  wait(1s)
  expect slider_label(tab) == "Beat 250 of {furthest}" and tab.is_visible("Paused.")
  expect headline(tab) == "27 m" and tab.is_visible("2,328 units caught")
  expect lit_members(tab) == ["Float"]
  expect tab.stored(:local, "logbook") is none and not tab.is_visible("Replay")
  expect tab.count(css(".moments")) == 0
  tab.click("Resume")
  wait(1s)
  expect 255 <= shown_beat(tab) <= 260 and slider_label(tab).ends_with("of {furthest}")
  wait(4s)
  expect shown_beat(tab) > furthest and slider_label(tab).ends_with("of {shown_beat(tab)}")
  slide_to(tab, 100)
  expect headline(tab) == "20 m"
  tab.click("Skip to the break")
  expect slider_label(tab) == "Beat 695 of 695"
  expect listed_dives(tab) == ["SFO 32 m"]
}

test "a replay starts from the beat shown, and stops when it's pressed again or the slider moves" {
  tab = open_game()
  dive_to_the_end(tab)
  slide_to(tab, 644)
  tab.click("Replay")
  wait(1s)
  expect 651 <= shown_beat(tab) <= 654
  if each(true, false) { tab.click("Replay") } else { tab.press_in(slider(), "left") }
  stopped_at = shown_beat(tab)
  wait(1s)
  expect shown_beat(tab) == stopped_at and stopped_at < 695 and not is_replaying(tab)
}
