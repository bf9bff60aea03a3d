import test_tabs { BoundingBox, BrowserTab, becomes_true, css, wait }
import ./helpers { dive_to_the_end, finished_dive, has_broken, headline, open_game }

with test_tabs

test "a colony grows, stalls, starves and breaks, and then another can be released" {
  set_time_limit(120s)
  tab = open_game()
  tab.click("Release")
  released_at = Clock.now()
  expect headline(tab) == "4 m" and tab.is_visible("To outgrow: a giant squid, 13 m")
  expect tab.texts(css(".readings dd")) == ["20 cm a beat", "100%"]
  for commentary in [
    "The colony is growing.",
    "Too little food to bud. Time hurries on…",
    "A stretch of the stem is starving!",
    "The stem has broken.",
  ] {
    expect becomes_true(60s, () => tab.is_visible(commentary))
  }

  expect headline(tab) == "32 m" and tab.is_disabled("Release")
  expect tab.is_visible("To outgrow: Cousteau’s ship Calypso, 42 m")

  // It breaks at beat 695, which is 205 beats from the end of the swarm's 450-beat decline.
  speed = finished_dive(:monterey, "SFO").speed()
  expect tab.texts(css(".readings dd")) == ["{speed} cm a beat", "45%"]

  // Those beats would have taken 69.5 seconds if the clock hadn't hurried through the stall.
  expect Clock.now() - released_at < 55s
  wait(1.5s)
  expect tab.is_enabled("Release")
}

// Whatever runs off the side of the window, even inside a box that scrolls.
fn off_screen(tab: BrowserTab, width: Int) -> List<BoundingBox> {
  boxes = tab.bounding_boxes(css("main :is(h1, h2, h3, p, li, th, td, button, input, canvas, svg)"))
  boxes.filter(box => box.x < -1.0 or box.x + box.width > F64(width))
}

test "the longest order fits any screen from 320 px up, before, during and after its dive" {
  set_time_limit(180s)
  tab = open_game("/?order=SSFOFFSSSF", size: (320, 740), is_touch: each(true, false))
  for step in [
    "Field guide",
    "Release",
    "Skip to the break",
    "Logbook",
    "Compare SSFOFFSSSF",
    "Open SSFOFFSSSF",
    "Replay",
  ] {
    tab.click(step)
    for width in [320, 340, 360, 390, 430, 575, 576, 700, 895, 896, 1248] {
      tab.resize(width, 740)
      expect off_screen(tab, width) == [] and not tab.overflows_horizontally(css("html"))
      expect not tab.overflows_horizontally(css(".timeline, .gauges, .leaf, td, button"))
    }
  }
}

fn expect_to_fit(tab: BrowserTab, width: Int) {
  tab.resize(width, 740)
  expect not tab.overflows_horizontally(css("html"))
  expect tab.texts(css(".segmented button")) == ["Monterey Canyon", "Gulf Stream", "Ningaloo Deep"]
  expect not tab.overflows_horizontally(css(".segmented, .segmented button"))
  for box in tab.bounding_boxes(css(".segmented button")) {
    expect box.x >= 0.0 and box.x + box.width <= F64(width)
  }
}

test "by touch or mouse, the page and the seas' names fit a phone" {
  set_time_limit(120s)
  tab = open_game("/?order=SSFOFFSSSF", size: (320, 740), is_touch: each(true, false))
  widths = [320, 360, 375, 390]
  for width in widths { expect_to_fit(tab, width) }
  dive_to_the_end(tab)
  expect headline(tab) == "92 m"
  for leaf in ["Dive report", "Logbook"] {
    tab.click(leaf)
    for width in widths { expect_to_fit(tab, width) }
  }
}

test "clicking about at random never breaks the page" {
  set_time_limit(120s)
  open_game().run_random_steps(60)
}

// The survey runs natively, so this tries its extremes on the code that the browser runs.
test "the longest colony in each sea, and the last to break, can be skipped to the break" {
  set_time_limit(120s)
  (address, length) = each(
    ("/?sea=monterey&order=SSFOFFSSSF", "92 m"),
    ("/?sea=gulf&order=OFFFFOOFO", "92 m"),
    ("/?sea=ningaloo&order=SSSFFSOSSF", "97 m"),
    ("/?sea=ningaloo&order=SFOOOOOSOS", "15 m"),
  )
  tab = open_game(address)
  tab.click("Release")
  wait(1s)
  tab.click("Skip to the break")
  expect headline(tab) == length and has_broken(tab)
}
