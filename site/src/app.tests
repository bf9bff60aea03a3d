import test_tabs { becomes_true, css, wait }
import ./helpers {
  dive_to_the_end, finish, finished_dive, has_broken, headline, open_game, shown_order,
  slider_label,
}

with test_tabs

test "the first dive goes as README.md shows it" {
  tab = open_game()
  expect headline(tab) == "Monterey Canyon" and shown_order(tab) == "Swimmer Feeder Float"
  dive_to_the_end(tab)
  expect slider_label(tab) == "Beat 695 of 695" and tab.is_visible("32 m, longer than a blue whale")
  expect tab.has_text(css(".advice"), "Put a feeder two places from the nearest float.")
  finish(tab, "SFFO")
  expect tab.is_visible("49 m, longer than Cousteau’s ship Calypso")
  for label in ["Logbook", "Compare SFO"] { tab.click(label) }
  expect tab.is_visible("17 m ahead of SFO")
}

test "a colony grows, stalls, starves and breaks, and then another can be released" {
  set_time_limit(120s)
  tab = open_game()
  tab.click("Release")
  released_at = Clock.now()
  expect headline(tab) == "4 m" and tab.is_visible("To outgrow: a giant squid, 13 m")
  expect tab.texts(css(".readings dd")) == ["20 cm a beat", "100%"]
  for commentary in [
    "The colony is growing.",
    "Too little food to bud. Time hurries on…",
    "A stretch of the stem is starving!",
    "The stem has broken.",
  ] {
    expect becomes_true(60s, () => tab.is_visible(commentary))
  }

  expect headline(tab) == "32 m" and tab.is_disabled("Release")
  expect tab.is_visible("To outgrow: Cousteau’s ship Calypso, 42 m")

  // It breaks at beat 695, which is 205 beats from the end of the swarm's 450-beat decline.
  speed = finished_dive(:monterey, "SFO").speed()
  expect tab.texts(css(".readings dd")) == ["{speed} cm a beat", "45%"]

  // Those beats would have taken 69.5 seconds if the clock hadn't hurried through the stall.
  expect Clock.now() - released_at < 55s
  wait(1.5s)
  expect tab.is_enabled("Release")
}

test "clicking about at random never breaks the page" {
  set_time_limit(120s)
  open_game().run_random_steps(60)
}

// The survey runs natively, so this tries its extremes on the code that the browser runs.
test "the longest colony in each sea, and the last to break, can be skipped to the break" {
  set_time_limit(120s)
  (address, length) = each(
    ("/?sea=monterey&order=SSFOFFSSSF", "92 m"),
    ("/?sea=gulf&order=OFFFFOOFO", "92 m"),
    ("/?sea=ningaloo&order=SSSFFSOSSF", "97 m"),
    ("/?sea=ningaloo&order=SFOOOOOSOS", "15 m"),
  )
  tab = open_game(address)
  tab.click("Release")
  wait(1s)
  tab.click("Skip to the break")
  expect headline(tab) == length and has_broken(tab)
}
