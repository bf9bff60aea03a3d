import test_tabs { css, wait }
import ./helpers { open_game }

with test_tabs

// The first order breaks at beat 695.
test "a colony swims until it breaks, and then another can be released" {
  set_time_limit(120s)
  tab = open_game()
  tab.click("Release")
  tab.click("Fast")
  wait(5s)
  expect tab.is_visible("Pause") and not tab.is_visible("Release")
  expect tab.color_at(css("#sea"), 5.0, 5.0).a == 255
  wait(14s)
  expect tab.is_enabled("Release")
}
