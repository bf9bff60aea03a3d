import test_tabs { css, open_tab, wait }

with test_tabs

test "a colony swims until it breaks, and then another can be released" {
  tab = open_tab("/")
  tab.set_frame_rate(4)
  tab.click("Release")
  wait(60s)
  expect tab.is_disabled("Release")
  expect tab.color_at(css("#sea"), 5.0, 5.0).a == 255
  wait(15s)
  expect tab.is_enabled("Release")
}
