import test_tabs { css, role, wait }
import ../helpers {
  arctic_9, dive_to_the_end, finish, headline, listed_dives, logbook_text, monterey_32, open_game,
  shown_order, slide_to, slider_label, write_order,
}

with test_tabs

test "each order is logged once, longest first, and can be used again after a reload" {
  tab = open_game()
  for letters in ["SFO", "SFFO", "F", "SFO"] { finish(tab, letters) }
  tab.reload()
  expect tab.is_visible("Your record here is 49 m.")
  expect listed_dives(tab) == ["SFFO 49 m", "SFO 32 m", "F 21 m"]
  expect tab.count(css(".won")) == 3
  tab.click("Use SFFO")
  expect shown_order(tab) == "Swimmer Feeder Feeder Float"
  tab.click("Gulf Stream")
  expect tab.is_visible("No dive has ended here yet.") and tab.count(css(".won")) == 0
}

test "a colony that's just as long as Calypso hasn't outgrown it" {
  tab = open_game("/?order=SSFFSS")
  dive_to_the_end(tab)
  expect listed_dives(tab) == ["SSFFSS 42 m"] and tab.count(css(".won")) == 2
}

test "one order has its own entry and record in each sea" {
  tab = open_game("/?order=SSFFSS")
  dive_to_the_end(tab)
  tab.click("Ningaloo Deep")
  dive_to_the_end(tab)
  tab.reload()
  for (sea, meters) in [("Ningaloo Deep", 93), ("Monterey Canyon", 42)] {
    expect listed_dives(tab, sea: sea) == ["SSFFSS {meters} m"]
    expect tab.is_visible("Your record here is {meters} m.")
  }
}

test "Open shows a logged order's real dive at its break, and only a release logs it again" {
  set_time_limit(120s)
  saved = logbook_text([monterey_32.replace("32", "50")])
  tab = open_game(saved: saved)
  write_order(tab, "F")
  for label in ["Logbook", "Open SFO"] { tab.click(label) }
  expect shown_order(tab) == "Swimmer Feeder Float" and tab.address() == "/?sea=monterey&order=SFO"
  expect headline(tab) == "32 m" and slider_label(tab) == "Beat 695 of 695"
  expect tab.is_visible("32 m, longer than a blue whale") and tab.is_visible("5,856 units caught")
  expect tab.is_focused(role(:tabpanel))
  slide_to(tab, 644)
  tab.click("Replay")
  wait(6s)
  expect slider_label(tab) == "Beat 695 of 695"
  for label in ["Logbook", "Compare SFO"] { tab.click(label) }
  expect tab.is_visible("Level with SFO")
  expect listed_dives(tab) == ["SFO 50 m"] and tab.stored(:local, "logbook") == saved
  dive_to_the_end(tab)
  expect listed_dives(tab) == ["SFO 32 m"]
}

test "Open ends a replay, mends no damaged logbook, and is unavailable in an unfinished dive" {
  damaged = logbook_text([monterey_32, arctic_9])
  tab = open_game(saved: damaged)
  for label in ["Logbook", "Open SFO", "Replay", "Logbook", "Open SFO"] { tab.click(label) }
  wait(1s)
  expect slider_label(tab) == "Beat 695 of 695"
  expect tab.stored_keys(:local) == ["logbook"] and tab.stored(:local, "logbook") == damaged
  for label in ["Release", "Logbook", "Pause"] { tab.click(label) }
  expect tab.is_disabled("Open SFO") and tab.is_disabled("Use SFO")
}

test "the Length heading turns the list around, and dives stay saved in the order they ended" {
  tab = open_game()
  for letters in ["SFO", "F", "SSF"] { finish(tab, letters) }
  expect listed_dives(tab) == ["SSF 43 m", "SFO 32 m", "F 21 m"]
  tab.click(css("th button", text: "Length"))
  expect listed_dives(tab) == ["F 21 m", "SFO 32 m", "SSF 43 m"]
  expect tab.stored(:local, "logbook")
    == `{"entries":[{"sea":"monterey","order":["swimmer","feeder","float"],"meters":32},`
      + `{"sea":"monterey","order":["feeder"],"meters":21},`
      + `{"sea":"monterey","order":["swimmer","swimmer","feeder"],"meters":43}]}`
}
