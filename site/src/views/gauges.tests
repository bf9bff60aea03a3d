import test_tabs { BrowserTab, css }
import ../helpers { dive_to_the_end, finish, headline, open_game, slide_to }

with test_tabs

fn standing_at(tab: BrowserTab, beat: Int) -> Text {
  slide_to(tab, beat)
  tab.texts(css(".standing")).join("")
}

fn rivals(tab: BrowserTab) -> List<Text> {
  tab.click("Logbook")
  tab.texts(css("td:has(.rival):has([aria-pressed=true]) .letters"))
}

test "the stage compares lengths with the rival's at the beat shown" {
  set_time_limit(120s)
  tab = open_game()
  for letters in ["F", "SFFO"] { finish(tab, letters) }
  for label in ["Logbook", "Compare SFFO"] { tab.click(label) }
  finish(tab, "SFO")
  expect [100, 130, 200, 695].map(beat => standing_at(tab, beat))
    == ["Level with SFFO", "1 m ahead of SFFO", "4 m behind SFFO", "17 m behind SFFO"]
  expect rivals(tab) == ["S F F O"]
  tab.click("Compare F")
  expect standing_at(tab, 200) == "10 m ahead of F" and rivals(tab) == ["F"]
  for label in ["Gulf Stream", "Monterey Canyon"] { tab.click(label) }
  expect standing_at(tab, 200) == "" and rivals(tab) == []
}

test "a rival that has broken keeps its final length" {
  tab = open_game("/?sea=ningaloo&order=FO")
  dive_to_the_end(tab)
  for label in ["Logbook", "Compare FO"] { tab.click(label) }
  finish(tab, "SSFFSS")
  expect standing_at(tab, 300) == "47 m ahead of FO" and headline(tab) == "58 m"
  expect standing_at(tab, 690) == "82 m ahead of FO" and headline(tab) == "93 m"
}

test "a rival can be chosen during a dive, and lasts until it's pressed again or the page reloads" {
  tab = open_game("/?sea=ningaloo&order=FO")
  dive_to_the_end(tab)
  for label in ["Release", "Logbook", "Compare FO"] { tab.click(label) }
  expect tab.is_disabled("Open FO") and tab.is_visible("Level with FO") and tab.is_visible("Pause")
  for label in ["Call it back", "Ningaloo Deep", "Clear", "Use FO", "Open FO"] { tab.click(label) }
  expect rivals(tab) == ["F O"]
  if each(true, false) { tab.click("Compare FO") } else { tab.reload() }
  expect rivals(tab) == [] and tab.count(css(".standing")) == 0
}
