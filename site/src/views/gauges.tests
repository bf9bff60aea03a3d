import test_tabs { BrowserTab, css, wait }
import ../helpers {
  dive_to_the_end, finish, headline, open_game, play_past, shown_beat, slide_to, slider_label,
}

with test_tabs

fn standing_at(tab: BrowserTab, beat: Int) -> Text {
  slide_to(tab, beat)
  tab.texts(css(".standing")).join("")
}

fn rivals(tab: BrowserTab) -> List<Text> {
  tab.click("Logbook")
  tab.texts(css("td:has(.rival):has([aria-pressed=true]) .letters"))
}

test "the stage compares lengths with the rival's at the beat shown" {
  set_time_limit(120s)
  tab = open_game()
  for letters in ["F", "SFFO"] { finish(tab, letters) }
  for label in ["Logbook", "Compare SFFO"] { tab.click(label) }
  finish(tab, "SFO")
  expect [100, 130, 200, 695].map(beat => standing_at(tab, beat))
    == ["Level with SFFO", "1 m ahead of SFFO", "4 m behind SFFO", "17 m behind SFFO"]
  expect rivals(tab) == ["S F F O"]
  tab.click("Compare F")
  expect standing_at(tab, 200) == "10 m ahead of F" and rivals(tab) == ["F"]
  for label in ["Gulf Stream", "Monterey Canyon"] { tab.click(label) }
  expect standing_at(tab, 200) == "" and rivals(tab) == []
}

test "a rival that has broken keeps its final length" {
  tab = open_game("/?sea=ningaloo&order=FO")
  dive_to_the_end(tab)
  for label in ["Logbook", "Compare FO"] { tab.click(label) }
  finish(tab, "SSFFSS")
  expect standing_at(tab, 300) == "47 m ahead of FO" and headline(tab) == "58 m"
  expect standing_at(tab, 690) == "82 m ahead of FO" and headline(tab) == "93 m"
}

test "a rival can be chosen during a dive, and lasts until it's pressed again or the page reloads" {
  tab = open_game("/?sea=ningaloo&order=FO")
  dive_to_the_end(tab)
  for label in ["Release", "Logbook", "Compare FO"] { tab.click(label) }
  expect tab.is_disabled("Open FO") and tab.is_visible("Level with FO") and tab.is_visible("Pause")
  for label in ["Call it back", "Ningaloo Deep", "Clear", "Use FO", "Open FO"] { tab.click(label) }
  expect rivals(tab) == ["F O"]
  if each(true, false) { tab.click("Compare FO") } else { tab.reload() }
  expect rivals(tab) == [] and tab.count(css(".standing")) == 0
}

fn commentary_of(tab: BrowserTab) -> Text { tab.texts(css(".condition")).join("") }

test "a stall says that time hurries on in an unfinished dive, and not in a finished one" {
  set_time_limit(120s)
  tab = open_game("/?order=S")
  tab.click("Release")
  play_past(tab, 399)
  expect commentary_of(tab) == "Too little food to bud. Time hurries on…"
  tab.click("Skip to the break")
  expect slider_label(tab) == "Beat 928 of 928"
  slide_to(tab, 400)
  expect commentary_of(tab) == "Too little food to bud."
  tab.click("Replay")
  wait(3s)
  expect 427 <= shown_beat(tab) <= 430 and commentary_of(tab) == "Too little food to bud."
}

test "the stage says that time hurries just when it does, however a beat is reached" {
  set_time_limit(180s)
  tab = open_game("/?order=S")
  tab.click("Release")
  play_past(tab, 399)
  for (steps, play) in [
    ("Pause", "Resume"), ("Skip to the break", "Replay"), ("Logbook, Open S", "Replay"),
  ] {
    for label in steps.split_text(", ") { tab.click(label) }

    // S is growing at beat 5, and has stalled at beat 400.
    for (beat, is_played) in [(5, false), (5, true), (400, false), (400, true)] {
      slide_to(tab, beat)
      if is_played { tab.click(play) }
      wait(1s)
      expect commentary_of(tab).contains("hurries") == (shown_beat(tab) > beat + 10)
    }
  }
}

test "Fast stays pressed for the next dive, and a stall makes it no faster" {
  set_time_limit(120s)
  tab = open_game("/?order=S")
  for label in ["Release", "Fast", "Call it back", "Release"] { tab.click(label) }
  expect tab.attribute("Fast", "aria-pressed") == "true"

  // The clock starts at the first frame, which is up to ten of these beats away.
  for (time, beat, has_stalled) in [(3s, 120, false), (7s, 400, true), (3s, 520, true)] {
    wait(time)
    expect beat - 10 <= shown_beat(tab) <= beat
    if has_stalled {
      expect commentary_of(tab) == "Too little food to bud. Time hurries on…"
    }
  }
}
