import test_tabs { BrowserTab, css, wait }
import ../helpers { dive_to_the_end, finish, open_game, slide_to, slider_label, write_order }

with test_tabs

fn number(text: Str?) -> F64 { (text else "").to_float() else panic("that isn't a number") }

// The beat and the length at a point, going by the chart's own marks of beat 600 and 13 m.
fn reading(tab: BrowserTab) -> Reading {
  Reading {
    x_0: number(tab.attribute(css(".chart .tick", text: "0"), "x")),
    x_600: number(tab.attribute(css(".chart .tick", text: "600"), "x")),
    y_0: number(tab.attribute(css(".chart text", text: "0 m"), "y")) - 3.5,
    y_13: number(tab.attribute(css(".chart text", text: "Giant squid 13 m"), "y")) - 3.5,
  }
}

data Reading { x_0: F64, x_600: F64, y_0: F64, y_13: F64 }

fn Reading.at(self, x: Str?, y: Str?) -> (Int, Int) {
  beat = 600.0 * (number(x) - @x_0) / (@x_600 - @x_0)
  meters = 13.0 * (number(y) - @y_0) / (@y_13 - @y_0)
  (beat.round().to_int_clamped(-9999, 9999), meters.round().to_int_clamped(-9999, 9999))
}

fn corners(tab: BrowserTab, line: Str) -> List<(Int, Int)> {
  scales = reading(tab)
  points = tab.attribute(css("polyline{line}"), "points") else ""
  points.words().list().map(point => scales.at(point.cut(',').0, point.cut(',').1))
}

fn marked(tab: BrowserTab) -> (Int, Int) {
  dot = css(".chart circle")
  reading(tab).at(tab.attribute(dot, "cx"), tab.attribute(dot, "cy"))
}

fn fits(tab: BrowserTab, line: Str) -> Bool {
  (box, chart) = (tab.bounding_box(css("polyline{line}")), tab.bounding_box(css(".chart svg")))
  box.y >= chart.y and box.x + box.width <= chart.x + chart.width
}

test "a colony that stops growing is flat on the chart, from its last bud to the break" {
  tab = open_game("/?sea=gulf&order=SSSOF")
  dive_to_the_end(tab)
  line = corners(tab, ".own")
  expect line[0] == (0, 4) and line[line.size - 3..] == [(94, 6), (95, 7), (770, 7)]
  expect tab.name_of(css(".chart svg")) == "SSSOF, 7 m at beat 770" and fits(tab, ".own")
  expect tab.texts(css(".moments button"))
    == ["Last bud beat 95", "First starving beat 206", "The break beat 770"]
}

test "the chart marks the beat shown, the landmarks and the swarm's thinning" {
  tab = open_game()
  dive_to_the_end(tab)
  expect marked(tab) == (695, 32)
  slide_to(tab, 200)
  expect marked(tab) == (200, 26) and corners(tab, ".own").last() == (695, 32)
  expect tab.texts(css(".chart text.level"))
    == ["0 m", "Giant squid 13 m", "Blue whale 30 m", "Calypso 42 m"]
  thinning = tab.attribute(css(".chart .thinning"), "x1")
  whale = tab.attribute(css(".chart line.level:has(+ text):nth-of-type(4)"), "y1")
  expect reading(tab).at(thinning, whale) == (450, 30) and tab.is_visible("Swarm thins")
  tab.click("Add feeder")
  expect marked(tab) == (695, 32)
}

test "the chart of an unfinished dive goes only as far as has been played" {
  tab = open_game()
  tab.click("Release")
  expect corners(tab, ".own") == [(0, 4)]
  wait(3s)
  slide_to(tab, 0)
  (beat, _) = corners(tab, ".own").last() else panic("there's no line")
  expect beat > 20 and slider_label(tab) == "Beat 0 of {beat}" and marked(tab) == (0, 4)
}

test "a rival's whole line is named and fits, from the first beat of a dive in its sea" {
  tab = open_game("/?order=SFFO")
  dive_to_the_end(tab)
  for label in ["Logbook", "Compare SFFO"] { tab.click(label) }
  write_order(tab, "SFO")
  for label in ["Release", "Skip to the break"] {
    tab.click(label)
    expect corners(tab, ".rival").last() == (730, 49) and fits(tab, ".rival")
    expect tab.texts(css(".chart li")) == ["SFO", "SFFO, 49 m at beat 730"]
  }

  expect corners(tab, ".own").last() == (695, 32)
  tab.click("Gulf Stream")
  dive_to_the_end(tab)
  for label in ["Monterey Canyon", "Logbook", "Compare SFFO", "Dive report"] { tab.click(label) }
  expect tab.count(css("polyline.own")) == 1 and tab.count(css(".chart .rival")) == 0
}

test "the scales still fit a dive that's longer and later than its rival" {
  tab = open_game("/?sea=ningaloo&order=FO")
  dive_to_the_end(tab)
  for label in ["Logbook", "Compare FO"] { tab.click(label) }
  finish(tab, "SSFFSS")
  expect corners(tab, ".rival").last() == (190, 11) and corners(tab, ".own").last() == (690, 93)
  expect fits(tab, ".own") and tab.count(css(".chart text.level")) == 6
}
