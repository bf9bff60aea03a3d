// That the page fits any screen, and that its buttons keep their places.
import test_tabs { BoundingBox, BrowserTab, css, wait }
import ./helpers {
  has_broken, headline, open_game, play_past, shown_order, slide_to, slider_label,
  watch_to_the_break,
}

with test_tabs

// The layout changes at 576, 896 and 1,248 pixels, so these try both sides of each.
const widths = [
  320, 340, 360, 375, 390, 430, 500, 575, 576, 600, 700, 800, 895, 896, 900, 1024, 1100, 1200, 1247,
  1248, 1280, 1920,
]

const phone_widths = widths.filter(width => width <= 430)

// The page fits.

// Whatever runs off the side of the window, even inside a box that scrolls.
fn off_screen(tab: BrowserTab, width: Int) -> List<BoundingBox> {
  boxes = tab.bounding_boxes(css("main :is(h1, h2, h3, p, li, th, td, button, input, canvas, svg)"))
  boxes.filter(box => box.x < -1.0 or box.x + box.width > F64(width))
}

fn expect_seas_to_fit(tab: BrowserTab) {
  expect tab.texts(css(".segmented button")) == ["Monterey Canyon", "Gulf Stream", "Ningaloo Deep"]
  expect not tab.overflows_horizontally(css(".segmented"))
  expect tab.bounding_boxes(css(".segmented button")).all(box => box.x >= 0.0)
}

test "the longest order fits any screen from 320 px up, before, during and after its dive" {
  set_time_limit(180s)
  tab = open_game("/?order=SSFOFFSSSF", size: (320, 740), is_touch: each(true, false))
  for step in [
    "Field guide",
    "Release",
    "Skip to the break",
    "Logbook",
    "Compare SSFOFFSSSF",
    "Open SSFOFFSSSF",
    "Replay",
  ] {
    tab.click(step)
    for width in widths {
      tab.resize(width, 740)
      expect off_screen(tab, width) == [] and not tab.overflows_horizontally(css("html"))
      expect not tab.overflows_horizontally(css(".timeline, .gauges, .leaf, td, button"))
      expect_seas_to_fit(tab)
    }

    if step == "Skip to the break" { expect headline(tab) == "92 m" }
  }
}

test "on a small phone, SFO's chain and Pause fit on the screen together" {
  tab = open_game(size: (390, 664), is_touch: true)
  tab.tap("Release")
  wait(3s)
  (sea, pause) = (tab.bounding_box(css("#sea")), tab.bounding_box("Pause"))

  // The chain's floats reach up to 23% of the way down the picture.
  expect pause.y + pause.height - (sea.y + 0.23 * sea.height) <= 664.0
}

// No button moves at a pause or the break.

fn boxes_at(tab: BrowserTab, width: Int, selector: Str) -> List<BoundingBox> {
  tab.resize(width, 1100)
  tab.bounding_boxes(css(selector))
}

test "at any width, the main button keeps its place as a pause changes the hint" {
  set_time_limit(120s)
  tab = open_game()
  tab.click("Release")
  play_past(tab, 25)
  places = widths.map(width => boxes_at(tab, width, ".dock .primary"))
  for beat in [25, 20, 19] {
    slide_to(tab, beat)
    expect tab.is_visible("Resume")
    expect widths.map(width => boxes_at(tab, width, ".dock .primary")) == places
  }
}

test "on a phone, the main button keeps its place at the break" {
  tab = open_game("/?sea=ningaloo&order=FO")
  tab.resize(390, 900)
  tab.click("Release")
  tab.click("Fast")
  place = tab.bounding_box("Pause")
  watch_to_the_break(tab)
  expect tab.bounding_box("Release") == place
}

test "at any width, the main button is in the same place before and after the break" {
  set_time_limit(180s)
  tab = open_game(each("/?order=F", "/?order=SSFOF", "/?order=SSFOFFSSSF"))
  tab.click("Release")
  tab.click("Pause")
  places = widths.map(width => boxes_at(tab, width, ".dock .primary"))
  tab.click("Skip to the break")
  var moved_at = List<Int>()
  for index, width in widths {
    if boxes_at(tab, width, ".dock .primary") != places[index] { moved_at.push(width) }
  }

  expect moved_at == []
}

test "a click on Call it back that comes just after the break doesn't clear the order" {
  tab = open_game("/?sea=ningaloo&order=FO")
  tab.resize(900, 700)
  tab.click("Release")
  tab.click("Fast")
  tab.hover("Call it back")
  watch_to_the_break(tab, within: 10s)
  tab.pointer_down()
  tab.pointer_up()
  wait(1s)
  expect shown_order(tab) == "Feeder Float" and has_broken(tab)
}

// The break comes unannounced, so any click that's meant for the dive may land after it.
test "at any width, no button that changes the order takes the place of one of the dive's" {
  set_time_limit(180s)
  tab = open_game(each("/?order=F", "/?order=SSFOFFSSS"))
  editing = widths.map(width => boxes_at(tab, width, ".dock button:not(.primary)"))
  adding = widths.map(width => boxes_at(tab, width, ".dock .add"))
  releasing = widths.map(width => boxes_at(tab, width, ".dock .primary")[0])
  tab.click("Release")
  tab.click("Pause")
  var unsafe_widths = Set<Int>()
  for index, width in widths {
    // The pause enables the buttons that add a member, which do the same job after the break.
    expect boxes_at(tab, width, ".dock .add") == adding[index]
    for box in boxes_at(tab, width, ".dock button:enabled:not(.add)") {
      releases_again = box != tab.bounding_box("Resume") and box.overlaps(releasing[index])
      if releases_again or editing[index].any(it => it.overlaps(box)) { unsafe_widths.add(width) }
    }
  }

  expect unsafe_widths == Set<Int>()
}

// No button moves as members are added.

// Taps one spot of the screen, where the middle of "+ Swimmer" was to begin with.
fn tap_add_swimmer(tab: BrowserTab, times: Int) {
  tab.hover("Add swimmer")
  (button, page) = (tab.bounding_box("Add swimmer"), tab.bounding_box(css("main")))
  (x, y) = (button.x + button.width / 2.0, button.y + button.height / 2.0)
  for _ in 0..times {
    tab.finger_down(css("main"), x - page.x, y - page.y)
    tab.finger_up()
    wait(500ms)
    expect tab.bounding_box(css("main")).y == page.y
  }
}

test "on a phone, a second tap on Swimmer adds a second swimmer" {
  tab = open_game("/?order=SSFOF", size: (390, 664), is_touch: true)
  tap_add_swimmer(tab, 2)
  expect tab.address() == "/?sea=monterey&order=SSFOFSS"
}

test "on a phone, nine taps in one spot fill an order, and a tenth changes nothing" {
  set_time_limit(120s)
  tab = open_game("/?order=S", size: (each(phone_widths), 664), is_touch: true)
  for taps in [9, 1] {
    tap_add_swimmer(tab, taps)
    expect tab.address() == "/?sea=monterey&order=SSSSSSSSSS" and headline(tab) == "Monterey Canyon"
  }
}

const steady_buttons = ".dock :is(.add, .primary)"

test "on a phone, adding a member in a pause moves neither Resume nor the buttons that add" {
  tab = open_game("/?order=SSFOF", size: (390, 664), is_touch: true)
  for label in ["Release", "Pause"] { tab.tap(label) }
  expect slider_label(tab) == "Beat 0 of 0"
  tab.hover("Add swimmer")
  places = tab.bounding_boxes(css(steady_buttons))
  tap_add_swimmer(tab, 1)
  expect tab.bounding_boxes(css(steady_buttons)) == places
  tab.tap("Skip to the break")
  expect slider_label(tab) == "Beat 660 of 660" and headline(tab) == "46 m"
}

// Where the buttons are on the page, however far it has been scrolled.
fn steady_places(tab: BrowserTab, width: Int) -> List<BoundingBox> {
  tab.resize(width, 700)
  boxes = tab.bounding_boxes(css("main, {steady_buttons}"))
  boxes[1..].map(box => BoundingBox { ..box, y: box.y - boxes[0].y })
}

test "at any width, by touch or mouse, adding a member never moves the main or the add buttons" {
  set_time_limit(240s)
  tab = open_game("/?order=F", size: (320, 700), is_touch: each(true, false))
  is_paused = each(false, true)
  for label in ["Release", if is_paused { "Pause" } else { "Call it back" }] { tab.click(label) }
  if not is_paused { tab.click("Clear") }
  places = widths.map(width => steady_places(tab, width))
  var moved_at = Set<Int>()
  while tab.is_enabled("Add swimmer") {
    tab.click("Add swimmer")
    for index, width in widths {
      if steady_places(tab, width) != places[index] { moved_at.add(width) }
      expect not tab.overflows_horizontally(css(".dock, .bead"))
    }
  }

  expect tab.count(css(".bead")) == 10 and moved_at.keys().sorted() == []
}
