import test_tabs { BrowserTab, TestColor, css, wait }
import ../draw/paint { Color, bud_green, color_of, food_gold, hunger_red, mist }
import ../helpers { dive_to_the_end, finished_dive, is_near, open_game, slide_to }

with test_tabs

// The head is a twentieth of the way across, and the rest shows a tenth more than the colony, or
// at least just over the squid's 13 m.
fn x_after_break(tab: BrowserTab, meters: F64, length: Int) -> F64 {
  tab.bounding_box(css("#sea")).width * (0.05 + 0.95 * meters / max(1.1 * F64(length), 13.065))
}

fn diagram_top(tab: BrowserTab) -> F64 {
  84.0 + (tab.bounding_box(css("#sea")).height - 84.0) * 0.36
}

// Whether a band of the diagram has this color, at this share of the way up it.
fn band_has(tab: BrowserTab, row: Int, x: F64, share: F64, color: Color) -> Bool {
  height = tab.bounding_box(css("#sea")).height
  room = (height - diagram_top(tab) - 34.0) / 3.0
  y = diagram_top(tab) + room * F64(row + 1) - (room - 26.0) * share
  is_near(tab.color_at(css("#sea"), x, y), color)
}

fn share_of_most(amounts: [Int], place: Int) -> F64 {
  F64(amounts[place]) / F64(amounts.max() else 1)
}

test "the diagram shows what each member caught, passed on and used" {
  set_time_limit(120s)
  tab = open_game()
  tab.resize(1400, 1044)
  dive_to_the_end(tab)
  wait(5s)
  members = finished_dive(:monterey, "SFO").colony.members
  for place, member in members {
    x = x_after_break(tab, F64(place) + 0.5, members.size)
    caught = share_of_most(members.map(it => it.caught), place)
    expect band_has(tab, 0, x, max(caught - 0.03, 0.02), food_gold) == (member.caught > 0)
    expect not band_has(tab, 0, x, caught + 0.03, food_gold)

    used = members.map(it => it.caught + it.taken_from_ahead - it.passed_behind)
    eaten = F64(member.eaten) / F64(used.max() else 1)
    if eaten > 0.06 {
      expect band_has(tab, 2, x, eaten - 0.03, color_of(member.kind))
    }

    expect not band_has(tab, 2, x, eaten + 0.03, color_of(member.kind))

    // An arrowhead is tall at the end that the food came from.
    flow = share_of_most(members.map(it => it.passed_behind.abs()), place)
    if flow < 0.2 { continue }
    (way, color) = if member.passed_behind > 0 { (0.35, food_gold) } else { (-0.35, mist) }
    for (offset, is_filled) in [(-way, true), (way, false)] {
      beside = x_after_break(tab, F64(place + 1) + offset, members.size)
      expect band_has(tab, 1, beside, 0.5 + flow * 0.3, color) == is_filled
    }
  }
}

test "the diagram stacks each bud and store on what was eaten, and a lost store is red" {
  set_time_limit(120s)

  // The first keeps all of its food at the break, and the second loses it.
  (letters, store_color) = each(("SF", food_gold), ("OFFF", hunger_red))
  tab = open_game("/?sea=ningaloo&order={letters}")
  tab.resize(1400, 1044)
  dive_to_the_end(tab)
  wait(5s)
  members = finished_dive(:ningaloo, letters).colony.members
  most = members.map(it => it.caught + it.taken_from_ahead - it.passed_behind).max() else 1
  var colors_seen = List<Color>()
  for place, member in members {
    x = x_after_break(tab, F64(place) + 0.5, members.size)
    for (base, units, color) in [
      (member.eaten, member.spent_on_bud, bud_green),
      (member.eaten + member.spent_on_bud, member.store, store_color),
    ] {
      // A thinner bar may have no whole pixel of its own.
      if units * 40 < most { continue }
      expect band_has(tab, 2, x, (F64(base) + F64(units) / 2.0) / F64(most), color)
      colors_seen.push(color)
    }
  }

  expect colors_seen.has(store_color) and (letters == "SF" or colors_seen.has(bud_green))
}

test "the stretch that broke off is shaded red, until the order is changed" {
  set_time_limit(120s)
  tab = open_game()
  dive_to_the_end(tab)
  wait(5s)
  y = diagram_top(tab) + 4.0
  (kept, lost) = (x_after_break(tab, 27.7, 32), x_after_break(tab, 28.3, 32))
  expect tab.color_at(css("#sea"), kept, y).r < 20 and tab.color_at(css("#sea"), lost, y).r > 30
  tab.click("Clear")
  wait(1s)
  expect tab.color_at(css("#sea"), lost, y).r < 20
}

test "pointing at a member shows its own account, until the pointer leaves" {
  set_time_limit(120s)
  tab = open_game()
  dive_to_the_end(tab)
  wait(5s)
  feeder = finished_dive(:monterey, "SFO").colony.members[17]
  tab.point_at(css("#sea"), x_after_break(tab, 17.5, 32), 150.0)
  expect tab.texts(css(".inspector h3")) == ["Feeder at 18 m fed"]
  expect tab.texts(css(".inspector dt")) == ["Caught", "Gave", "Ate", "Bud", "Holds"]
  given = 840 - feeder.eaten - 5 - feeder.store
  expect tab.texts(css(".inspector dd"))
    == ["840", "{given}", "{feeder.eaten}", "5", "{feeder.store}"]
  tab.point_at(css("#sea"), x_after_break(tab, each(-0.5, 32.5), 32), 150.0)
  expect tab.count(css(".inspector")) == 0
  tab.point_at(css("#sea"), x_after_break(tab, 31.5, 32), 150.0)
  expect tab.texts(css(".inspector h3")) == ["Swimmer at 32 m lost"] and tab.is_visible("Was given")
  tab.hover("Release")
  expect tab.count(css(".inspector")) == 0
}

test "the arrow keys walk along the colony, and stop at its ends" {
  tab = open_game()
  tab.press_in(css("#sea"), "right")
  expect tab.count(css(".inspector")) == 0
  tab.click("Release")
  for _ in 0..2 { tab.press_in(css("#sea"), "left") }
  expect tab.texts(css(".inspector h3")) == ["Float at 1 m fed"]
  for _ in 0..6 { tab.press("right") }
  expect tab.texts(css(".inspector h3")) == ["Feeder at 4 m fed"]
  tab.press("escape")
  expect tab.count(css(".inspector")) == 0
}

test "a finger holds the lens, until it lifts or the page scrolls" {
  tab = open_game()
  dive_to_the_end(tab)
  wait(1s)
  tab.finger_down(css("#sea"), 200.0, 150.0)
  expect tab.count(css(".inspector")) == 1
  if each(true, false) { tab.finger_up() } else { tab.cancel_touch() }
  expect tab.count(css(".inspector")) == 0
}

// Whether a tentacle's pink lure shines at the middle of a layer, below the member at `place`.
fn has_lure(tab: BrowserTab, place: Int, layer: Int) -> Bool {
  box = tab.bounding_box(css("#sea"))
  x = box.width * (0.05 + 0.95 * (F64(place) + 0.5) / 16.0)
  y = box.height * (0.59 + 0.13 * F64(layer))
  [-6.0, -3.0, 0.0, 3.0, 6.0].any(sway => {
    pixel = tab.color_at(css("#sea"), x + sway, y)
    pixel.r > 150 and pixel.b > 130
  })
}

test "the preview hangs each tentacle in the layer that the guide says" {
  tab = open_game("/?order=OFFFSF")
  tab.resize(1400, 900)
  tab.set_reduced_motion(true)
  wait(3s)
  for (place, reached) in [(5, 0), (6, 1), (7, 2), (9, 0)] {
    for layer in 0..3 { expect has_lure(tab, place, layer) == (layer == reached) }
  }
}

test "a resting pointer shows the member that's under it once the camera has pulled back" {
  set_time_limit(120s)
  tab = open_game()
  dive_to_the_end(tab)
  tab.point_at(css("#sea"), x_after_break(tab, 17.5, 32), 150.0)
  wait(5s)
  expect tab.texts(css(".inspector h3")) == ["Feeder at 18 m fed"]
}

type ViewChange = growth | the_break | resize | new_dive

test "whatever changes the view, a resting pointer shows just what a moving one would" {
  set_time_limit(120s)
  tab = open_game()
  tab.click("Release")
  (x, y) = (150.0, each(190.0, 400.0))
  for change in ViewChange.all {
    tab.point_at(css("#sea"), x, y)
    match change {
      :growth => {
        wait(8s)
        tab.press_in("Pause", "enter")
      }
      :the_break => tab.press_in("Skip to the break", "enter")
      :resize => tab.resize(1900, 800)
      :new_dive => for label in ["Release", "Pause"] { tab.press_in(label, "enter") }
    }

    wait(4s)
    shown = tab.texts(css(".inspector h3"))
    tab.point_at(css("#sea"), x, y + 1.0)
    expect tab.texts(css(".inspector h3")) == shown
    if y == 190.0 { expect shown.size == 1 }
  }
}

// Whether SFO's diagram shows, going by its tallest bar of catches.
fn has_diagram(tab: BrowserTab) -> Bool {
  band_has(tab, 0, x_after_break(tab, 17.5, 32), 0.5, food_gold)
}

test "the diagram goes and comes back within a tenth of a second, and is only at the break" {
  tab = open_game()
  tab.set_frame_rate(20)
  dive_to_the_end(tab)
  for beat in [0, 695, 694, 695] {
    slide_to(tab, beat)
    wait(100ms)
    expect has_diagram(tab) == (beat == 695)
  }
}

// Some of the pixels along the stem, and among the prey.
fn sample_picture(tab: BrowserTab) -> List<TestColor> {
  box = tab.bounding_box(css("#sea"))
  [0.33, 0.36, 0.59].flat_map(
    depth => List.filled_by(
      24,
      step => tab.color_at(css("#sea"), box.width * F64(step + 1) / 25.0, box.height * depth),
    )
  )
}

test "a beat has one picture, from a tenth of a second after any jump to it" {
  set_time_limit(120s)
  tab = open_game()
  tab.set_frame_rate(20)
  tab.click("Release")
  wait(3s)
  slide_to(tab, 25)
  wait(100ms)
  picture = sample_picture(tab)
  tab.click("Skip to the break")
  for beat in [695, 0, 400] {
    slide_to(tab, beat)
    wait(300ms)
    expect sample_picture(tab) != picture
    slide_to(tab, 25)
    wait(100ms)
    expect sample_picture(tab) == picture
  }

  wait(1s)
  expect sample_picture(tab) == picture
}

test "the diagram goes during a replay, and returns after it" {
  set_time_limit(120s)
  tab = open_game()
  dive_to_the_end(tab)
  slide_to(tab, 680)
  tab.click("Replay")
  wait(1s)
  expect not has_diagram(tab)
  wait(5s)
  expect has_diagram(tab)
}

test "an opened dive has its diagram at once" {
  tab = open_game()
  dive_to_the_end(tab)
  for label in ["Clear", "Logbook"] { tab.click(label) }
  wait(2s)
  expect not has_diagram(tab)
  tab.click("Open SFO")
  wait(250ms)
  expect has_diagram(tab)
}

// The darkest of a few pixels side by side, which leaves out tentacles and snow.
fn backdrop(tab: BrowserTab, x: F64, y: F64) -> Int {
  [-6.0, -2.0, 2.0, 6.0].map(offset => tab.color_at(css("#sea"), x + offset, y).g).min() else 0
}

test "the longest landmark outgrown, or else the squid, lies beside the colony to scale" {
  set_time_limit(120s)

  // Each has a point that's just inside its far end, and one that's just clear of it, in meters.
  (address, length, inside, outside, rise) = each(
    ("/?sea=ningaloo&order=SSFFSS", 93, 81.5, 84.5, 1.0),
    ("/?sea=monterey&order=SFFO", 49, 41.0, 43.0, 1.0),
    ("/?sea=gulf&order=SSSOF", 7, 12.1, 12.85, -0.47),
  )
  tab = open_game(address)
  tab.resize(1000, 1000)
  dive_to_the_end(tab)
  wait(6s)
  meter = x_after_break(tab, 1.0, length) - x_after_break(tab, 0.0, length)
  y = tab.bounding_box(css("#sea")).height * 0.33 - rise * meter
  expect backdrop(tab, x_after_break(tab, inside, length), y)
    > backdrop(tab, x_after_break(tab, outside, length), y) + 8
}

test "a 7 m colony's diagram takes over half the width, on a laptop and on a phone" {
  tab = open_game("/?sea=gulf&order=SSSOF")
  dive_to_the_end(tab)
  wait(5s)
  for width in [1280, 390] {
    tab.resize(width, 800)
    wait(250ms)
    box = tab.bounding_box(css("#sea"))

    // All of it broke off, so all of it is shaded red.
    for (share, is_shaded) in [(0.04, false), (0.055, true), (0.555, true), (0.57, false)] {
      expect (tab.color_at(css("#sea"), box.width * share, box.height - 30.0).r > 25) == is_shaded
    }
  }
}

// Whether any of a row of pixels has the red of a starving member.
fn has_red(tab: BrowserTab, left: F64, right: F64, y: F64) -> Bool {
  for step in 0..=(right - left).to_int_clamped(0, 999) by 2 {
    pixel = tab.color_at(css("#sea"), left + F64(step), y)
    if pixel.r > 70 and pixel.r > pixel.b + 15 { return true }
  }

  false
}

test "the lost piece is painted over its columns, and clear of the gauges and the captions" {
  set_time_limit(120s)
  tab = open_game("/?sea=ningaloo&order=SSFFSS")
  tab.set_reduced_motion(true)
  (width, height) = each((1280, 720), (390, 844))
  tab.resize(width, height)
  dive_to_the_end(tab)
  for label in ["Logbook", "Compare SSFFSS", "Open SSFFSS"] { tab.click(label) }
  wait(1s)
  (sea, gauges) = (tab.bounding_box(css("#sea")), tab.bounding_box(css(".gauges")))
  expect gauges.y + gauges.height <= sea.y + 84.0
  (left, right) = (x_after_break(tab, 85.0, 93), x_after_break(tab, 93.0, 93))
  lane = List.filled_by(8, step => 84.0 + (diagram_top(tab) - 104.0) * (0.35 + F64(step) * 0.05))
  expect lane.any(y => has_red(tab, left, right, y))
  expect not lane.any(y => has_red(tab, right + 6.0, min(right + 40.0, sea.width - 1.0), y))
  for y in [84.0, diagram_top(tab) - 18.0] { expect not has_red(tab, left, right, y) }
  expect has_red(tab, left, right, diagram_top(tab) - 9.0)
}

test "the end of the diagram's key is in the picture, on a laptop and on a phone" {
  set_time_limit(120s)
  tab = open_game()
  width = each(1280, 390)
  tab.resize(width, 800)
  dive_to_the_end(tab)
  wait(5s)
  box = tab.bounding_box(css("#sea"))

  // The last line of the key is just above the last band. On a phone, two of the keys wrap.
  band_height = (box.height - diagram_top(tab) - if width == 390 { 142.0 } else { 112.0 }) / 3.0
  y = box.height - 34.0 - band_height - 12.0
  row = List.filled_by(min(width, 900) / 7, step => tab.color_at(css("#sea"), F64(step * 7), y))
  for color in [bud_green, food_gold, hunger_red] { expect row.any(pixel => is_near(pixel, color)) }
}

// Plain water shades evenly, so a step from one pixel to the next is a line or an edge.
fn is_crossed(tab: BrowserTab, left: Int, right: Int, y: F64) -> Bool {
  row = List.filled_by(right - left, step => tab.color_at(css("#sea"), F64(left + step), y))
  for step in 1..row.size {
    (one, next) = (row[step - 1], row[step])
    if max((one.r - next.r).abs(), (one.g - next.g).abs()) > 6 { return true }
  }

  false
}

fn final_picture(letters: Str, width: Int, height: Int) -> BrowserTab {
  tab = open_game("/?order={letters}")
  tab.set_reduced_motion(true)
  tab.resize(width, height)
  dive_to_the_end(tab)
  for label in ["Logbook", "Open {letters}"] { tab.click(label) }
  wait(250ms)
  tab
}

// Each row of pixels runs along the top of some letters, where a line used to cross them.
test "no landmark's outline runs through the gauges, its own name or the first title" {
  set_time_limit(120s)
  (letters, name_end) = each(("SSOFFF", 150), ("SFFO", 132))
  tab = final_picture(letters, 1280, 720)
  (sea, goal) = (tab.bounding_box(css("#sea")), tab.bounding_box(css(".goal")))
  expect not is_crossed(tab, 165, 238, goal.y - sea.y + 3.0)
  expect not is_crossed(tab, 46, name_end, diagram_top(tab) - 16.0)
  expect not is_crossed(tab, 70, 190, diagram_top(tab) + 7.0)

  // The rigging goes on above the goal, and the hull below the name.
  expect is_crossed(tab, 185, 238, goal.y - sea.y - 6.0)
  expect is_crossed(tab, 60, 180, diagram_top(tab) + 3.0)
}

test "the break's red line runs beside the bars, and not through a title, a key or a number" {
  set_time_limit(120s)

  // Each has the tops of some text that's in the line's way, counted up from the picture's foot.
  (letters, width, height, first_lost, length, tops) = each(
    ("SSSSSSSSFF", 390, 844, 5.0, 11, [226.0, 170.0, 98.0, 83.0, 25.0][..]),
    ("SSSSSSSSFF", 1280, 720, 5.0, 11, [163.0, 95.0][..]),
    ("SSOFFF", 390, 844, 75.0, 79, [170.0, 98.0, 83.0][..]),
    ("SFFO", 1280, 720, 44.0, 49, [25.0][..]),
  )
  tab = final_picture(letters, width, height)
  foot = tab.bounding_box(css("#sea")).height
  x = x_after_break(tab, first_lost, length).to_int_clamped(0, width)
  for top in tops { expect not is_crossed(tab, x - 2, x + 4, foot - top) }
  for y in [diagram_top(tab) + 4.0, foot - 30.0] { expect is_crossed(tab, x - 2, x + 4, y) }
}

test "on a laptop the squid and the whale fit between the lines of text, so none of them is hidden" {
  set_time_limit(120s)

  // Each has a fin or a flipper that ends just above the caption or the title below it.
  (letters, left, right, end) = each(("SSSSSSSSFF", 115, 165, -18.0), ("SFO", 305, 365, 7.0))
  tab = final_picture(letters, 1280, 720)
  expect is_crossed(tab, left, right, diagram_top(tab) + end - 6.0)
  for below in [0.0, 16.0] {
    expect not is_crossed(tab, left, right, diagram_top(tab) + end + below)
  }
}

test "in an unfinished dive the lens only comes up near the stem, and in a finished one anywhere" {
  set_time_limit(120s)
  tab = open_game("/?order=F")
  tab.click("Release")
  wait(6s)
  for is_finished in [false, true] {
    if is_finished { tab.click("Skip to the break") }
    slide_to(tab, 50)
    wait(1s)
    box = tab.bounding_box(css("#sea"))
    x = box.width * (0.05 + 0.95 * 10.5 / 16.0)
    for (depth, is_near_stem) in [(0.35, true), (0.1, false), (0.7, false)] {
      tab.point_at(css("#sea"), x, box.height * depth)
      expect tab.texts(css(".inspector :is(h3, dl)")).join(", ")
        == if is_near_stem or is_finished {
          "Feeder at 11 m fed, Caught 0 Was given 3 Ate 2 Bud 0 Holds 1"
        } else {
          ""
        }
    }
  }
}
