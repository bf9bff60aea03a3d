// What more than one file of tests needs.
import test_tabs { BrowserTab, TestColor, becomes_true, css, open_blank_tab }
import ./dive { Dive }
import ./draw/paint { Color }
import ./order { Order, read_order }
import ./recording { Recording }
import ./sea { Sea }

// These are for tests of the rules, which need no page.

pub fn order_of(letters: Str) -> Order { read_order(letters) else panic("that isn't an order") }

// Plain play from the release, with no Recording. Beats after the break change nothing.
pub fn played_to(sea: Sea, order: Order, beat: Int) -> Dive {
  var dive = Dive(sea, order)
  for _ in 0..beat { dive.step() }
  dive
}

// No dive lasts this long, as the survey shows.
pub fn played_to_the_break(sea: Sea, order: Order) -> Dive { played_to(sea, order, 2000) }

pub fn finished_dive(sea: Sea, letters: Str) -> Dive { played_to_the_break(sea, order_of(letters)) }

pub fn finished_recording(sea: Sea, letters: Str) -> Recording {
  Recording.finished(sea, order_of(letters))
}

// Entries for a saved logbook. There's no arctic sea, so the last can't be read.
pub const monterey_32 = `{"sea":"monterey","order":["swimmer","feeder","float"],"meters":32}`
pub const ningaloo_93 = `{"sea":"ningaloo","order":["swimmer","swimmer","feeder","feeder","swimmer","swimmer"],"meters":93}`
pub const arctic_9 = `{"sea":"arctic","order":["feeder"],"meters":9}`

pub fn logbook_text(entries: [Text]) -> Text { `{"entries":[` + entries.join(",") + "]}" }

// These act on the page.

// `saved` is the logbook's text. A touch screen has larger text and buttons than a window of the
// same size with a mouse.
pub fn open_game(
  address: Str = "/",
  saved: Str? = none,
  size: (Int, Int)? = none,
  is_touch: Bool = false,
) -> BrowserTab {
  tab = open_blank_tab()
  if saved is some(text) { tab.store(:local, "logbook", text) }
  if is_touch { tab.add_touch_screen() }
  if size is some((width, height)) { tab.resize(width, height) }
  tab.visit(address)

  // Every frame has to be painted, so the tests ask for few of them.
  tab.set_frame_rate(4)
  tab
}

pub fn write_order(tab: BrowserTab, letters: Str) {
  tab.click("Clear")
  for kind in order_of(letters) { tab.click("Add {kind.name}") }
}

pub fn dive_to_the_end(tab: BrowserTab) {
  tab.click("Release")
  tab.click("Skip to the break")
}

pub fn finish(tab: BrowserTab, letters: Str) {
  write_order(tab, letters)
  dive_to_the_end(tab)
}

pub fn play_past(tab: BrowserTab, beat: Int, within: Duration = 60s) {
  expect becomes_true(within, () => shown_beat(tab) > beat)
}

pub fn watch_to_the_break(tab: BrowserTab, within: Duration = 30s) {
  expect becomes_true(within, () => has_broken(tab))
}

pub fn slider() -> Text { css(".timeline input") }

pub fn slide_to(tab: BrowserTab, beat: Int) { tab.type(slider(), "{beat}") }

// These read the page back.

pub fn headline(tab: BrowserTab) -> Text { tab.texts(css(".headline")).join("") }

pub fn has_broken(tab: BrowserTab) -> Bool { tab.is_visible("The stem has broken.") }

pub fn slider_label(tab: BrowserTab) -> Text { tab.name_of(slider()) }

pub fn shown_beat(tab: BrowserTab) -> Int {
  tab.value(slider()).to_int() else panic("there's no beat")
}

pub fn is_replaying(tab: BrowserTab) -> Bool { tab.attribute("Replay", "aria-pressed") == "true" }

pub fn shown_order(tab: BrowserTab) -> Text { tab.texts(css(".bead .name")).join(" ") }

pub fn lit_members(tab: BrowserTab) -> List<Text> { tab.texts(css(".bead[aria-current=true]")) }

pub fn hint(tab: BrowserTab) -> Text { tab.texts(css(".hints p")).join("|") }

// Turns to the logbook, after choosing `sea` if there's one, and gives rows such as "SFO 32 m".
pub fn listed_dives(tab: BrowserTab, sea: Str? = none) -> List<Text> {
  if sea is some(label) { tab.click(label) }
  tab.click("Logbook")
  cells = tab.texts(css("td .letters, td .meters"))
  cells.chunks(2).map(row => "{row[0].replace(" ", "")} {row[1]}")
}

pub fn is_near(pixel: TestColor, color: Color) -> Bool {
  gaps = [F64(pixel.r) - color.red, F64(pixel.g) - color.green, F64(pixel.b) - color.blue]
  gaps.all(gap => gap.abs() < 6.0)
}
