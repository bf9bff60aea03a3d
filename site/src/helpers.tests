import test_tabs { BrowserTab, TestColor, css, open_blank_tab, open_tab }
import ./dive { Dive }
import ./draw/paint { Color }
import ./order { Order, read_order }
import ./recording { Recording }
import ./sea { Sea }

pub fn order_of(letters: Str) -> Order { read_order(letters) else panic("that isn't an order") }

pub fn finished_dive(sea: Sea, letters: Str) -> Dive {
  var dive = Dive(sea, order_of(letters))
  dive.finish()
  dive
}

pub fn finished_recording(sea: Sea, letters: Str) -> Recording {
  Recording.finished(sea, order_of(letters))
}

pub fn logbook_text(entries: [Text]) -> Text { `{"entries":[` + entries.join(",") + "]}" }

// Every frame has to be painted, so the tests ask for few of them.
pub fn open_game(address: Str = "/") -> BrowserTab {
  tab = open_tab(address)
  tab.set_frame_rate(4)
  tab
}

// A touch screen has larger text and buttons than a window of the same size with a mouse.
pub fn open_on_screen(address: Str, width: Int, height: Int, is_touch: Bool = true) -> BrowserTab {
  tab = open_blank_tab()
  if is_touch { tab.add_touch_screen() }
  tab.resize(width, height)
  tab.visit(address)
  tab.set_frame_rate(4)
  tab
}

pub fn write_order(tab: BrowserTab, letters: Str) {
  tab.click("Clear")
  for kind in order_of(letters) { tab.click("Add {kind.name}") }
}

pub fn shown_order(tab: BrowserTab) -> Text { tab.texts(css(".bead .name")).join(" ") }

pub fn dive_to_the_end(tab: BrowserTab) {
  tab.click("Release")
  tab.click("Skip to the break")
}

pub fn headline(tab: BrowserTab) -> Text { tab.texts(css(".headline")).join("") }

pub fn slider() -> Text { css(".timeline input") }

pub fn slider_label(tab: BrowserTab) -> Text { tab.name_of(slider()) }

pub fn slide_to(tab: BrowserTab, beat: Int) { tab.type(slider(), "{beat}") }

pub fn is_near(pixel: TestColor, color: Color) -> Bool {
  gaps = [F64(pixel.r) - color.red, F64(pixel.g) - color.green, F64(pixel.b) - color.blue]
  gaps.all(gap => gap.abs() < 6.0)
}
