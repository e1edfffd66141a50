// What the page tests share: opening the paper, pointing at its photograph and reading its words.
import test_tabs { BrowserTab, css, open_tab, role, wait }

pub fn lake_canvas() -> Text { css("#lake") }

// In a window of this size, a unit of the photograph is exactly a pixel.
pub fn open_paper() -> BrowserTab {
  tab = open_tab("/")
  tab.resize(1440, 880)
  tab.set_frame_rate(10)
  expect tab.bounding_box(lake_canvas()).width == 960.0
  tab
}

pub fn open_without_tips(time: Duration) -> BrowserTab {
  tab = open_paper()
  tab.click("Tips")
  wait(time)
  tab
}

// How many of the screen's pixels there are to a unit of the photograph.
pub fn picture_scale(tab: BrowserTab) -> F64 { tab.bounding_box(lake_canvas()).width / 960.0 }

// This leaves the mouse's button down.
pub fn press_at(tab: BrowserTab, x: F64, y: F64) {
  tab.point_at(lake_canvas(), x, y)
  tab.pointer_down()
}

pub fn click_at(tab: BrowserTab, x: F64, y: F64) {
  press_at(tab, x, y)
  tab.pointer_up()
}

pub fn dateline(tab: BrowserTab) -> Text { tab.texts(css("figcaption strong"))[0] }

pub fn tip_line(tab: BrowserTab) -> Text { tab.texts(css(".tip [aria-live]"))[0] }

pub fn score(tab: BrowserTab) -> Text { tab.texts(role(:status))[0] }

pub fn verdicts(tab: BrowserTab) -> List<Text> { tab.texts(css(".verdict b")) }
