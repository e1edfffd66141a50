// What the page tests share: opening the paper, and pointing at places in its photograph.
import test_tabs { BrowserTab, css, open_tab }

pub fn lake_canvas() -> Text { css("#lake") }

// In a window of this size, a unit of the photograph is exactly a pixel.
pub fn open_paper() -> BrowserTab {
  tab = open_tab("/")
  tab.resize(1440, 880)
  tab.set_frame_rate(10)
  expect tab.bounding_box(lake_canvas()).width == 960.0
  tab
}

pub fn press_at(tab: BrowserTab, x: F64, y: F64) {
  tab.point_at(lake_canvas(), x, y)
  tab.pointer_down()
}

pub fn dateline(tab: BrowserTab) -> Text { tab.texts(css("figcaption strong"))[0] }

pub fn tip_line(tab: BrowserTab) -> Text { tab.texts(css(".tip [aria-live]"))[0] }

// How much of the paper is inked in one cell of a canvas's screen, from 0 to 100.
pub fn ink_at(tab: BrowserTab, canvas: Str, x: F64, y: F64) -> Int {
  var ink = 0
  for across in -3..3 {
    for down in -1..2 {
      ink += tab.color_at(canvas, x + F64(across), y + F64(down)).a
    }
  }

  ink * 100 / (18 * 255)
}
