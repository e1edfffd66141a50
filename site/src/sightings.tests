// How the page tests read the dots. The page opens with the sun at (116, 103), and the listener's
// skate at (400, 424).
import test_tabs { BrowserTab, wait }
import ./reader { lake_canvas, picture_scale }

// These are the crosses' places in the picture, at 4 s and at 14 s.
pub const crosses_at_4 = [(242.4, 362.5), (304.7, 391.0)]
pub const crosses_at_14 = [(343.3, 394.1), (456.3, 514.5), (457.3, 538.9)]

// How much of the paper is inked in one cell of a canvas's screen, from 0 to 100.
pub fn ink_at(tab: BrowserTab, canvas: Str, x: F64, y: F64) -> Int {
  var ink = 0
  for across in -3..3 {
    for down in -1..2 {
      ink += tab.color_at(canvas, x + F64(across), y + F64(down)).a
    }
  }

  ink * 100 / (18 * 255)
}

// Looks for a black coat, a white chin and a black hat.
pub fn is_listener_at(tab: BrowserTab, x: F64, y: F64) -> Bool {
  ink_at(tab, lake_canvas(), x, y - 38.0) > 80
    and ink_at(tab, lake_canvas(), x, y - 61.0) < 35
    and ink_at(tab, lake_canvas(), x, y - 92.0) > 70
}

pub fn is_sun_at(tab: BrowserTab, x: F64, y: F64) -> Bool {
  ink_at(tab, lake_canvas(), x, y) < 8 and ink_at(tab, lake_canvas(), x, y - 36.0) > 55
}

// The first tip's spot is at (622, 249). This looks for its ring, clear of the listener and the
// trees.
pub fn has_mark(tab: BrowserTab) -> Bool {
  wait(200ms)
  [(579.0, 255.0), (622.0, 292.0), (665.0, 255.0)].all(((x, y)) => {
    ink_at(tab, lake_canvas(), x, y) > 75
  })
}

// The ink just above each cross, where a burst's first sparks fly.
fn ink_over(tab: BrowserTab, crosses: [(F64, F64)]) -> List<Int> {
  wait(200ms)
  scale = picture_scale(tab)
  crosses.map(((x, y)) => {
    [-11.0, 11.0].sum(side => ink_at(tab, lake_canvas(), (x + side) * scale, (y - 9.0) * scale))
  })
}

// Which of the crosses a step makes burst, while the race is paused.
pub fn bursts(tab: BrowserTab, crosses: [(F64, F64)], step: fn()) -> List<Bool> {
  before = ink_over(tab, crosses)
  step()
  after = ink_over(tab, crosses)
  List.filled_by(crosses.size, index => after[index] > before[index] + 30)
}
