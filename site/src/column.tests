import test_tabs { BrowserTab, css, wait }
import ./reader { lake_canvas, open_paper }

with test_tabs

fn headline_top(tab: BrowserTab) -> F64 { tab.bounding_box(css("#column-title")).y }

// How far the column's headline gets from where it is now, in this many seconds.
fn farthest_stray(tab: BrowserTab, seconds: Int) -> F64 {
  start = headline_top(tab)
  var farthest = 0.0
  for _ in 0..seconds {
    wait(1s)
    farthest = max(farthest, (headline_top(tab) - start).abs())
  }

  farthest
}

test "on a laptop, the column stays where it's put as results come in, even at the page's foot" {
  set_time_limit(5m)
  (width, height, turn) = each((1366, 650, 660.0), (1440, 880, 5000.0))
  tab = open_paper()
  tab.resize(width, height)
  wait(20s)
  tab.scroll_by(lake_canvas(), 0.0, turn)
  expect headline_top(tab) < 200.0
  expect farthest_stray(tab, 70) <= 1.0 and tab.is_visible("See photo 12")
}
