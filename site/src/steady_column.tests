import test_tabs { BrowserTab, becomes_true, css, wait }
import ./reader { lake_canvas, open_paper }

with test_tabs

fn headline_top(tab: BrowserTab) -> F64 { tab.bounding_box(css("#column-title")).y }

// How far the column's headline gets from where it is now, in this many seconds.
fn farthest_stray(tab: BrowserTab, seconds: Int) -> F64 {
  start = headline_top(tab)
  var farthest = 0.0
  for _ in 0..seconds {
    wait(1s)
    farthest = max(farthest, (headline_top(tab) - start).abs())
  }

  farthest
}

test "on a laptop, the column stays where it's put as results come in, even at the page's foot" {
  set_time_limit(5m)
  (width, height, turn) = each((1366, 650, 660.0), (1440, 880, 5000.0))
  tab = open_paper()
  tab.resize(width, height)
  wait(20s)
  tab.scroll_by(lake_canvas(), 0.0, turn)
  expect headline_top(tab) < 200.0
  expect farthest_stray(tab, 70) <= 1.0 and tab.is_visible("See photo 12")
}

// Thin ice at noon has results in quick succession, and their stories differ in height.
fn open_busy_paper(width: Int, height: Int) -> BrowserTab {
  tab = open_paper()
  tab.resize(width, height)
  wait(1s)
  tab.click("Take the tip")
  wait(9s)
  tab.type("Ice", "10")
  tab.type("Sun", "720")
  tab
}

fn expect_still_through_results(tab: BrowserTab) {
  start = headline_top(tab)
  for _ in 0..3 {
    newest = tab.texts(css(".verdict"))[0]
    expect becomes_true(1m, () => tab.texts(css(".verdict"))[0] != newest)
    expect (headline_top(tab) - start).abs() <= 1.0
  }
}

test "beside the margin, no result moves the column, wherever it's put, and every strip is in reach" {
  set_time_limit(5m)
  (width, height) = each((961, 400), (1280, 720), (1920, 950))
  tab = open_busy_paper(width, height)
  for above_foot in [0.0, 500.0, 0.0, 250.0, 0.0, 20.0] {
    tab.scroll_by(css("html"), 0.0, 5000.0)
    tab.scroll_by(css("html"), 0.0, -above_foot)
    expect_still_through_results(tab)
  }

  // A click fails if it can't get at its button.
  for place in 1..=7 {
    tab.click(css("article:nth-child({place}) button"))
    expect tab.attribute(css("article:nth-child({place}) button"), "aria-pressed") == "true"
  }

  (oldest, whole) = (tab.bounding_box(css("article:nth-child(7)")), tab.bounding_box(css("html")))
  expect oldest.y + oldest.height <= whole.y + whole.height
}

test "under the margin, no result moves the column, even while strips show above it" {
  set_time_limit(5m)
  (width, height) = each((390, 800), (844, 390))
  tab = open_busy_paper(width, height)
  for share in [0.5, 0.0, 0.85, 0.15, -0.5] {
    tab.scroll_by(css("html"), 0.0, 5000.0)
    tab.scroll_by(css("html"), 0.0, headline_top(tab) - share * F64(height))
    expect_still_through_results(tab)
  }
}

test "on a phone, a strip that's being read stays put while the column is out of sight" {
  set_time_limit(3m)
  tab = open_paper()
  tab.resize(390, 500)
  wait(15s)
  strip = css("article", showing: "No. 5,")
  tab.scroll_by(css("html"), 0.0, tab.bounding_box(strip).y + 10.0)
  top = tab.bounding_box(strip).y
  expect becomes_true(1m, () => tab.is_visible("See photo 6"))
  expect (tab.bounding_box(strip).y - top).abs() <= 1.0
}

test "when a wide window is made narrow, the column starts right under the last strip" {
  set_time_limit(4m)
  tab = open_paper()
  wait(64s)
  tab.resize(390, 800)
  (last, column) = (tab.bounding_box(css("article:last-child")), tab.bounding_box(css(".column")))
  expect tab.count(css("article")) == 6 and (column.y - last.y - last.height).abs() <= 1.0
}
