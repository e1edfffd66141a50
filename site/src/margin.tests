import test_tabs { BrowserTab, becomes_true, css, wait }
import ./reader { click_at, dateline, lake_canvas, open_paper, press_at, score }
import ./sightings { ink_at }

with test_tabs

// The page opens with the listener at (400, 300) in meters. The first photo finish is between the
// boom of a crack that fired at (141.3, 105.1) 1.3 s before then, and the ping of one that fires at
// (267.6, 446.5) at 2.2 s.

test "left alone, the lake stamps each close result in the margin, newest first" {
  set_time_limit(2m)
  tab = open_paper()
  expect tab.is_visible("Hold the back page!") and score(tab) == "Pings 0 Booms 0"
  wait(8500ms)
  expect not tab.is_visible("Hold the back page!") and score(tab) == "Pings 2 Booms 1"
  expect tab.texts(css(".margin h3")) == [
    "Ping hits the high note! Boom left flat",
    "Ping out of nowhere! Boom never saw it coming",
    "Early bird! Boom’s long plod pays off",
  ]
  expect tab.texts(css(".verdict")) == [
    "Ping by 0.097 s No. 3, 9:30 a.m.",
    "Ping by 0.181 s No. 2, 9:17 a.m.",
    "Boom by 0.070 s No. 1, 9:09 a.m.",
  ]

  // The times are at 77 and 254 m/s. The boom's crack fired 3.5 s before the ping's, and
  // 3.5 + 0.778 - 4.208 is the margin.
  expect tab.texts(css("article:last-child .report")) == [
    "Boom ran 324 m from Three Pines in 4.208 s.",
    "Ping ran 197 m from the Home Straight in 0.778 s.",
  ]
}

test "the strip shows the boom on the line and the ping behind it" {
  set_time_limit(2m)
  tab = open_paper()
  wait(3500ms)
  film = css(".margin canvas")
  expect tab.name_of(film) == "Photo finish: Boom by 0.070 s"
  expect ink_at(tab, film, 282.0, 74.0) > 70 and ink_at(tab, film, 282.0, 9.0) < 30
  expect ink_at(tab, film, 282.0 - 0.8 * 70.0, 9.0) > 70
}

test "the margin keeps the latest six results, each with its own strip and its own photo" {
  set_time_limit(4m)
  tab = open_paper()
  wait(64s)
  expect score(tab) == "Pings 3 Booms 6" and tab.count(css(".margin article")) == 6

  // These are how many milliseconds the ping and the boom were behind the winner.
  for place, (ping, boom) in [(0, 136), (27, 0), (180, 0), (30, 0), (188, 0), (51, 0)] {
    verdict = "{if ping == 0 { "Ping" } else { "Boom" }} by 0.{(ping + boom).zero_pad(3)} s"
    expect tab.texts(css(".verdict"))[place].starts_with("{verdict} No. {9 - place},")
    tab.click("See photo {9 - place}")
    expect dateline(tab) == "Photo finish No. {9 - place}: {verdict}"

    film = css("article:nth-child({place + 1}) canvas")
    expect ink_at(tab, film, 282.0 - 0.8 * F64(ping), 9.0) > 70
    expect ink_at(tab, film, 282.0 - 0.8 * F64(boom), 74.0) > 70

    // Only photos 8 and 9 have a pin in the crack at (628, 408).
    wait(200ms)
    has_pin = ink_at(tab, lake_canvas(), 628.0, 408.0) < 15
      and ink_at(tab, lake_canvas(), 619.0, 408.0) > 60
    expect has_pin == (place < 2)
  }
}

test "stepping away from the boom's crack and toward the ping's turns the result around" {
  set_time_limit(2m)
  tab = open_paper()
  press_at(tab, 400.0, 433.0)
  wait(3500ms)
  expect score(tab) == "Pings 1 Booms 0"

  // The listener is now at (400, 315).
  expect tab.texts(css(".report")) == [
    "Ping ran 187 m from the Home Straight in 0.735 s.",
    "Boom ran 333 m from Three Pines in 4.328 s.",
  ]
}

test "a ping and a boom in the same millisecond are both heard, and make a dead heat" {
  set_time_limit(2m)
  tab = open_paper()
  click_at(tab, 395.0, 430.0)
  wait(3500ms)
  expect score(tab) == "Pings 0 Booms 0 Ties 1"

  // The listener is now at (395, 310), and 4.236 - 1.3 is 2.2 + 0.736.
  expect tab.texts(css(".report")) == [
    "Boom ran 326 m from Three Pines in 4.236 s.",
    "Ping ran 187 m from the Home Straight in 0.736 s.",
  ]

  tab.click("See photo 1")
  expect dateline(tab) == "Photo finish No. 1: Dead heat"
}

test "the keys can put the listener on the very meter that makes that dead heat" {
  set_time_limit(2m)
  tab = open_paper()
  tab.press_in(lake_canvas(), "down")
  for _ in 0..5 {
    tab.press("shift+up")
    tab.press("shift+left")
  }

  wait(3500ms)
  expect score(tab) == "Pings 0 Booms 0 Ties 1"
}

fn walk(tab: BrowserTab, meters: Int, back: Str, forward: Str) {
  key = if meters < 0 { back } else { forward }
  for _ in 0..meters.abs() / 15 { tab.press_in(lake_canvas(), key) }
  for _ in 0..meters.abs() % 15 { tab.press_in(lake_canvas(), "shift+{key}") }
}

fn first_report(place_listener: fn(BrowserTab)) -> List<Text> {
  tab = open_paper()
  place_listener(tab)
  wait(3500ms)
  lines = tab.texts(css(".report"))
  tab.close()
  lines
}

test "in each direction, the keys get the same result as a drag to the same spot" {
  set_time_limit(4m)
  (across, down) = each((2, 5), (-16, 20), (-3, -5), (17, -20))
  by_mouse = first_report(tab => {
    press_at(tab, 400.0, 424.0)
    tab.point_at(lake_canvas(), 400.0 + F64(across), 424.0 + 0.6 * F64(down))
  })

  by_keys = first_report(tab => {
    walk(tab, across, "left", "right")
    walk(tab, down, "up", "down")
  })

  expect by_keys == by_mouse and not by_mouse.is_empty()
}

test "thickening the ice speeds up a race that's under way" {
  set_time_limit(2m)
  tab = open_paper()
  wait(2500ms)
  tab.type("Ice", "40")
  wait(1s)

  // The boom runs its last 31.3 m at 110 m/s, and the ping its last 121.3 m at 360 m/s.
  expect tab.texts(css(".report")) == [
    "Boom ran 324 m from Three Pines in 4.085 s.",
    "Ping ran 197 m from the Home Straight in 0.637 s.",
  ]
}

test "no race is run while the tab is hidden" {
  set_time_limit(2m)
  tab = open_paper()
  tab.hide()
  wait(1m)
  tab.show()
  wait(1s)
  expect score(tab) == "Pings 0 Booms 0"
  wait(2500ms)
  expect score(tab) == "Pings 0 Booms 1"
}

test "a result's photo holds the race and pins both cracks, and the race then goes on" {
  set_time_limit(2m)
  tab = open_paper()
  wait(4s)
  tab.click("See photo 1")
  wait(2s)
  expect dateline(tab) == "Photo finish No. 1: Boom by 0.070 s" and score(tab) == "Pings 0 Booms 1"
  for (x, y) in [(141.0, 307.0), (268.0, 512.0)] {
    expect ink_at(tab, lake_canvas(), x, y) < 15 and ink_at(tab, lake_canvas(), x - 9.0, y) > 60
  }

  tab.click("See photo 1")
  wait(1200ms)
  expect dateline(tab).starts_with("Pike Deep") and score(tab) == "Pings 1 Booms 1"
}

test "when the focused story drops out of the margin, the focus stays there, with no scrolling" {
  set_time_limit(4m)
  tab = open_paper()
  wait(3500ms)
  tab.type("Ice", "10")
  tab.type("Sun", "720")
  tab.focus("See photo 1")
  expect becomes_true(1m, () => tab.is_visible("See photo 6"))
  tab.scroll_by(lake_canvas(), 0.0, 300.0)
  top = tab.bounding_box(lake_canvas()).y
  expect becomes_true(1m, () => not tab.is_visible("See photo 1"))
  expect tab.is_focused(css(".stories")) and tab.bounding_box(lake_canvas()).y == top
}

test "touching the lake or any control puts the photo away" {
  set_time_limit(2m)
  tab = open_paper()
  wait(3500ms)
  for control in [lake_canvas(), "Sun", "Ice", "Slow"] {
    tab.click("See photo 1")
    expect dateline(tab).starts_with("Photo finish")
      and tab.attribute("Live", "aria-pressed") == "false"
    tab.click(control)
    wait(300ms)
    expect dateline(tab).starts_with("Pike Deep")
  }
}
