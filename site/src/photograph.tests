import test_tabs { BrowserTab, TestColor, wait }
import ./reader { dateline, ink_at, lake_canvas, open_paper, press_at }

with test_tabs

// The page opens with the sun at (116, 103), and the listener's skate at (400, 424).

// Looks for a black coat, a white chin and a black hat.
fn is_listener_at(tab: BrowserTab, x: F64, y: F64) -> Bool {
  ink_at(tab, lake_canvas(), x, y - 38.0) > 80
    and ink_at(tab, lake_canvas(), x, y - 61.0) < 35
    and ink_at(tab, lake_canvas(), x, y - 92.0) > 70
}

fn is_sun_at(tab: BrowserTab, x: F64, y: F64) -> Bool {
  ink_at(tab, lake_canvas(), x, y) < 8 and ink_at(tab, lake_canvas(), x, y - 36.0) > 55
}

test "the picture is black dots on bare paper, which stay put as they change size" {
  set_time_limit(2m)
  tab = open_paper()
  for sun_x in [116.0, 600.0] {
    press_at(tab, sun_x, 20.0)
    tab.pointer_up()
    wait(200ms)
    expect tab.color_at(lake_canvas(), 900.0, 12.0) == TestColor { a: 255 }
    expect tab.color_at(lake_canvas(), 903.0, 12.0) == TestColor { a: 0 }
  }
}

test "the listener can be dragged by the hat, and stays where they're left" {
  set_time_limit(2m)
  tab = open_paper()
  press_at(tab, 400.0, 334.0)
  tab.point_at(lake_canvas(), 800.0, 274.0)
  tab.pointer_up()
  tab.point_at(lake_canvas(), 200.0, 500.0)
  wait(700ms)
  expect is_listener_at(tab, 800.0, 364.0) and not is_listener_at(tab, 400.0, 424.0)
  expect dateline(tab).starts_with("Teatime Bend")
}

test "a listener who's dragged into the sky stops at the shore, and the sun is left alone" {
  set_time_limit(2m)
  tab = open_paper()
  press_at(tab, 600.0, 500.0)
  tab.point_at(lake_canvas(), 600.0, -40.0)
  wait(700ms)
  expect is_listener_at(tab, 600.0, 244.0)
  expect dateline(tab) == "the Mountain End, 9:00 a.m."
}

test "the sun follows the pointer, waits while it's held, and then rolls on" {
  set_time_limit(2m)
  tab = open_paper()
  press_at(tab, 136.0, 103.0)
  tab.point_at(lake_canvas(), 500.0, 400.0)
  wait(1s)
  expect is_sun_at(tab, 480.0, 58.0) and not is_sun_at(tab, 116.0, 103.0)
  expect dateline(tab) == "Pike Deep, 12:00 p.m."
  tab.pointer_up()
  wait(1100ms)
  expect dateline(tab) == "Pike Deep, 12:04 p.m."
}

test "two fingers move the sun and the listener at once, and a canceled touch lets go of both" {
  set_time_limit(2m)
  tab = open_paper()
  tab.finger_down(lake_canvas(), 300.0, 50.0, finger: 1)
  tab.finger_down(lake_canvas(), 600.0, 400.0, finger: 2)
  tab.finger_move(lake_canvas(), 721.0, 50.0, finger: 1)
  tab.finger_move(lake_canvas(), 150.0, 400.0, finger: 2)
  wait(1s)
  expect dateline(tab) == "Sunrise Bend, 2:00 p.m."
  tab.cancel_touch()
  wait(1s)
  expect dateline(tab) == "Sunrise Bend, 2:04 p.m."
}

test "a right click moves nothing" {
  set_time_limit(2m)
  tab = open_paper()
  tab.point_at(lake_canvas(), 800.0, 400.0)
  tab.right_click(lake_canvas())
  wait(700ms)
  expect dateline(tab).starts_with("Pike Deep")
}

test "each arrow key sends the listener its own way" {
  set_time_limit(2m)
  tab = open_paper()
  for (key, place) in [
    ("right", "the Long Acre"), ("up", "the Mountain End"), ("left", "Otter Reach"),
    ("down", "Pike Deep"),
  ] {
    for _ in 0..9 { tab.press_in(lake_canvas(), key) }
    wait(400ms)
    expect dateline(tab).starts_with(place)
  }
}

test "an arrow with Alt is left to the browser" {
  set_time_limit(2m)
  tab = open_paper()
  for _ in 0..9 { tab.press_in(lake_canvas(), "alt+right") }
  wait(400ms)
  expect dateline(tab).starts_with("Pike Deep")
}
