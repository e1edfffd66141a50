import test_tabs { BrowserTab, wait }
import ./reader {
  click_at, dateline, lake_canvas, open_paper, open_without_tips, picture_scale, press_at, verdicts,
}
import ./sightings { bursts, crosses_at_14, is_listener_at }

with test_tabs

// Presses, wobbles and lets go, at these many screen pixels into the picture.
fn wobbly_press(tab: BrowserTab, is_finger: Bool, x: F64, y: F64) {
  if is_finger {
    tab.finger_down(lake_canvas(), x, y)
    tab.finger_move(lake_canvas(), x + 20.0, y - 3.0)
    tab.finger_up()
  } else {
    press_at(tab, x, y)
    tab.point_at(lake_canvas(), x + 20.0, y - 3.0)
    tab.pointer_up()
  }
}

test "a double click on a cross leaves the listener where they are, but a later click calls them" {
  set_time_limit(2m)
  tab = open_without_tips(4100ms)
  click_at(tab, 242.0, 363.0)
  gap = each(150ms, 600ms)
  wait(gap)
  click_at(tab, 242.0, 363.0)
  wait(2900ms - gap)
  if gap == 150ms {
    expect verdicts(tab) == ["Boom by 0.076 s", "Ping by 0.181 s", "Boom by 0.070 s"]
    expect is_listener_at(tab, 400.0, 424.0)
  } else {
    expect is_listener_at(tab, 242.0, 363.0)
  }
}

test "a double click between two crosses fires both, and a third click moves nobody" {
  set_time_limit(2m)
  tab = open_without_tips(14s)
  tab.click("Pause")
  tab.point_at(lake_canvas(), 457.0, 529.0)
  fired = bursts(tab, crosses_at_14, () => {
    tab.double_click(lake_canvas())

    click_at(tab, 457.0, 529.0)
  })

  tab.click("Live")
  wait(500ms)
  expect fired == [false, true, true] and is_listener_at(tab, 400.0, 424.0)
}

test "for half a second, no press within 16 pixels of either of two shots moves anything" {
  set_time_limit(4m)
  is_finger = each(true, false)
  tab = open_paper()
  tab.resize(390, 800)
  tab.click("Tips")
  wait(23500ms)
  tab.click("Pause")
  before = dateline(tab)

  // One cross is by the far shore, under the sky, and the other is near the listener's skate.
  scale = picture_scale(tab)
  shots = [(334.3 * scale, 257.7 * scale - 12.0), (342.4 * scale + 8.0, 475.8 * scale - 12.0)]
  for (x, y) in shots { wobbly_press(tab, is_finger, x, y) }
  for (delay, offsets) in [
    (0ms, [(0.0, 0.0), (0.0, 15.0)]),
    (250ms, [(15.0, 0.0), (-10.0, 11.0)]),
    (240ms, [(0.0, -15.0), (11.0, -10.0)]),
  ] {
    wait(delay)
    for (x, y) in shots {
      for (across, down) in offsets { wobbly_press(tab, is_finger, x + across, y + down) }
    }
  }

  expect dateline(tab) == before

  // A press in the sky that's just too far or just too late does fetch the sun.
  (x, y) = shots[0]
  if not is_finger { wait(20ms) }
  wobbly_press(tab, is_finger, x, y - if is_finger { 17.0 } else { 15.0 })
  expect dateline(tab) != before
  tab.resize(1440, 880)
  tab.click("Live")
  wait(700ms)
  expect is_listener_at(tab, 400.0, 424.0)
}

test "a press that's far from a shot calls the listener, however soon it comes" {
  set_time_limit(2m)
  tab = open_without_tips(4100ms)
  click_at(tab, 242.0, 363.0)
  click_at(tab, 800.0, 400.0)
  wait(1s)
  expect dateline(tab).starts_with("Teatime Bend")
}
