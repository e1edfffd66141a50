import test_tabs { css, wait }
import ./reader {
  click_at, dateline, lake_canvas, open_paper, open_without_tips, picture_scale, press_at, score,
  tip_line, verdicts,
}
import ./sightings { bursts, crosses_at_14, crosses_at_4, has_mark, is_listener_at, is_sun_at }

with test_tabs

test "the listener can be dragged by the hat, and stays where they're left" {
  set_time_limit(2m)
  tab = open_paper()
  press_at(tab, 400.0, 334.0)
  tab.point_at(lake_canvas(), 800.0, 274.0)
  tab.pointer_up()
  tab.point_at(lake_canvas(), 200.0, 500.0)
  wait(700ms)
  expect is_listener_at(tab, 800.0, 364.0) and not is_listener_at(tab, 400.0, 424.0)
  expect dateline(tab).starts_with("Teatime Bend")
}

test "a listener who's dragged into the sky stops at the shore, and the sun is left alone" {
  set_time_limit(2m)
  tab = open_paper()
  press_at(tab, 600.0, 500.0)
  tab.point_at(lake_canvas(), 600.0, -40.0)
  wait(700ms)
  expect is_listener_at(tab, 600.0, 244.0)
  expect dateline(tab) == "the Mountain End, 9:00 a.m."
}

test "the sun follows the pointer, waits while it's held, and then rolls on" {
  set_time_limit(2m)
  tab = open_paper()
  press_at(tab, 136.0, 103.0)
  tab.point_at(lake_canvas(), 500.0, 400.0)
  wait(1s)
  expect is_sun_at(tab, 480.0, 58.0) and not is_sun_at(tab, 116.0, 103.0)
  expect dateline(tab) == "Pike Deep, 12:00 p.m."
  tab.pointer_up()
  wait(1100ms)
  expect dateline(tab) == "Pike Deep, 12:04 p.m."
}

test "two fingers move the sun and the listener at once, and a canceled touch lets go of both" {
  set_time_limit(2m)
  tab = open_paper()
  tab.finger_down(lake_canvas(), 300.0, 50.0, finger: 1)
  tab.finger_down(lake_canvas(), 600.0, 400.0, finger: 2)
  tab.finger_move(lake_canvas(), 721.0, 50.0, finger: 1)
  tab.finger_move(lake_canvas(), 150.0, 400.0, finger: 2)
  wait(1s)
  expect dateline(tab) == "Sunrise Bend, 2:00 p.m."
  tab.cancel_touch()
  wait(1s)
  expect dateline(tab) == "Sunrise Bend, 2:04 p.m."
}

test "a right click moves nothing" {
  set_time_limit(2m)
  tab = open_paper()
  tab.point_at(lake_canvas(), 800.0, 400.0)
  tab.right_click(lake_canvas())
  wait(700ms)
  expect dateline(tab).starts_with("Pike Deep")
}

test "on a phone, a wobbly press beside the mark takes the tip, and only the race can call it off" {
  set_time_limit(4m)
  tab = open_paper()
  tab.resize(390, 800)
  wait(3500ms)
  tab.click("Pause")
  scale = picture_scale(tab)
  (x, y) = (622.0 * scale + 15.0, 249.0 * scale)
  tab.finger_down(lake_canvas(), x, y)
  tab.finger_move(lake_canvas(), x + 3.0, y)
  tab.finger_up()
  wait(1s)
  expect tip_line(tab).starts_with("Tip taken") and dateline(tab).starts_with("Pike Deep")

  for control in ["Slow", "Sound", "See photo 1", "See photo 1"] { tab.click(control) }
  wait(24500ms)
  expect tip_line(tab).starts_with("Scoop!") and score(tab).ends_with("Scoops 1")
  expect tab.texts(css(".scoop-label ~ .byline .verdict b")) == ["Boom by 0.168 s"]
}

test "a taken tip survives a second press on its mark, but the listener can still be dragged off" {
  set_time_limit(2m)
  tab = open_paper()
  wait(1s)

  // One finger is resting on the listener as another takes the tip.
  tab.finger_down(lake_canvas(), 400.0, 380.0, finger: 1)
  tab.finger_down(lake_canvas(), 660.0, 270.0, finger: 2)
  tab.finger_move(lake_canvas(), 403.0, 380.0, finger: 1)
  tab.cancel_touch()
  wait(1s)
  for y in [280.0, 220.0] {
    click_at(tab, 622.0, y)
    expect tip_line(tab).starts_with("Tip taken")
  }

  press_at(tab, 622.0, 220.0)
  tab.point_at(lake_canvas(), 622.0, 400.0)
  wait(500ms)
  expect tip_line(tab) == "Called off The listener was sent elsewhere."
  expect dateline(tab).starts_with("the Long Acre") and not has_mark(tab)
}

test "a press on a cross starts its race there and then, and the listener stays put" {
  set_time_limit(2m)
  tab = open_without_tips(4100ms)
  click_at(tab, 242.0, 362.0)
  wait(1s)
  expect verdicts(tab) == ["Boom by 0.076 s", "Ping by 0.181 s", "Boom by 0.070 s"]
  expect tab.texts(css(".report"))[1] == "Ping ran 188 m from Pike Deep in 0.741 s."
  expect is_listener_at(tab, 400.0, 424.0)
}

test "on a phone, a wobbly press beside a cross fires it during a pause, and its waves wait" {
  set_time_limit(2m)
  tab = open_without_tips(4s)
  tab.click("Pause")
  tab.resize(390, 800)
  scale = picture_scale(tab)
  (x, y) = (242.4 * scale - 12.0, 362.5 * scale)
  fired = bursts(tab, crosses_at_4, () => {
    tab.finger_down(lake_canvas(), x, y)
    tab.finger_move(lake_canvas(), x + 3.0, y)
    tab.finger_up()
  })

  wait(1s)
  expect fired == [true, false] and verdicts(tab) == ["Boom by 0.070 s"]
  tab.click("Live")
  wait(1s)
  expect verdicts(tab) == ["Ping by 0.024 s", "Ping by 0.181 s", "Boom by 0.070 s"]
  tab.resize(1440, 880)
  wait(200ms)
  expect is_listener_at(tab, 400.0, 424.0)
}

test "a press 20 pixels from a cross calls the listener, and a drag over the crosses fires none" {
  set_time_limit(2m)
  tab = open_without_tips(4s)
  tab.click("Pause")
  fired = bursts(tab, crosses_at_4, () => {
    press_at(tab, 262.4, 362.5)
    if each(false, true) {
      for (x, y) in crosses_at_4 { tab.point_at(lake_canvas(), x, y) }
      tab.point_at(lake_canvas(), 262.4, 362.5)
    }

    tab.pointer_up()
  })

  expect fired == [false, false]
  tab.click("Live")
  wait(500ms)
  expect is_listener_at(tab, 262.4, 362.5)
}

test "a press between two crosses fires only the nearer, and another fires the other" {
  set_time_limit(2m)
  tab = open_without_tips(14s)
  tab.click("Pause")
  expect bursts(tab, crosses_at_14, () => click_at(tab, 457.0, 529.0)) == [false, false, true]
  expect bursts(tab, crosses_at_14, () => click_at(tab, 456.0, 514.0)) == [false, true, false]
}

test "one finger can fire a cross while another goes on dragging the listener" {
  set_time_limit(2m)
  tab = open_without_tips(4s)
  tab.click("Pause")
  tab.finger_down(lake_canvas(), 600.0, 400.0, finger: 1)
  fired = bursts(tab, crosses_at_4, () => tab.finger_down(lake_canvas(), 242.0, 362.0, finger: 2))
  tab.finger_move(lake_canvas(), 800.0, 364.0, finger: 1)
  tab.finger_move(lake_canvas(), 200.0, 400.0, finger: 2)
  tab.cancel_touch()
  tab.click("Live")
  wait(700ms)
  expect fired == [true, false] and is_listener_at(tab, 800.0, 364.0)
}

test "a press where a cross was only closes a photo, and that ice cracks when it would have" {
  set_time_limit(2m)
  tab = open_without_tips(4s)
  tab.click("See photo 1")
  click_at(tab, 242.0, 362.0)
  expect dateline(tab).starts_with("Pike Deep")

  // No. 3 is lost by the boom that leaves there at 5.7 s.
  wait(4500ms)
  expect verdicts(tab) == ["Ping by 0.097 s", "Ping by 0.181 s", "Boom by 0.070 s"]
  expect tab.texts(css(".report"))[1] == "Boom ran 188 m from Pike Deep in 2.442 s."
}

test "the tip's mark keeps a press on a cross that's behind it, and a shot calls the tip off" {
  set_time_limit(2m)
  tab = open_paper()
  wait(11s)
  tab.click("Pause")

  // The mark is at (281, 360), and its rim covers the middle of a cross.
  for _ in 0..2 {
    click_at(tab, 319.0, 326.0)
    expect tip_line(tab).starts_with("Tip taken")
  }

  click_at(tab, 328.0, 317.0)
  expect tip_line(tab) == "Called off You fired the pistol."
}

test "a cross beside the listener's hat fires, and the hat still drags the listener" {
  set_time_limit(2m)
  tab = open_without_tips(3s)
  click_at(tab, 211.0, 470.0)
  wait(2s)
  tab.click("Pause")
  is_on_hat = each(false, true)
  fired = bursts(tab, crosses_at_4[..1], () => {
    if is_on_hat { press_at(tab, 211.0, 385.0) } else { press_at(tab, 242.0, 363.0) }
    tab.point_at(lake_canvas(), 611.0, 385.0)
    tab.pointer_up()
  })

  tab.click("Live")
  wait(700ms)
  expect fired == [not is_on_hat]
    and is_listener_at(tab, if is_on_hat { 611.0 } else { 211.0 }, 470.0)
}

test "on a phone, a cross just outside the tip's ring fires, and the word TIP still takes the tip" {
  set_time_limit(10m)
  tab = open_paper()
  tab.resize(390, 800)
  wait(218s)
  tab.click("Pause")
  expect tip_line(tab).starts_with("Hot tip")
  scale = picture_scale(tab)
  is_on_word = each(false, true)
  (x, y) = if is_on_word { (122.0, 474.0) } else { (157.0, 415.6) }
  fired = bursts(tab, [(157.0, 415.6)], () => {
    tab.finger_down(lake_canvas(), x * scale, y * scale)
    tab.finger_up()
  })

  expect fired == [not is_on_word]
  expect tip_line(tab).starts_with(if is_on_word { "Tip taken" } else { "No tip" })
  tab.click("Live")
  wait(700ms)
  expect dateline(tab).starts_with("Pike Deep") != is_on_word
}
