import test_tabs { BrowserTab, becomes_true, css, open_blank_tab, wait }
import ./reader { click_at, dateline, lake_canvas, open_paper, press_at, tip_line, verdicts }
import ./sightings { ink_at }

with test_tabs

fn row_of_ice(tab: BrowserTab) -> List<Int> {
  List.filled_by(30, step => tab.color_at(lake_canvas(), 61.0 + 24.0 * F64(step), 450.0).a)
}

test "the sun's slider and the photograph follow each other" {
  set_time_limit(2m)
  tab = open_paper()
  tab.type("Sun", "810")
  expect dateline(tab) == "Pike Deep, 1:30 p.m."
  press_at(tab, 241.0, 20.0)
  expect tab.value("Sun") == "600" and tab.texts(css("label span"))[0] == "Sun 10:00 a.m."
}

test "the sun waits while its slider is held, even if it's let go somewhere else" {
  set_time_limit(2m)
  tab = open_paper()
  tab.hover("Sun")
  tab.pointer_down()
  held_at = dateline(tab)
  wait(1s)
  expect dateline(tab) == held_at
  tab.point_at("Sun", -30.0, -200.0)
  tab.pointer_up()
  wait(1100ms)
  expect dateline(tab) == "Pike Deep, 8:24 a.m."
}

test "the sun waits for a thumb on its slider while another finger calls the listener" {
  set_time_limit(2m)
  tab = open_paper()
  tab.finger_down("Sun", 100.0, 10.0, finger: 1)
  wait(300ms)
  tab.finger_down(lake_canvas(), 400.0, 440.0, finger: 2)
  held_at = dateline(tab)
  wait(1s)
  expect dateline(tab) == held_at
}

fn is_sun_waiting(tab: BrowserTab) -> Bool {
  before = dateline(tab)
  wait(500ms)
  dateline(tab) == before
}

type Touch = sky | slider | ice

test "with any two pointers, the sun waits just as long as one of them holds it" {
  set_time_limit(4m)
  tab = open_paper()
  for finger in Touch.all {
    for mouse in Touch.all.filter(touch => touch != finger) {
      (target, x, y) = spot_for(finger)
      tab.finger_down(target, x, y)
      wait(300ms)
      (other_target, other_x, other_y) = spot_for(mouse)
      tab.point_at(other_target, other_x, other_y)
      tab.pointer_down()
      expect is_sun_waiting(tab)

      tab.pointer_up()
      tab.hover("Sun")
      tab.hover("Ice")
      expect is_sun_waiting(tab) == (finger != :ice)
      tab.finger_up()
      expect not is_sun_waiting(tab)
    }
  }
}

fn spot_for(touch: Touch) -> (Text, F64, F64) {
  match touch {
    :sky => (lake_canvas(), 300.0, 20.0)
    :slider => ("Sun", 100.0, 10.0)
    :ice => (lake_canvas(), 400.0, 440.0)
  }
}

test "the space bar holds the sun, until it's let go or the focus moves on" {
  set_time_limit(2m)
  tab = open_paper()
  tab.focus("Sun")
  tab.key_down("space")
  expect is_sun_waiting(tab)
  if each(true, false) { tab.key_up("space") } else { tab.focus("Ice") }
  expect not is_sun_waiting(tab)
}

test "ice that's four times as thick is twice as fast" {
  set_time_limit(2m)
  tab = open_paper()
  tab.type("Ice", "10")
  expect tab.texts(css("label span"))[1] == "Ice 10 cm ping 180, boom 55 m/s"
  tab.type("Ice", "40")
  expect tab.texts(css("label span"))[1] == "Ice 40 cm ping 360, boom 110 m/s"
}

test "a pause freezes the picture, and slow motion runs at a quarter of the pace" {
  set_time_limit(2m)
  tab = open_paper()
  tab.click("Pause")
  tab.type("Sun", "600")
  wait(200ms)
  frozen = row_of_ice(tab)
  wait(1s)
  expect row_of_ice(tab) == frozen and dateline(tab) == "Pike Deep, 10:00 a.m."
  tab.click("Slow")
  wait(2200ms)
  expect row_of_ice(tab) != frozen and dateline(tab) == "Pike Deep, 10:02 a.m."
}

// This row runs through the crack in Pike Deep, at (304, 392), whose ping arrives after 4.584 s.
fn darkest_between(tab: BrowserTab, left: Int, right: Int) -> Int {
  var darkest = 0
  for x in left..right by 3 {
    darkest = max(darkest, ink_at(tab, lake_canvas(), F64(x), 392.0))
  }

  darkest
}

test "a wave that has just finished doesn't fade during a pause, but does afterward" {
  set_time_limit(2m)
  tab = open_paper()
  wait(4650ms)
  tab.click("Pause")
  wait(200ms)
  crest = darkest_between(tab, 170, 200)
  expect crest > 65
  wait(1m)

  // A new goal has the picture exposed afresh.
  tab.press_in(lake_canvas(), "shift+left")
  wait(200ms)
  expect darkest_between(tab, 170, 200) == crest
  tab.click("Live")
  wait(700ms)
  expect 45 < darkest_between(tab, 581, 620) < 55
  expect tab.has_text(css(".column"), "A pale wave has already finished")
}

test "a fast screen runs the race at the same pace, though a frame isn't whole milliseconds" {
  set_time_limit(2m)
  tab = open_paper()
  tab.set_frame_rate(144)
  tab.click("Slow")
  tab.type("Sun", "600")
  wait(2200ms)
  expect dateline(tab) == "Pike Deep, 10:02 a.m."
}

test "during a pause, the picture still shows a pushed sun and the listener's goal" {
  set_time_limit(2m)
  tab = open_paper()
  tab.click("Pause")
  tab.type("Sun", "720")
  wait(200ms)
  expect ink_at(tab, lake_canvas(), 480.0, 58.0) < 8
  expect ink_at(tab, lake_canvas(), 812.0, 400.0) < 35
  press_at(tab, 800.0, 400.0)
  wait(200ms)
  expect ink_at(tab, lake_canvas(), 812.0, 400.0) > 60
}

test "during a pause, thickening the ice puts out a cross at the beam's edge" {
  set_time_limit(2m)
  tab = open_paper()
  tab.click("Pause")
  tab.type("Sun", "896")
  tab.type("Ice", "10")
  wait(200ms)
  expect ink_at(tab, lake_canvas(), 846.0, 366.0) > 60
  tab.type("Ice", "40")
  wait(200ms)
  expect ink_at(tab, lake_canvas(), 846.0, 366.0) < 35
}

// The ink in a line down the near bank, from the shoreline to the crowd.
fn edge_of_ice(tab: BrowserTab) -> Int {
  wait(200ms)
  List.filled_by(14, step => ink_at(tab, lake_canvas(), 852.0, 546.0 + 3.0 * F64(step))).sum() / 14
}

test "the photograph shows the ice's thickness during a pause, and an old photo has its own" {
  set_time_limit(2m)
  tab = open_paper()
  wait(10s)
  tab.click("Pause")
  edges = ["10", "20", "40"].map(thickness => {
    tab.type("Ice", thickness)
    edge_of_ice(tab)
  })

  expect edges[0] + 8 < edges[1] and edges[1] + 16 < edges[2]
  tab.click("See photo 1")
  expect edge_of_ice(tab) == edges[1]
  tab.click("See photo 1")
  expect edge_of_ice(tab) == edges[2]
}

test "a listener who's called during a pause sets off when it ends" {
  set_time_limit(2m)
  tab = open_paper()
  tab.click("Pause")
  click_at(tab, 800.0, 400.0)
  wait(1s)
  expect dateline(tab).starts_with("Pike Deep") and tab.has_text(css("figcaption"), "Paused.")
  tab.click("Live")
  wait(1s)
  expect dateline(tab).starts_with("Teatime Bend")
    and not tab.has_text(css("figcaption"), "Paused.")
}

test "the page opens paused for someone who has asked for less motion" {
  set_time_limit(2m)
  tab = open_blank_tab()
  tab.set_reduced_motion(true)
  tab.visit("/")
  expect tab.attribute("Pause", "aria-pressed") == "true"
}

test "sound is off until it's asked for, and the races go on while it plays" {
  set_time_limit(2m)
  tab = open_paper()
  expect tab.attribute("Sound", "aria-pressed") == "false"
  tab.click("Sound")
  wait(3500ms)
  expect tab.attribute("Sound", "aria-pressed") == "true" and tab.count(css(".margin article")) == 1
  tab.click("Sound")
  expect tab.attribute("Sound", "aria-pressed") == "false"
}

fn open_phone_with_tip_taken(at: Duration) -> BrowserTab {
  tab = open_paper()
  tab.resize(390, 800)
  wait(at)
  tab.click("Take the tip")
  expect tip_line(tab).starts_with("Tip taken")
  tab
}

// Puts a finger on a slider, this share of the way along it, and returns the place.
fn touch(tab: BrowserTab, slider: Str, share: F64) -> (F64, F64) {
  track = tab.bounding_box(slider)
  (x, y) = (share * track.width, track.height / 2.0)
  tab.finger_down(slider, x, y)
  (x, y)
}

fn readings(tab: BrowserTab) -> List<Text> { tab.texts(css(".controls label span")) }

test "a swipe up from either slider scrolls the page, and the tip still comes in" {
  set_time_limit(4m)
  (tab, slider) = (open_phone_with_tip_taken(14s), each("Sun", "Ice"))
  (x, y) = touch(tab, slider, 0.8)

  // The browser slides as well as scrolls for a finger that goes aslant, until it lifts.
  if each(true, false) {
    tab.finger_move(slider, x, y - 200.0)
    tab.finger_up()
  } else {
    tab.finger_move(slider, x - 80.0, y - 80.0)
  }

  expect tab.bounding_box(css("html")).y < -50.0
  wait(1s)
  expect readings(tab) == ["Sun 9:58 a.m.", "Ice 20 cm ping 254, boom 77 m/s"]
  expect tab.value("Sun") == "598" and tab.value("Ice") == "20"
  expect becomes_true(
    10s,
    () => tip_line(tab).starts_with("Scoop! The tip came in Boom by 0.182 s"),
  )
}

test "a tap on the ice's slider, or a drag along it, changes the ice and calls off the tip" {
  set_time_limit(3m)
  tab = open_phone_with_tip_taken(14s)
  if each(true, false) {
    _ = touch(tab, "Ice", 0.8)
  } else {
    (x, y) = touch(tab, "Ice", 0.4)
    tab.finger_move("Ice", 2.0 * x, y)
    expect readings(tab)[1].starts_with("Ice 35 cm")
  }

  tab.finger_up()
  expect readings(tab)[1].starts_with("Ice 35 cm") and tab.value("Ice") == "35"
  expect tip_line(tab) == "Called off The ice was changed."
}

test "a finger that rests on the sun's slider does nothing for 0.3 s, and then holds the sun there" {
  set_time_limit(3m)
  tab = open_phone_with_tip_taken(14s)
  _ = touch(tab, "Sun", 0.8)
  wait(290ms)
  expect readings(tab)[0] == "Sun 9:55 a.m." and tip_line(tab).starts_with("Tip taken")
  wait(20ms)
  expect readings(tab)[0] == "Sun 2:31 p.m." and tab.value("Sun") == "871"
  expect tip_line(tab) == "Called off The sun was held." and is_sun_waiting(tab)
  tab.finger_up()
  expect not is_sun_waiting(tab)
}

// Where a finger goes from where it landed, with a tenth of a second between places.
const scrolls: List<List<(F64, F64)>> = [
  [(0.0, -60.0)],
  [(0.0, 60.0)],
  [(-25.0, -60.0)],
  [(60.0, -60.0), (90.0, -70.0)],
  [(9.0, 0.0), (-6.0, 2.0), (0.0, -60.0)],
  [(0.0, -30.0), (70.0, -30.0), (70.0, -30.0), (-30.0, -30.0), (-30.0, -30.0)],
  [(0.0, -3.0), (0.0, -6.0), (0.0, -9.0), (0.0, -12.0), (0.0, -14.0), (0.0, -60.0)],
]

fn whole_state(tab: BrowserTab) -> List<Text> {
  readings(tab) + [tab.value("Sun"), tab.value("Ice"), tip_line(tab), dateline(tab)]
}

test "no scroll that starts on a slider touches the race, the tip, an open photo or a knob" {
  set_time_limit(5m)
  tab = open_phone_with_tip_taken(3500ms)
  tab.click("See photo 1")
  before = whole_state(tab)
  for slider in ["Sun", "Ice"] {
    for index, path in scrolls {
      track = tab.bounding_box(slider)
      (x, y) = touch(tab, slider, [0.4, 0.8, 0.6][index % 3])
      for (across, down) in path {
        scrolled = track.y - tab.bounding_box(slider).y
        tab.finger_move(slider, x + across, y + down + scrolled)
        wait(100ms)
        expect whole_state(tab) == before
      }

      if index % 2 == 0 { tab.finger_up() } else { tab.cancel_touch() }
      wait(500ms)
      expect whole_state(tab) == before
      tab.scroll_by(css("html"), 0.0, -5000.0)
    }
  }

  // The keys and the mouse then act at once.
  tab.press_in("Ice", "right")
  expect readings(tab)[1].starts_with("Ice 21 cm") and dateline(tab).starts_with("Pike Deep")
  tab.hover("Sun")
  tab.pointer_down()
  expect readings(tab)[0] == "Sun 12:00 p.m."
}

test "a tap on the sun's slider sends the sun there, and it rolls on with its knob" {
  set_time_limit(2m)
  tab = open_phone_with_tip_taken(1s)
  _ = touch(tab, "Sun", 0.8)
  tab.finger_up()
  expect readings(tab)[0] == "Sun 2:31 p.m." and tip_line(tab) == "Called off The sun was held."
  wait(1100ms)
  expect readings(tab)[0] == "Sun 2:35 p.m." and tab.value("Sun") == "875"
}

test "Page Up and Page Down shove the sun, and End and Home send it to its slider's ends" {
  set_time_limit(2m)
  tab = open_paper()
  wait(1s)
  tab.click("Pause")
  tab.focus("Sun")
  expect dateline(tab) == "Pike Deep, 9:02 a.m." and tip_line(tab).starts_with("Hot tip")
  for (key, time) in [
    ("pageup", "9:46 a.m."), ("pagedown", "9:02 a.m."), ("end", "3:40 p.m."), ("home", "8:20 a.m."),
  ] {
    tab.press(key)
    expect dateline(tab) == "Pike Deep, {time}" and readings(tab)[0] == "Sun {time}"
    expect tip_line(tab) == "No tip Our tipster is studying the ice."
  }
}

test "at dusk and at dawn, the sun's knob waits at an end while its label keeps the time" {
  set_time_limit(2m)
  tab = open_paper()
  wait(1s)
  tab.click("Pause")
  tab.press_in("Sun", "end")
  tab.click("Live")
  for (delay, time, end) in [(1s, "3:49 p.m.", "max"), (2s, "8:09 a.m.", "min")] {
    wait(delay)
    expect dateline(tab) == "Pike Deep, {time}" and readings(tab)[0] == "Sun {time}"
    expect tab.value("Sun") == tab.attribute("Sun", end)
  }
}

test "holding the sun leaves a photo open, but an arrow key closes it and sends the listener" {
  set_time_limit(2m)
  tab = open_paper()
  wait(3500ms)
  tab.click("See photo 1")
  tab.focus("Sun")
  tab.key_down("space")
  expect dateline(tab) == "Photo finish No. 1: Boom by 0.070 s"
  expect tip_line(tab) == "No tip The sun is being held."
  tab.key_up("space")
  tab.press_in(lake_canvas(), "down")
  expect dateline(tab).starts_with("Pike Deep")

  // Had the listener stayed put, No. 2 would be "Ping by 0.181 s".
  expect becomes_true(10s, () => tab.is_visible("See photo 2"))
  expect verdicts(tab) == ["Ping by 0.008 s", "Boom by 0.070 s"]
}
