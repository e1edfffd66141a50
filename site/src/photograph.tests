import test_tabs { TestColor, wait }
import ./reader { click_at, lake_canvas, open_paper, tip_line }
import ./sightings { has_mark }

with test_tabs

test "the picture is black dots on bare paper, which stay put as they change size" {
  set_time_limit(2m)
  tab = open_paper()
  for sun_x in [116.0, 600.0] {
    click_at(tab, sun_x, 20.0)
    wait(200ms)
    expect tab.color_at(lake_canvas(), 900.0, 12.0) == TestColor { a: 255 }
    expect tab.color_at(lake_canvas(), 903.0, 12.0) == TestColor { a: 0 }
  }
}

test "the mark shows while its tip is offered or taken, but not in a photo or with Tips off" {
  set_time_limit(2m)
  tab = open_paper()
  wait(3500ms)
  tab.click("Pause")
  expect has_mark(tab)

  // A press where the mark was only puts the photo away.
  tab.click("See photo 1")
  expect not has_mark(tab)
  click_at(tab, 622.0, 249.0)
  expect has_mark(tab) and tip_line(tab).starts_with("Hot tip")

  if each(true, false) {
    click_at(tab, 622.0, 249.0)
    tab.click("Live")
    wait(1s)
    tab.click("Pause")
    expect has_mark(tab) and tip_line(tab).starts_with("Tip taken")
  }

  tab.click("Tips")
  expect not has_mark(tab)
}
