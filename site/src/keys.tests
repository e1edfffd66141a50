import test_tabs { css, wait }
import ./reader { dateline, lake_canvas, open_paper, open_without_tips, verdicts }
import ./sightings { bursts, crosses_at_14, crosses_at_4 }

with test_tabs

test "each arrow key sends the listener its own way" {
  set_time_limit(2m)
  tab = open_paper()
  for (key, place) in [
    ("right", "the Long Acre"), ("up", "the Mountain End"), ("left", "Otter Reach"),
    ("down", "Pike Deep"),
  ] {
    for _ in 0..9 { tab.press_in(lake_canvas(), key) }
    wait(400ms)
    expect dateline(tab).starts_with(place)
  }
}

test "an arrow with Alt is left to the browser" {
  set_time_limit(2m)
  tab = open_paper()
  for _ in 0..9 { tab.press_in(lake_canvas(), "alt+right") }
  wait(400ms)
  expect dateline(tab).starts_with("Pike Deep")
}

test "Enter fires the cross that's nearest the listener, and only one however long it's held" {
  set_time_limit(2m)
  tab = open_without_tips(8s)
  tab.press_in(lake_canvas(), "enter")
  wait(6s)
  tab.click("Pause")
  expect verdicts(tab)[..3] == ["Boom by 0.188 s", "Boom by 0.051 s", "Ping by 0.097 s"]
  tab.focus(lake_canvas())
  fired = bursts(tab, crosses_at_14, () => {
    tab.key_down("enter")
    for _ in 0..10 {
      wait(100ms)
      tab.key_repeat("enter")
    }

    tab.key_up("enter")
  })

  expect fired == [true, false, false]
  expect bursts(tab, crosses_at_14, () => tab.press("enter")) == [false, true, false]
}

test "Enter fires nothing while a photo is open, with Ctrl, or away from the picture" {
  set_time_limit(2m)
  tab = open_without_tips(4s)
  tab.click("Pause")
  fired = bursts(tab, crosses_at_4, () => {
    tab.click("See photo 1")
    tab.press_in(lake_canvas(), "enter")
    expect dateline(tab).starts_with("Photo finish No. 1")
    tab.click("See photo 1")
    tab.press_in(lake_canvas(), "ctrl+enter")
    tab.press_in("Pause", "enter")
  })

  expect fired == [false, false]
  expect bursts(tab, crosses_at_4, () => tab.press_in(lake_canvas(), "enter")) == [false, true]
  expect tab.has_text(css(".column"), "To fire the starting pistol yourself, press a cross")
}
