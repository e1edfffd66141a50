import test_tabs { BrowserTab, becomes_true, css, wait }
import ./reader { dateline, lake_canvas, open_paper, press_at, score, tip_line, verdicts }

with test_tabs

// The first tip is for a boom at 9.3 s. Its ping then beats a second boom, by 0.058 s.
const first_tip = "Boom by 0.168 s at the Mountain End"

fn countdown(tab: BrowserTab) -> Text { tab.texts(css(".tip [role=timer]"))[0] }

fn can_take(tab: BrowserTab) -> Bool { tab.attribute("Take the tip", "aria-disabled") != "true" }

fn open_with_tip_taken() -> BrowserTab {
  tab = open_paper()
  wait(1s)
  tab.click("Take the tip")
  expect tip_line(tab) == "Tip taken {first_tip}"
  tab
}

test "a tip that's taken by the keyboard comes in as its countdown ends, and keeps the focus" {
  set_time_limit(3m)
  tab = open_paper()
  expect tab.is_checked("Tips") and tab.has_text(css(".column"), "Our tipster rings a spot")
  tab.focus("Take the tip")
  wait(1s)
  expect tip_line(tab) == "Hot tip {first_tip}"
    and countdown(tab) == "Boom in 8.4 s"
    and can_take(tab)
  tab.press("enter")
  wait(8300ms)
  expect tip_line(tab) == "Tip taken {first_tip}" and countdown(tab) == "Boom in 0.1 s"
  expect dateline(tab).starts_with("the Mountain End") and not can_take(tab)
  expect score(tab) == "Pings 0 Booms 0"

  wait(300ms)
  expect score(tab) == "Pings 1 Booms 1 Scoops 1" and countdown(tab) == ""
  expect tab.texts(css(".scoop-label ~ .byline .verdict b")) == ["Boom by 0.168 s"]
  wait(3800ms)
  expect tip_line(tab) == "Scoop! The tip came in {first_tip}"
  expect becomes_true(20s, () => can_take(tab))
  expect tab.is_focused("Take the tip")
}

test "an old scoop stays under the latest six, and its photo still opens" {
  set_time_limit(4m)
  tab = open_with_tip_taken()
  wait(9s)
  tab.type("Ice", "10")
  tab.type("Sun", "720")
  expect becomes_true(2m, () => tab.is_visible("See photo 8"))
  tab.click("Pause")
  expect tab.count(css(".margin article")) == 7 and tab.count(css(".scoop-label")) == 1
  expect tab.texts(css("article:last-child .scoop-label")) == ["Scoop"]
  tab.click("See photo 1")
  expect dateline(tab) == "Photo finish No. 1: Boom by 0.168 s"
}

test "a change of ice calls a tip off for good, and the same upset is an ordinary result" {
  set_time_limit(2m)
  tab = open_with_tip_taken()
  tab.click("Pause")
  for thickness in ["21", "20"] { tab.type("Ice", thickness) }
  expect tip_line(tab) == "Called off The ice was changed." and countdown(tab) == ""
  tab.click("Live")
  wait(8700ms)
  expect verdicts(tab) == ["Ping by 0.058 s", "Boom by 0.168 s"]
  expect score(tab) == "Pings 1 Booms 1" and tab.count(css(".scoop-label")) == 0
}

test "the line says what called a tip off" {
  set_time_limit(2m)
  tab = open_with_tip_taken()
  reason = each(Reason.listener_sent, Reason.sun_pushed, Reason.sun_held, Reason.switched_off)
  words = match reason {
    :listener_sent => {
      tab.press_in(lake_canvas(), "shift+down")
      "The listener was sent elsewhere."
    }
    :sun_pushed => {
      tab.type("Sun", "720")
      "The sun was pushed."
    }
    :sun_held => {
      tab.press_in("Sun", "space")
      "The sun was held."
    }
    else => {
      tab.click("Tips")
      "Tips were switched off."
    }
  }

  wait(1s)
  expect tip_line(tab) == "Called off {words}" and not can_take(tab)
}

test "during a pause, an offer goes as soon as the sun is held" {
  set_time_limit(2m)
  tab = open_paper()
  wait(1s)
  tab.click("Pause")
  expect can_take(tab)
  press_at(tab, 125.0, 100.0)
  expect tip_line(tab) == "No tip The sun is being held." and not can_take(tab)
}

test "with Tips off there's no offer, the scoops stay, and tips come again when it's on" {
  set_time_limit(3m)
  tab = open_with_tip_taken()
  wait(9s)
  expect becomes_true(20s, () => can_take(tab))
  tab.click("Tips")
  for _ in 0..3 {
    expect tip_line(tab) == "No tip Tips are off." and countdown(tab) == "" and not can_take(tab)
    wait(1s)
  }

  expect score(tab).ends_with("Scoops 1") and tab.count(css(".scoop-label")) == 1
  tab.click("Tips")
  expect becomes_true(20s, () => can_take(tab))
}

test "no tip can be taken while a photo is open" {
  set_time_limit(2m)
  tab = open_paper()
  wait(3500ms)
  tab.click("See photo 1")
  expect not can_take(tab)
  tab.press_in("Take the tip", "enter")
  tab.click("See photo 1")
  expect tip_line(tab) == "Hot tip {first_tip}" and can_take(tab)
}

test "the line is beside or just under the photograph, and holds still as its news changes" {
  set_time_limit(3m)
  tab = open_paper()
  (width, height) = each((320, 660), (568, 320), (844, 390), (1366, 660))
  tab.resize(width, height)
  before = tab.bounding_box(css(".tip"))
  picture = tab.bounding_box(lake_canvas())
  expect before.y < picture.y + picture.height + 10.0 and before.y + before.height > picture.y
  expect before.y + before.height <= F64(height)
  wait(1s)
  for control in ["Take the tip", "Tips", "Tips"] {
    expect tab.bounding_box(css(".tip")) == before
    expect not tab.overflows_horizontally(css("html, .tip"))
    tab.click(control)
  }
}

test "working the switch clears the news of a scoop, but not its point or its label" {
  set_time_limit(2m)
  tab = open_with_tip_taken()
  wait(9s)
  expect tip_line(tab) == "Scoop! The tip came in {first_tip}"
  tab.click("Tips")
  expect tip_line(tab) == "No tip Tips are off."
  tab.click("Tips")
  expect tip_line(tab) == "No tip Our tipster is studying the ice."
  expect score(tab) == "Pings 1 Booms 1 Scoops 1"
  expect tab.texts(css(".scoop-label ~ .byline .verdict b")) == ["Boom by 0.168 s"]
}

test "Enter leaves a taken tip alone when the lake has no cross" {
  set_time_limit(2m)
  tab = open_with_tip_taken()
  wait(7s)
  tab.press_in(lake_canvas(), "enter")
  expect tip_line(tab) == "Tip taken {first_tip}"
  wait(2s)
  expect tip_line(tab) == "Scoop! The tip came in {first_tip}"
  expect tab.texts(css(".scoop-label ~ .byline .verdict"))[0].starts_with("Boom by 0.168 s No. 1,")
}
