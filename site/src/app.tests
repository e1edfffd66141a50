import test_tabs { BrowserTab, css, open_tab, wait }

test "the lake races by itself" with test_tabs {
  set_time_limit(2m)
  tab = open_tab("/")
  tab.set_frame_rate(10)
  before = List.filled_by(40, step => tab.color_at(css("#lake"), 61.0 + 18.0 * F64(step), 420.0))
  wait(8s)
  expect before
    != List.filled_by(40, step => tab.color_at(css("#lake"), 61.0 + 18.0 * F64(step), 420.0))
}

test "on a phone the paper fits, and a finger calls the listener to the right place"
    with test_tabs {
  set_time_limit(2m)
  tab = open_tab("/")
  tab.resize(360, 740, pixel_ratio: 2.0)
  tab.set_frame_rate(10)
  wait(3500ms)
  expect tab.count(css(".margin article")) == 1
  expect not tab.overflows_horizontally(css("html, h1, .controls, .margin > *, .column"))

  picture = tab.bounding_box(css("#lake"))
  tab.finger_down(css("#lake"), 0.85 * picture.width, 0.63 * picture.height)
  tab.finger_up()
  wait(1s)
  expect tab.has_text(css("figcaption"), "Teatime Bend")
}

fn is_whole_photograph_in(tab: BrowserTab, width: Int, height: Int) -> Bool {
  picture = tab.bounding_box(css("#lake"))
  0.0 <= picture.x <= F64(width) - picture.width
    and 0.0 <= picture.y <= F64(height) - picture.height
}

test "a phone on its side has the whole photograph on its first screen" with test_tabs {
  set_time_limit(2m)
  tab = open_tab("/")
  tab.resize(844, 390)
  expect is_whole_photograph_in(tab, 844, 390)
  expect tab.bounding_box(css("#lake")).width >= 468.0
}

test "every wide window shows the whole photograph, as it opens and after See photo"
    with test_tabs {
  set_time_limit(3m)
  tab = open_tab("/")
  tab.set_frame_rate(10)
  wait(3500ms)
  for is_inquiry in [false, true] {
    for width in [568, 667, 844, 932, 997, 1100] {
      for height in [260, 320, 390, 430, 448, 540, 600, 620].filter(height => height < width) {
        tab.resize(width, height)
        if is_inquiry {
          tab.click("See photo 1")
          wait(100ms)
        }

        expect is_whole_photograph_in(tab, width, height)
        expect tab.bounding_box(css("#lake")).height >= F64(min(height * 4 / 5, 360))
        expect not tab.overflows_horizontally(css("html, h1"))
        if is_inquiry { tab.click("See photo 1") }
      }
    }
  }
}

test "the photograph and its controls fit a laptop's window" with test_tabs {
  set_time_limit(2m)
  tab = open_tab("/")
  (width, height) = each((1280, 800), (1366, 660), (1920, 970))
  tab.resize(width, height)
  row = tab.bounding_box(css(".controls"))
  expect row.y + row.height <= F64(height)
}

test "the controls stay under the pointer when the caption changes" with test_tabs {
  set_time_limit(2m)
  tab = open_tab("/")
  tab.set_frame_rate(10)
  wait(3500ms)
  for width in [320, 360, 390, 430, 600, 768, 1024, 1366] {
    tab.resize(width, 660)
    gaps = ["Live", "Pause", "See photo 1"].map(button => {
      tab.click(button)
      (tab.bounding_box(css(".controls")).y - tab.bounding_box(css("h1")).y).round()
    })

    expect gaps.min() == gaps.max()
  }
}

test "a reader who presses things at random breaks nothing" with test_tabs {
  set_time_limit(3m)
  tab = open_tab("/")
  tab.set_frame_rate(5)
  tab.run_random_steps(30)
}
