import test_tabs { TestColor, css, open_tab, wait }

test "the sky is printed as black dots on bare paper" with test_tabs {
  tab = open_tab("/")
  expect tab.color_at(css("canvas"), 900.0, 12.0) == TestColor { a: 255 }
  expect tab.color_at(css("canvas"), 903.0, 12.0) == TestColor { a: 0 }
}

test "the lake races by itself" with test_tabs {
  tab = open_tab("/")
  tab.set_frame_rate(10)
  before = List.filled_by(40, step => tab.color_at(css("canvas"), 61.0 + 18.0 * F64(step), 420.0))
  wait(8s)
  expect before
    != List.filled_by(40, step => tab.color_at(css("canvas"), 61.0 + 18.0 * F64(step), 420.0))
}
