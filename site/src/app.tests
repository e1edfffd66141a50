import test_tabs { css, open_tab, wait }

test "the lake races by itself" with test_tabs {
  set_time_limit(2m)
  tab = open_tab("/")
  tab.set_frame_rate(10)
  before = List.filled_by(40, step => tab.color_at(css("#lake"), 61.0 + 18.0 * F64(step), 420.0))
  wait(8s)
  expect before
    != List.filled_by(40, step => tab.color_at(css("#lake"), 61.0 + 18.0 * F64(step), 420.0))
}
