import test_tabs { TestColor, css, open_tab }

test "the sky is printed as black dots on bare paper" with test_tabs {
  tab = open_tab("/")
  expect tab.color_at(css("canvas"), 900.0, 12.0) == TestColor { a: 255 }
  expect tab.color_at(css("canvas"), 903.0, 12.0) == TestColor { a: 0 }
}
