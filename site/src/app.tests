import test_tabs { css, open_tab }

with test_tabs

test "the model stands on a green cutting mat" {
  tab = open_tab("/")
  mat = tab.color_at(css("#model"), 5.0, 5.0)
  expect mat.g > mat.r + 30
}
