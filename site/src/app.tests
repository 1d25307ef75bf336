import test_tabs { css, open_tab }

with test_tabs

test "five numbered puppets stand on the stage" {
  expect open_tab("/").texts(css(".stage .puppet")) == ["1", "2", "3", "4", "5"]
}
