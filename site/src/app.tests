import test_tabs { css, open_tab }

with test_tabs

test "the first screen offers three rivals" {
  tab = open_tab("/")
  expect tab.texts(css(".rival strong")) == ["Masha", "Uncle Grisha", "Baba Zoya"]
}
