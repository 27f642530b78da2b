import test_tabs { css, open_tab }

test "the whole gorge is drawn by one stroke" with test_tabs {
  tab = open_tab("/")
  tab.click("Skip to the end")
  path = tab.attribute(css(".thread path:last-child"), "d") else ""
  expect path.bytes.count(it => it == 'M') == 1
  expect path.bytes.count(it => it == 'Q') == 72
}
