import test_tabs { css, open_tab }

test "the page draws the three first bodies" with test_tabs {
  tab = open_tab("/")
  expect tab.count(css(".figure")) == 3
  expect tab.count(css(each(".arm.new", ".leg.new", ".neck.new"))) == 1
}
