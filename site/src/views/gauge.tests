import test_tabs { css, wait }
import ../body { walker }
import ../player { numbers_in, place_of, resume }

with test_tabs

test "only a body of three to five parts has a gauge, and only while it travels" {
  set_time_limit(120s)
  (size, has_arrived) = (each(0..=6), each(false, true))
  tab = resume(walker[..size], has_arrived: has_arrived)
  expect (tab.count(css(".gauge")) == 1) == ([3, 4, 5].has(size) and not has_arrived)
}

test "the gauge follows the log, fills, warns in words, and empties on letting go" {
  tab = resume([:leg, :leg, :foot])
  expect tab.texts(css(".gauge text")) == ["Steady"]

  // This body stays up for 1.8 seconds, and the gauge is 110 wide.
  tab.key_down("right")
  wait(900ms)
  expect tab.texts(css(".gauge text")) == ["Wobbling"]
  expect numbers_in(tab, ".strain", "width")[0].is_near(55.0, 7.0)
  wait(400ms)
  expect tab.texts(css(".gauge text")) == ["Let go!"] and tab.count(css(".gauge .sign")) == 1
  expect place_of(tab).x > 0.0 and place_of(tab, selector: ".gauge").x == place_of(tab).x

  tab.key_up("right")
  wait(200ms)
  expect tab.texts(css(".gauge text")) == ["Let go!"]
  wait(200ms)
  expect tab.texts(css(".gauge text")) == ["Steady"]
  expect numbers_in(tab, ".strain", "width") == [0.0]
}
