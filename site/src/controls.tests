import test_tabs { css, wait }
import ./player { highlighted, numbers_in, open_game, place_of, resume }

with test_tabs

test "the log lies still, rolls while a key is held, and stops when it's let go" {
  key = each("right", "d")
  tab = open_game()
  wait(1s)
  expect place_of(tab).x == 0.0

  tab.key_down(key)
  wait(1s)
  tab.key_up(key)
  expect place_of(tab).x > 60.0 and numbers_in(tab, ".player .figure", "transform")[2] > 90.0

  wait(6s)
  stopped_at = place_of(tab).x
  wait(1s)
  expect place_of(tab).x.is_near(stopped_at, 1.0)
}

test "of two keys the later wins, and the earlier takes over when it's let go" {
  tab = open_game()
  tab.key_down("right")
  tab.key_down("left")
  wait(1s)
  expect place_of(tab).x < -60.0 and tab.count(css(".held.left")) == 1
  tab.key_up("left")
  wait(3s)
  expect place_of(tab).x > 0.0 and tab.count(css(".held.right")) == 1
}

test "a finger holds a paddle until it lifts or is interrupted" {
  tab = open_game()
  tab.finger_down("Go right", 10.0, 10.0)
  wait(1s)
  expect place_of(tab).x > 60.0 and tab.count(css(".held")) == 1
  if each(true, false) { tab.finger_up() } else { tab.cancel_touch() }
  expect tab.count(css(".held")) == 0
}

test "a mouse that slides off a paddle still lets go of it" {
  tab = open_game()
  tab.point_at("Go right", 10.0, 10.0)
  tab.pointer_down()
  tab.point_at(css("main"), 300.0, 300.0)
  expect tab.count(css(".held")) == 1
  tab.pointer_up()
  expect tab.count(css(".held")) == 0
}

test "leaving the window lets go of the keys" {
  tab = open_game()
  tab.key_down("right")
  expect tab.count(css(".held")) == 1
  tab.hide()
  tab.show()
  expect tab.count(css(".held")) == 0
}

test "with Ctrl or Alt, a moving key moves neither the log nor the choice" {
  (modifier, key) = each(("ctrl", "right"), ("alt", "d"))
  is_choosing = each(false, true)
  tab = if is_choosing { resume([], has_arrived: true) } else { open_game() }
  before = (place_of(tab).x, highlighted(tab))
  tab.key_down(modifier)
  tab.key_down(key)
  wait(1s)
  expect (place_of(tab).x, highlighted(tab)) == before and tab.count(css(".held")) == 0

  tab.key_up(key)
  tab.key_up(modifier)
  tab.key_down(key)
  wait(1s)
  expect (place_of(tab).x, highlighted(tab)) != before
}
