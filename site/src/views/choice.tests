import test_tabs { css, wait }
import ../player { cross, offers, open_game, parts_drawn, resume }

with test_tabs

test "the first sunlight offers an arm, a leg or a neck, and the next offers that limb's end" {
  set_time_limit(120s)
  tab = open_game()
  expect offers(tab) == []
  cross(tab)
  expect offers(tab) == ["Wake an arm", "Wake a leg", "Wake a neck"]
  expect tab.texts(css(".way")) == ["On to rocks", "On to dunes", "On to tide pools"]

  tab.click("Wake an arm")
  expect parts_drawn(tab) == [1, 0, 0, 0, 0, 0] and offers(tab) == []
  expect tab.texts(css("h1")) == ["Cobble Strand"] and tab.count(css(".ahead .rock")) == 3

  cross(tab)
  expect offers(tab) == ["Wake a second arm", "Wake a hand", "Wake a leg", "Wake a neck"]
  expect tab.count(css(".player .new")) == 1 and tab.count(css(".player .far.new")) == 1
  tab.click("Wake a hand")
  expect parts_drawn(tab) == [1, 1, 0, 0, 0, 0] and tab.count(css(".player .hand.new")) == 1
}

test "the two keys try each part on the log, and Enter wakes just one" {
  set_time_limit(120s)
  tab = open_game()
  cross(tab)
  tab.press("right")
  expect parts_drawn(tab) == [0, 0, 1, 0, 0, 0] and tab.is_focused("Wake a leg")
  tab.press("left")
  tab.press("left")
  expect tab.is_focused("Wake a neck")

  if each(false, true) { tab.focus(css("main")) }
  tab.press("enter")
  tab.press("enter")
  expect parts_drawn(tab) == [0, 0, 0, 0, 1, 0] and tab.is_visible("Shrimp Shallows")
}

test "each card pictures the body that it would make" {
  tab = resume([:leg], has_arrived: true)
  expect [1, 2, 3, 4].map(n => parts_drawn(tab, figure: ".offer:nth-child({n})"))
    == [[1, 0, 1, 0, 0, 0], [0, 0, 2, 0, 0, 0], [0, 0, 1, 1, 0, 0], [0, 0, 1, 0, 1, 0]]
}

test "a part that was only looked at is gone after a reload, a step back or another's waking" {
  set_time_limit(120s)
  tab = resume([:leg], has_arrived: true)
  tab.focus("Wake a neck")
  expect parts_drawn(tab) == [0, 0, 1, 0, 1, 0]
  tab.reload()
  expect parts_drawn(tab) == [1, 0, 1, 0, 0, 0] and tab.is_focused("Wake an arm")

  tab.focus("Wake a neck")
  tab.click("Go to checkpoint 1, where a leg woke")
  expect parts_drawn(tab) == [0, 0, 1, 0, 0, 0]

  tab.click("Go to checkpoint 2")
  tab.focus("Wake a neck")
  tab.click("Wake a foot")
  expect parts_drawn(tab) == [0, 0, 1, 1, 0, 0]
}

test "just the hand's card says that it holds glass, on a phone too" {
  set_time_limit(120s)
  tab = resume([:leg, :arm, :neck], has_arrived: true)
  (width, height) = each((1280, 800), (320, 568), (568, 320))
  tab.resize(width, height)
  wait(1s)
  expect tab.is_visible("Holds glass") and tab.count(css(".knack")) == 1
  expect tab.bounding_box(css(".knack")).overlaps(tab.bounding_box("Wake a hand"))
}
