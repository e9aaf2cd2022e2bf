import test_tabs { becomes_true, css, role, wait }
import ./body { walker }
import ./player {
  arrive, cross, highlighted, marks, offers, open_game, open_walker, outcome, parts_drawn, place_of,
  point, resume,
}

with test_tabs

test "a key that's still down on arriving neither moves the choice nor starts the next stretch" {
  set_time_limit(120s)
  tab = open_game()
  tab.key_down("right")
  expect becomes_true(40s, () => tab.is_visible("Wake an arm"))
  tab.key_repeat("right")
  expect tab.is_focused("Wake an arm")
  wait(1s)
  tab.click("Wake a leg")
  wait(2s)
  expect place_of(tab).x == 0.0
}

test "a finger that lifts after its paddle has gone doesn't stay held" {
  set_time_limit(120s)
  tab = open_game()
  tab.finger_down("Go right", 10.0, 10.0)
  wait(18s)
  tab.finger_up()
  tab.tap("Wake a leg")
  wait(1s)
  expect tab.count(css(".held")) == 0 and place_of(tab).x == 0.0
}

test "on a phone, one tap too many on the paddle doesn't erase the later checkpoints" {
  set_time_limit(120s)
  tab = resume([:leg, :leg, :arm], has_arrived: true)
  tab.resize(390, 740)
  tab.click("Go to checkpoint 1, where a leg woke")
  tab.click("Wake a leg")
  tab.finger_down(css("main"), 332.0, 682.0)
  expect becomes_true(40s, () => tab.is_visible("Wake a neck"))
  tab.finger_up()

  wait(100ms)
  tab.finger_down(css("main"), 332.0, 682.0)
  tab.finger_up()
  expect tab.is_visible("Go to checkpoint 4")
}

test "on any screen, taps that go on where the paddles were change nothing as the log arrives" {
  set_time_limit(5m)
  (width, height) = each((480, 320), (320, 568), (820, 1100))
  tab = resume(walker[..each(1, 6)])
  tab.resize(width, height)
  paddles = tab.bounding_boxes(css(".paddle"))
  tab.key_down("right")
  expect becomes_true(40s, () => not tab.is_visible("Go right"))
  tab.key_up("right")

  before = (tab.stored(:local, "journey"), parts_drawn(tab))
  for (across, down) in [(0.5, 0.5), (0.1, 0.1), (0.9, 0.1), (0.1, 0.9), (0.9, 0.9)] {
    for paddle in paddles {
      (x, y) = (paddle.x + across * paddle.width, paddle.y + down * paddle.height)
      tab.finger_down(css("main"), x, y)
      tab.finger_up()
      expect (tab.stored(:local, "journey"), parts_drawn(tab)) == before
      expect tab.count(role(:dialog)) == 0
    }

    wait(200ms)
  }
}

test "the cards ignore taps for the whole second, even after going by the trail" {
  set_time_limit(120s)
  tab = resume([:leg])
  arrive(tab)
  tab.press_in("Go to checkpoint 1, where a leg woke", "enter")
  wait(200ms)
  expect offers(tab).size == 3 and tab.count(css(".cards.untouchable")) == 1
  wait(1s)
  expect tab.count(css(".cards.untouchable")) == 0
}

test "one press too many, just after arriving, doesn't change an earlier choice" {
  set_time_limit(120s)
  tab = open_walker()
  tab.click("Go to checkpoint 3, where a foot woke")
  tab.click("Wake a foot")
  arrive(tab)
  wait(200ms)
  tab.press(each("right", "d"))
  expect highlighted(tab) == ["Wake a second foot"]
  tab.press("enter")
  expect parts_drawn(tab) == [0, 0, 2, 2, 0, 0] and tab.is_visible("Total 9 of 12")
}

test "the keys move the choice at once where no card is marked" {
  set_time_limit(120s)
  tab = open_game()
  arrive(tab)
  wait(200ms)
  expect highlighted(tab) == ["Wake an arm"]
  tab.press("right")
  expect highlighted(tab) == ["Wake a leg"]
}

test "the keys move the choice at once after going by the trail, even if the log has just arrived" {
  set_time_limit(120s)
  tab = open_walker()
  if each(false, true) {
    tab.click("Go to checkpoint 3, where a foot woke")
    tab.click("Wake a foot")
    arrive(tab)
  }

  tab.click("Go to checkpoint 4, where a second foot woke")
  tab.press("right")
  expect highlighted(tab) == ["Wake a neck"]
}

test "no moving key moves a marked choice for a second after arriving, and then each one does" {
  set_time_limit(5m)
  (mark, card, next) = each(
    ("Your choice", "Wake a second foot", "Wake a neck"),
    ("Last time", "Wake a neck", "Wake a second arm"),
  )
  tab = open_walker()
  if mark == "Your choice" {
    tab.click("Go to checkpoint 3, where a foot woke")
    tab.click("Wake a foot")
  } else {
    tab.click("Go to checkpoint 4, where a second foot woke")
    tab.click("Wake an arm")
  }

  arrive(tab)
  expect marks(tab) == [mark, card]
  for _ in 0..5 {
    for key in ["right", "d", "left", "a"] {
      tab.press(key)
      expect highlighted(tab) == [card]
    }

    wait(200ms)
  }

  for (forth, back) in [("right", "left"), ("d", "a")] {
    wait(250ms)
    tab.press(forth)
    expect highlighted(tab) == [next]
    tab.press(back)
    expect highlighted(tab) == [card]
  }
}

test "the keys move the choice at once where a reminder can't wake" {
  set_time_limit(120s)
  tab = resume([:leg, :foot])
  tab.click("Go to checkpoint 1, where a leg woke")
  tab.click("Wake an arm")
  arrive(tab)
  wait(200ms)
  expect marks(tab) == [] and highlighted(tab) == ["Wake a second arm"]
  tab.press("right")
  expect highlighted(tab) == ["Wake a hand"]
}

test "the keys move a marked choice at once after a reload, even if the log has just arrived" {
  set_time_limit(120s)
  tab = open_walker()
  tab.click("Go to checkpoint 3, where a foot woke")
  tab.click("Wake a foot")
  arrive(tab)
  tab.reload()
  expect highlighted(tab) == ["Wake a second foot"]
  tab.press("right")
  expect highlighted(tab) == ["Wake a neck"]
}

test "the keys move a marked choice at once when another tab has opened it, and just in this tab" {
  set_time_limit(120s)
  first = resume([:leg, :foot])
  has_just_arrived = each(false, true)
  second = open_game()
  if has_just_arrived { arrive(first) } else { cross(first) }
  second.click("Go to checkpoint 1, where a leg woke")
  expect marks(first) == ["Your choice", "Wake a leg"]
  first.press("right")
  expect highlighted(first) == ["Wake a neck"] and highlighted(second) == ["Wake a leg"]
}

test "the ending's start over ignores a click just after arriving, and later asks" {
  set_time_limit(120s)
  tab = resume(walker)
  arrive(tab)
  wait(200ms)
  link = tab.bounding_box("start over")
  point(tab, link.x + link.width / 2.0, link.y + link.height / 2.0)
  tab.pointer_down()
  tab.pointer_up()
  expect tab.count(role(:dialog)) == 0

  wait(2s)
  before = (tab.screen(), tab.stored(:local, "journey"))
  for key in ["r", "enter"] {
    tab.press(key)
    expect (tab.screen(), tab.stored(:local, "journey")) == before
  }

  tab.click("start over")
  expect tab.has_text(role(:dialog), "Start over?")
  tab.click("Cancel")
  total = "You brought 3 of 12 pieces of sea glass."
  expect outcome(tab) == [total, "A new body for your shelf!"]
  tab.reload()
  expect outcome(tab) == [total]
}
