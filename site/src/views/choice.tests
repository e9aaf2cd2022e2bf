import test_tabs { BoundingBox, BrowserTab, becomes_true, css, role, wait }
import ../body { walker }
import ../journey { changed_walker }
import ../player {
  arrive, cross, highlighted, marks, offers, open_game, open_saved, open_walker, parts_drawn,
  place_of, resume, shelf_in,
}
import ../saved { Saved }

with test_tabs

test "the first sunlight offers an arm, a leg or a neck, and the next offers that limb's end" {
  set_time_limit(120s)
  tab = open_game()
  expect offers(tab) == []
  cross(tab)
  expect offers(tab) == ["Wake an arm", "Wake a leg", "Wake a neck"]
  expect tab.texts(css(".way")) == ["On to rocks", "On to dunes", "On to tide pools"]

  tab.click("Wake an arm")
  expect parts_drawn(tab) == [1, 0, 0, 0, 0, 0] and offers(tab) == []
  expect tab.texts(css("h1")) == ["Cobble Strand"] and tab.count(css(".ahead .rock")) == 3

  cross(tab)
  expect offers(tab) == ["Wake a second arm", "Wake a hand", "Wake a leg", "Wake a neck"]
  expect tab.count(css(".player .new")) == 1 and tab.count(css(".player .far.new")) == 1
  tab.click("Wake a hand")
  expect parts_drawn(tab) == [1, 1, 0, 0, 0, 0] and tab.count(css(".player .hand.new")) == 1
}

test "the two keys try each part on the log, and Enter wakes just one" {
  set_time_limit(120s)
  tab = open_game()
  cross(tab)
  tab.press("right")
  expect parts_drawn(tab) == [0, 0, 1, 0, 0, 0] and tab.is_focused("Wake a leg")
  tab.press("left")
  tab.press("left")
  expect tab.is_focused("Wake a neck")

  if each(false, true) { tab.focus(css("main")) }
  tab.press("enter")
  tab.press("enter")
  expect parts_drawn(tab) == [0, 0, 0, 0, 1, 0] and tab.is_visible("Shrimp Shallows")
}

test "a key that's still down on arriving neither moves the choice nor starts the next stretch" {
  set_time_limit(120s)
  tab = open_game()
  tab.key_down("right")
  expect becomes_true(40s, () => tab.is_visible("Wake an arm"))
  tab.key_repeat("right")
  expect tab.is_focused("Wake an arm")
  wait(1s)
  tab.click("Wake a leg")
  wait(2s)
  expect place_of(tab).x == 0.0
}

test "a finger that lifts after its paddle has gone doesn't stay held" {
  set_time_limit(120s)
  tab = open_game()
  tab.finger_down("Go right", 10.0, 10.0)
  wait(18s)
  tab.finger_up()
  tab.tap("Wake a leg")
  wait(1s)
  expect tab.count(css(".held")) == 0 and place_of(tab).x == 0.0
}

test "each card pictures the body that it would make" {
  tab = resume([:leg], has_arrived: true)
  expect [1, 2, 3, 4].map(n => parts_drawn(tab, figure: ".offer:nth-child({n})"))
    == [[1, 0, 1, 0, 0, 0], [0, 0, 2, 0, 0, 0], [0, 0, 1, 1, 0, 0], [0, 0, 1, 0, 1, 0]]
}

test "the sunlight is drawn where the choice is made" {
  tab = resume([], has_arrived: true)
  expect place_of(tab, selector: ".shaft").x == 1896.0 and place_of(tab).x == 1896.0
}

test "a part that was only looked at is gone after a reload, a step back or another's waking" {
  set_time_limit(120s)
  tab = resume([:leg], has_arrived: true)
  tab.focus("Wake a neck")
  expect parts_drawn(tab) == [0, 0, 1, 0, 1, 0]
  tab.reload()
  expect parts_drawn(tab) == [1, 0, 1, 0, 0, 0] and tab.is_focused("Wake an arm")

  tab.focus("Wake a neck")
  tab.click("Go to checkpoint 1, where a leg woke")
  expect parts_drawn(tab) == [0, 0, 1, 0, 0, 0]

  tab.click("Go to checkpoint 2")
  tab.focus("Wake a neck")
  tab.click("Wake a foot")
  expect parts_drawn(tab) == [0, 0, 1, 1, 0, 0]
}

test "on a phone, one tap too many on the paddle doesn't erase the later checkpoints" {
  set_time_limit(120s)
  tab = resume([:leg, :leg, :arm], has_arrived: true)
  tab.resize(390, 740)
  tab.click("Go to checkpoint 1, where a leg woke")
  tab.click("Wake a leg")
  tab.finger_down(css("main"), 332.0, 682.0)
  expect becomes_true(40s, () => tab.is_visible("Wake a neck"))
  tab.finger_up()

  wait(100ms)
  tab.finger_down(css("main"), 332.0, 682.0)
  tab.finger_up()
  expect tab.is_visible("Go to checkpoint 4")
}

test "on any screen, taps that go on where the paddles were change nothing as the log arrives" {
  set_time_limit(5m)
  (width, height) = each((480, 320), (320, 568), (820, 1100))
  tab = resume(walker[..each(1, 6)])
  tab.resize(width, height)
  paddles = tab.bounding_boxes(css(".paddle"))
  tab.key_down("right")
  expect becomes_true(40s, () => not tab.is_visible("Go right"))
  tab.key_up("right")

  before = (tab.stored(:local, "journey"), parts_drawn(tab))
  for (across, down) in [(0.5, 0.5), (0.1, 0.1), (0.9, 0.1), (0.1, 0.9), (0.9, 0.9)] {
    for paddle in paddles {
      (x, y) = (paddle.x + across * paddle.width, paddle.y + down * paddle.height)
      tab.finger_down(css("main"), x, y)
      tab.finger_up()
      expect (tab.stored(:local, "journey"), parts_drawn(tab)) == before
      expect tab.count(role(:dialog)) == 0
    }

    wait(200ms)
  }
}

test "just the hand's card says that it holds glass, on a phone too" {
  set_time_limit(120s)
  tab = resume([:leg, :arm, :neck], has_arrived: true)
  (width, height) = each((1280, 800), (320, 568), (568, 320))
  tab.resize(width, height)
  wait(1s)
  expect tab.is_visible("Holds glass") and tab.count(css(".knack")) == 1
  expect tab.bounding_box(css(".knack")).overlaps(tab.bounding_box("Wake a hand"))
}

fn sky(tab: BrowserTab) -> List<Text> { tab.texts(css(".caption p")) }

test "after one change, Enter alone wakes the rest of the body, but only when it's pressed" {
  set_time_limit(5m)
  tab = open_walker()
  tab.click("Go to checkpoint 4, where a second foot woke")
  tab.click("Wake an arm")
  expect parts_drawn(tab) == [1, 0, 2, 1, 0, 0]

  cross(tab)
  wait(5s)
  expect offers(tab) == ["Wake a second arm", "Wake a hand", "Wake a second foot", "Wake a neck"]
  expect marks(tab) == ["Last time", "Wake a neck"] and parts_drawn(tab) == [1, 0, 2, 1, 1, 0]
  expect sky(tab) == ["Last time you woke a neck here."]
  tab.press("enter")

  cross(tab)
  expect marks(tab) == ["Last time", "Wake a head"]
  tab.press("enter")

  cross(tab)
  expect tab.count(css(".ghost")) == 7
  expect parts_drawn(tab, figure: ".ghost:nth-child(7)") == [1, 0, 2, 1, 1, 1]
  expect shelf_in(tab)[0] == "2 of 19 found"
}

test "another card can be picked, and is then the choice, while the later reminders stay" {
  set_time_limit(5m)
  tab = resume([:leg, :leg, :arm, :arm, :foot, :foot], has_arrived: true)
  tab.click("Go to checkpoint 3, where an arm woke")
  tab.click("Wake a neck")
  cross(tab)
  expect marks(tab) == ["Last time", "Wake an arm"]
  expect sky(tab) == ["Last time you woke an arm here."]

  tab.click("Wake a head")
  cross(tab)
  expect marks(tab) == ["Last time", "Wake a foot"]

  tab.click("Go to checkpoint 4, where a head woke")
  expect marks(tab) == ["Your choice", "Wake a head"]
  expect tab.is_disabled("Still ahead: checkpoint 6, where a second foot woke last time")

  tab.click("Go to checkpoint 5, where a foot woke last time")
  expect marks(tab) == ["Last time", "Wake a foot"]
  tab.press("enter")
  cross(tab)
  expect marks(tab) == ["Last time", "Wake a second foot"]
}

test "after two changes, the reminders lead to a body that has both" {
  set_time_limit(5m)
  tab = open_saved(Saved.of(changed_walker(3, :arm)))
  tab.click("Go to checkpoint 3, where a foot woke")
  tab.click("Wake an arm")
  for name in ["a second arm", "a neck", "a head"] {
    cross(tab)
    expect marks(tab) == ["Last time", "Wake {name}"]
    tab.press("enter")
  }

  cross(tab)
  expect tab.is_visible("Together") and parts_drawn(tab) == [2, 0, 2, 0, 1, 1]
}

test "a reminder whose part can't wake marks no card, until another choice makes room for it" {
  set_time_limit(120s)
  tab = resume([:leg, :foot])
  tab.click("Go to checkpoint 1, where a leg woke")
  tab.click("Wake an arm")
  cross(tab)
  expect marks(tab) == [] and tab.is_focused("Wake a second arm")
  expect sky(tab) == ["It's warm enough to wake one part. Pick a card, or use ← → and Enter."]

  tab.click("Go to checkpoint 1, where an arm woke")
  tab.click("Wake a leg")
  cross(tab)
  tab.reload()
  expect marks(tab) == ["Last time", "Wake a foot"] and tab.is_focused("Wake a foot")
}

test "one press too many, just after arriving, doesn't change an earlier choice" {
  set_time_limit(120s)
  tab = open_walker()
  tab.click("Go to checkpoint 3, where a foot woke")
  tab.click("Wake a foot")
  arrive(tab)
  wait(200ms)
  tab.press(each("right", "d"))
  expect highlighted(tab) == ["Wake a second foot"]
  tab.press("enter")
  expect parts_drawn(tab) == [0, 0, 2, 2, 0, 0] and tab.is_visible("Total 9 of 12")
}

test "the keys move the choice at once where no card is marked" {
  set_time_limit(120s)
  tab = open_game()
  arrive(tab)
  wait(200ms)
  expect highlighted(tab) == ["Wake an arm"]
  tab.press("right")
  expect highlighted(tab) == ["Wake a leg"]
}

test "the keys move the choice at once after going by the trail, even if the log has just arrived" {
  set_time_limit(120s)
  tab = open_walker()
  if each(false, true) {
    tab.click("Go to checkpoint 3, where a foot woke")
    tab.click("Wake a foot")
    arrive(tab)
  }

  tab.click("Go to checkpoint 4, where a second foot woke")
  tab.press("right")
  expect highlighted(tab) == ["Wake a neck"]
}

test "no moving key moves a marked choice for a second after arriving, and then each one does" {
  set_time_limit(5m)
  (mark, card, next) = each(
    ("Your choice", "Wake a second foot", "Wake a neck"),
    ("Last time", "Wake a neck", "Wake a second arm"),
  )
  tab = open_walker()
  if mark == "Your choice" {
    tab.click("Go to checkpoint 3, where a foot woke")
    tab.click("Wake a foot")
  } else {
    tab.click("Go to checkpoint 4, where a second foot woke")
    tab.click("Wake an arm")
  }

  arrive(tab)
  expect marks(tab) == [mark, card]
  for _ in 0..5 {
    for key in ["right", "d", "left", "a"] {
      tab.press(key)
      expect highlighted(tab) == [card]
    }

    wait(200ms)
  }

  for (forth, back) in [("right", "left"), ("d", "a")] {
    wait(250ms)
    tab.press(forth)
    expect highlighted(tab) == [next]
    tab.press(back)
    expect highlighted(tab) == [card]
  }
}

// Moves the mouse to a place in the window, whatever is there.
fn point(tab: BrowserTab, x: F64, y: F64) { tab.point_at(css("main"), x, y) }

// Moves it a few pixels at a time, as a hand would.
fn glide(tab: BrowserTab, x: F64, from: F64, to: F64) {
  for n in 1..=25 { point(tab, x, from + (to - from) * F64(n) / 25.0) }
}

fn has(box: BoundingBox, x: F64, y: F64) -> Bool {
  box.overlaps(BoundingBox { x, y, width: 1.0, height: 1.0 })
}

test "a nudge of the mouse that the cards opened under doesn't change the choice" {
  set_time_limit(5m)
  tab = open_walker()
  tab.resize(1280, 720)
  tab.click("Go to checkpoint 4, where a second foot woke")
  wait(1s)
  arm = tab.bounding_box("Wake an arm")
  (x, y) = (arm.x + arm.width - 20.0, arm.y + arm.height / 2.0)
  point(tab, x, y)
  tab.pointer_down()
  tab.pointer_up()
  cross(tab)
  expect has(tab.bounding_box("Wake a hand"), x, y)

  point(tab, x + 1.0, y)
  expect highlighted(tab) == ["Wake a neck"]
  glide(tab, x, y, 200.0)
  expect highlighted(tab) == ["Wake a neck"]
  if each(true, false) {
    tab.press("enter")
    expect offers(tab) == [] and parts_drawn(tab) == [1, 0, 2, 1, 1, 0]
  } else {
    glide(tab, x, 200.0, y)
    expect highlighted(tab) == ["Wake a hand"] and parts_drawn(tab) == [1, 1, 2, 1, 0, 0]
  }
}

test "wherever the mouse rests as the cards open, it only tries on a card that it comes onto" {
  set_time_limit(5m)
  tab = resume([:arm, :leg, :neck])
  stop = role(:button, "Go to checkpoint 3, where a neck woke")
  tab.click(stop)
  wait(1s)
  (titles, cards) = (offers(tab), tab.bounding_boxes(css(".offer")))
  mark = tab.bounding_box(css("mark"))
  for n, card in cards {
    var rests: List<(F64, F64)> = [
      (card.x + 15.0, card.y + 15.0),
      (card.x + card.width - 2.0, card.y + 90.0),
    ]
    if titles[n] == "Wake a neck" { rests.push((mark.x + 30.0, mark.y + 8.0)) }
    for (x, y) in rests {
      // The keys open the cards again, and then look at one that the mouse isn't on.
      tab.press_in(role(:button, "Go to checkpoint 1, where an arm woke"), "enter")
      point(tab, x, y)
      tab.press_in(stop, "enter")
      wait(1s)
      if titles[n] == "Wake a neck" { tab.press("left") }
      before = highlighted(tab)
      expect before != [titles[n]]

      for (across, down) in [(1.0, 0.0), (0.0, 1.0), (-1.0, 30.0), (0.0, 0.0)] {
        point(tab, x + across, y + down)
        expect (n, highlighted(tab)) == (n, before)
      }

      for other in [(n + 1) % cards.size, n] {
        point(tab, cards[other].x + 90.0, cards[other].y + 90.0)
        expect highlighted(tab) == [titles[other]]
      }
    }
  }
}

type Habit = nudges_and_clicks | was_never_seen | leaves_early | comes_from_the_sky

test "after arriving, a mouse tries on the card that it comes onto, and a click wakes any" {
  set_time_limit(5m)
  tab = resume([], has_arrived: true)
  neck = tab.bounding_box("Wake a neck")
  (x, y) = (neck.x + 90.0, neck.y + 90.0)
  habit = each(Habit.all)
  point(tab, x, if habit == :comes_from_the_sky { 200.0 } else { y })
  tab.press("n")
  tab.press_in("Wash ashore again", "enter")
  if habit == :was_never_seen {
    tab.reload()
    tab.set_frame_rate(10)
  }

  arrive(tab)
  if habit == :leaves_early {
    point(tab, x, 200.0)
    point(tab, x, y)
  }

  wait(1s)
  point(tab, x + 1.0, y)
  has_come_onto_it = habit is :leaves_early | :comes_from_the_sky
  expect highlighted(tab) == [if has_come_onto_it { "Wake a neck" } else { "Wake an arm" }]
  tab.pointer_down()
  tab.pointer_up()
  expect offers(tab) == [] and parts_drawn(tab) == [0, 0, 0, 0, 1, 0]
}
