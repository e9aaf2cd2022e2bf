// A mouse that only lies where a card has opened isn't pointing at it.
import test_tabs { BoundingBox, BrowserTab, css, role, wait }
import ./player { arrive, cross, highlighted, offers, open_walker, parts_drawn, point, resume }

with test_tabs

// Moves it a few pixels at a time, as a hand would.
fn glide(tab: BrowserTab, x: F64, from: F64, to: F64) {
  for n in 1..=25 { point(tab, x, from + (to - from) * F64(n) / 25.0) }
}

fn has(box: BoundingBox, x: F64, y: F64) -> Bool {
  box.overlaps(BoundingBox { x, y, width: 1.0, height: 1.0 })
}

test "a nudge of the mouse that the cards opened under doesn't change the choice" {
  set_time_limit(5m)
  tab = open_walker()
  tab.resize(1280, 720)
  tab.click("Go to checkpoint 4, where a second foot woke")
  wait(1s)
  arm = tab.bounding_box("Wake an arm")
  (x, y) = (arm.x + arm.width - 20.0, arm.y + arm.height / 2.0)
  point(tab, x, y)
  tab.pointer_down()
  tab.pointer_up()
  cross(tab)
  expect has(tab.bounding_box("Wake a hand"), x, y)

  point(tab, x + 1.0, y)
  expect highlighted(tab) == ["Wake a neck"]
  glide(tab, x, y, 200.0)
  expect highlighted(tab) == ["Wake a neck"]
  if each(true, false) {
    tab.press("enter")
    expect offers(tab) == [] and parts_drawn(tab) == [1, 0, 2, 1, 1, 0]
  } else {
    glide(tab, x, 200.0, y)
    expect highlighted(tab) == ["Wake a hand"] and parts_drawn(tab) == [1, 1, 2, 1, 0, 0]
  }
}

test "wherever the mouse rests as the cards open, it only tries on a card that it comes onto" {
  set_time_limit(5m)
  tab = resume([:arm, :leg, :neck])
  stop = role(:button, "Go to checkpoint 3, where a neck woke")
  tab.click(stop)
  wait(1s)
  (titles, cards) = (offers(tab), tab.bounding_boxes(css(".offer")))
  mark = tab.bounding_box(css("mark"))
  for n, card in cards {
    var rests: List<(F64, F64)> = [
      (card.x + 15.0, card.y + 15.0),
      (card.x + card.width - 2.0, card.y + 90.0),
    ]
    if titles[n] == "Wake a neck" { rests.push((mark.x + 30.0, mark.y + 8.0)) }
    for (x, y) in rests {
      // The keys open the cards again, and then look at one that the mouse isn't on.
      tab.press_in(role(:button, "Go to checkpoint 1, where an arm woke"), "enter")
      point(tab, x, y)
      tab.press_in(stop, "enter")
      wait(1s)
      if titles[n] == "Wake a neck" { tab.press("left") }
      before = highlighted(tab)
      expect before != [titles[n]]

      for (across, down) in [(1.0, 0.0), (0.0, 1.0), (-1.0, 30.0), (0.0, 0.0)] {
        point(tab, x + across, y + down)
        expect (n, highlighted(tab)) == (n, before)
      }

      for other in [(n + 1) % cards.size, n] {
        point(tab, cards[other].x + 90.0, cards[other].y + 90.0)
        expect highlighted(tab) == [titles[other]]
      }
    }
  }
}

type Habit = nudges_and_clicks | was_never_seen | leaves_early | comes_from_the_sky

test "after arriving, a mouse tries on the card that it comes onto, and a click wakes any" {
  set_time_limit(5m)
  tab = resume([], has_arrived: true)
  neck = tab.bounding_box("Wake a neck")
  (x, y) = (neck.x + 90.0, neck.y + 90.0)
  habit = each(Habit.all)
  point(tab, x, if habit == :comes_from_the_sky { 200.0 } else { y })
  tab.press("n")
  tab.press_in("Wash ashore again", "enter")
  if habit == :was_never_seen {
    tab.reload()
    tab.set_frame_rate(10)
  }

  arrive(tab)
  if habit == :leaves_early {
    point(tab, x, 200.0)
    point(tab, x, y)
  }

  wait(1s)
  point(tab, x + 1.0, y)
  has_come_onto_it = habit is :leaves_early | :comes_from_the_sky
  expect highlighted(tab) == [if has_come_onto_it { "Wake a neck" } else { "Wake an arm" }]
  tab.pointer_down()
  tab.pointer_up()
  expect offers(tab) == [] and parts_drawn(tab) == [0, 0, 0, 0, 1, 0]
}

test "after a reload at an open choice, the mouse's first move tries a part on" {
  set_time_limit(120s)
  tab = resume([:leg], has_arrived: true)
  neck = tab.bounding_box("Wake a neck")
  expect highlighted(tab) == ["Wake an arm"]
  point(tab, neck.x + 90.0, neck.y + 90.0)
  expect highlighted(tab) == ["Wake a neck"] and parts_drawn(tab) == [0, 0, 1, 0, 1, 0]
}
