import test_tabs { BrowserTab, becomes_true, css, role, wait }
import ./player { cross, numbers_in, open_game, parts_drawn, place_of, resume, screens }

with test_tabs

test "the log lies still, rolls while a key is held, and stops when it's let go" {
  key = each("right", "d")
  tab = open_game()
  wait(1s)
  expect place_of(tab).x == 0.0

  tab.key_down(key)
  wait(1s)
  tab.key_up(key)
  expect place_of(tab).x > 60.0 and numbers_in(tab, ".player .figure", "transform")[2] > 90.0

  wait(6s)
  stopped_at = place_of(tab).x
  wait(1s)
  expect place_of(tab).x.is_near(stopped_at, 1.0)
}

test "of two keys the later wins, and the earlier takes over when it's let go" {
  tab = open_game()
  tab.key_down("right")
  tab.key_down("left")
  wait(1s)
  expect place_of(tab).x < -60.0 and tab.count(css(".held.left")) == 1
  tab.key_up("left")
  wait(3s)
  expect place_of(tab).x > 0.0 and tab.count(css(".held.right")) == 1
}

test "a finger holds a paddle until it lifts or is interrupted" {
  tab = open_game()
  tab.finger_down("Go right", 10.0, 10.0)
  wait(1s)
  expect place_of(tab).x > 60.0 and tab.count(css(".held")) == 1
  if each(true, false) { tab.finger_up() } else { tab.cancel_touch() }
  expect tab.count(css(".held")) == 0
}

test "a mouse that slides off a paddle still lets go of it" {
  tab = open_game()
  tab.point_at("Go right", 10.0, 10.0)
  tab.pointer_down()
  tab.point_at(css("main"), 300.0, 300.0)
  expect tab.count(css(".held")) == 1
  tab.pointer_up()
  expect tab.count(css(".held")) == 0
}

test "the first stretch is drawn with its dunes, its boulder and its pool" {
  tab = open_game()

  // The first dune is 400 wide and 44 high, and the pool, from 864, is 384 wide and 50 deep.
  sand = tab.attribute(css(".sand.layer-0"), "d") else ""
  expect sand.contains("L 440 -44 ") and sand.contains("L 1056 50 ")
  expect numbers_in(tab, ".rock", "d")[0] == 688.0
  expect numbers_in(tab, ".water", "x") == [864.0] and numbers_in(tab, ".water", "width") == [384.0]
}

test "rolling the wrong way gets a hint" {
  tab = open_game()
  expect tab.texts(css("h1")) == ["Driftwood Learns to Walk"]
  tab.key_down("left")
  wait(500ms)
  expect tab.texts(css("h1")) == []
  expect becomes_true(5s, () => tab.is_visible("The other log is off to the right."))
}

const run_up = "Back up with ←, and take a run at it. Or retry the stretch with R."

test "a log that's stuck on the Knuckles gets a hint, until it backs up" {
  set_time_limit(120s)
  tab = resume([:neck, :arm, :hand])
  tab.key_down("right")
  expect becomes_true(10s, () => tab.is_visible("Stuck?"))
  expect tab.texts(css(".caption p"))
    == ["{run_up} Holding on through a tumble can get the log up."]
  tab.key_down("left")
  wait(500ms)
  expect not tab.is_visible("Stuck?")
}

test "a stuck log that has no gauge isn't told to hold on through a tumble" {
  set_time_limit(120s)
  tab = resume([:leg, :foot])

  // A rest on the way costs it the speed that it needs.
  tab.key_down("right")
  wait(2s)
  tab.key_up("right")
  wait(3s)
  tab.key_down("right")
  expect becomes_true(10s, () => tab.is_visible("Stuck?"))
  expect tab.texts(css(".caption p")) == [run_up] and tab.count(css(".gauge")) == 0
}

test "a reload keeps an open choice, a part that woke, a step back, and a fresh start" {
  set_time_limit(120s)
  tab = open_game()
  cross(tab)
  tab.reload()
  tab.click("Wake a neck")
  tab.reload()
  expect parts_drawn(tab) == [0, 0, 0, 0, 1, 0] and tab.is_visible("Shrimp Shallows")

  tab.click("Go to checkpoint 1, where a neck woke")
  tab.reload()
  expect tab.has_text("Wake a neck", "Your choice")

  tab.click("Start over")
  tab.click("Wash ashore again")
  tab.reload()
  expect tab.is_disabled("Still ahead: checkpoint 1")
}

test "of two tabs at one checkpoint, both get the part that either wakes" {
  first = resume([], has_arrived: true)
  second = open_game()
  second.click("Wake a leg")
  expect parts_drawn(first) == [0, 0, 1, 0, 0, 0] and parts_drawn(second) == [0, 0, 1, 0, 0, 0]
  first.reload()
  expect parts_drawn(first) == [0, 0, 1, 0, 0, 0]
}

test "a save that can't be read gives a new journey" {
  tab = open_game()
  tab.store(:local, "journey", `{"parts":["wing"]}`)
  tab.reload()
  expect tab.is_visible("Driftwood Learns to Walk")
}

test "a rolling log kicks up sand" {
  tab = open_game()
  expect tab.count(css(".puff")) == 0
  tab.key_down("right")
  wait(2s)
  expect tab.count(css(".puff.of-sand")) > 0
}

test "with the sound on, the body with the most limbs chimes and walks without an error" {
  set_time_limit(120s)
  tab = resume([:leg, :leg, :arm, :arm, :neck], has_arrived: true)
  tab.click("Mute")
  tab.click("Wake a head")
  tab.key_down("right")
  wait(6s)
  expect place_of(tab).x > 600.0 and tab.browser_messages() == []
}

test "random clicks, keys and reloads break nothing" {
  set_time_limit(120s)
  tab = resume([:leg, :arm], has_arrived: true)
  tab.run_random_steps(40)
  expect tab.count(css(".player .figure")) == 1
}

test "on a phone, five cards and the ending's list fit below the log" {
  tab = resume([:leg, :arm, :neck, :hand, :foot, :head], has_arrived: true)
  tab.resize(360, 740)
  wait(2s)
  expect not tab.bounding_box(css(".ending")).overlaps(tab.bounding_box(css(".player")))

  tab.click("Go to checkpoint 4, where a hand woke")
  wait(1s)
  cards = tab.bounding_boxes(css(".offer"))
  log = tab.bounding_box(css(".player"))
  expect cards.size == 5
  expect cards.all(
    card => card.x >= 0.0 and card.x + card.width <= 360.0 and not card.overlaps(log)
  )
}

test "leaving the window lets go of the keys" {
  tab = open_game()
  tab.key_down("right")
  expect tab.count(css(".held")) == 1
  tab.hide()
  tab.show()
  expect tab.count(css(".held")) == 0
}

test "no key does anything more when it repeats, even once the log has moved on" {
  set_time_limit(120s)
  tab = resume([:leg], has_arrived: each(false, true))
  for key in ["r", "m", "a", "left", "d", "space", "enter", "n"] {
    tab.key_down("right")
    tab.key_down(key)
    wait(300ms)
    before = (tab.screen(), parts_drawn(tab), place_of(tab).x)
    tab.key_repeat(key)
    expect (tab.screen(), parts_drawn(tab), place_of(tab).x) == before
    tab.key_up(key)
    tab.key_up("right")
  }
}

fn expect_a_notice_that_covers_no_button(tab: BrowserTab, width: Int, height: Int) {
  tab.resize(width, height)
  wait(1300ms)  // The cards and the ending slide into place.
  notice = css(".notice")
  expect tab.has_text(notice, "Your changes couldn't be saved on this device.")
  box = tab.bounding_box(notice)
  expect box.x >= 0.0 and box.x + box.width <= F64(width) and not tab.overflows_horizontally(notice)
  expect box.y >= 0.0 and box.y + box.height <= F64(height)

  buttons = tab.bounding_boxes(css("button, mark")).filter(it => it != tab.bounding_box("Dismiss"))
  expect (width, height, buttons.filter(it => it.overlaps(box))) == (width, height, [])
}

test "the notice of a failed save covers neither the cards nor the paddles, and can be dismissed" {
  set_time_limit(5m)
  (width, height) = each((320, 568), (390, 800), (568, 320))
  tab = open_game()
  tab.resize(width, height)
  tab.set_storage_full(true)
  cross(tab)
  expect_a_notice_that_covers_no_button(tab, width, height)
  tab.tap("Wake an arm")
  expect tab.count(css(".paddle")) == 2
  expect_a_notice_that_covers_no_button(tab, width, height)
  tab.tap("Dismiss")
  expect not tab.has_text(css("body"), "couldn't be saved")
}

test "on any screen, that notice covers no button on the way, at five cards or at the ending" {
  set_time_limit(5m)
  tab = resume([:leg, :arm, :neck, :hand, :foot, :head], has_arrived: true)
  tab.set_storage_full(true)
  tab.click("Go to checkpoint 4, where a hand woke")
  expect tab.count(css(".offer")) == 5
  next = each("Go to checkpoint 4, where a hand woke", "Wake a hand", "Go to the other log")
  tab.press_in(role(:button, next), "enter")
  for (width, height) in screens { expect_a_notice_that_covers_no_button(tab, width, height) }
}

test "that notice covers no button of a dialog, and Enter wakes a part once it's dismissed" {
  set_time_limit(5m)
  (width, height) = each((320, 568), (568, 320))
  tab = resume([:leg], has_arrived: true)
  tab.resize(width, height)
  tab.set_storage_full(true)
  tab.tap("Go to checkpoint 1, where a leg woke")
  for key in ["b", "n"] {
    tab.press(key)
    wait(500ms)

    // Pointing fails where something lies on top.
    for button in tab.texts(css("dialog :is(header, .confirm-buttons) button")) {
      box = tab.bounding_box(role(:button, button))
      for (x, y) in [(0.1, 0.1), (0.9, 0.1), (0.5, 0.5), (0.1, 0.9), (0.9, 0.9)] {
        tab.point_at(role(:button, button), x * box.width, y * box.height)
      }
    }

    tab.press("escape")
  }

  if each(true, false) { tab.tap("Dismiss") } else { tab.press_in("Dismiss", "enter") }
  expect not tab.has_text(css("body"), "couldn't be saved") and tab.count(css(".offer")) == 3
  tab.press("enter")
  expect tab.count(css(".offer")) == 0 and parts_drawn(tab) == [0, 0, 1, 0, 0, 0]
}
