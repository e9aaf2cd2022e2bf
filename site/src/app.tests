import test_tabs { BrowserTab, css, role, wait }
import ./player {
  arrive, cross, marks, offers, open_game, parts_drawn, place_of, resume, screens, sky,
}

with test_tabs

test "the README's example runs as shown" {
  set_time_limit(120s)
  tab = open_game()
  arrive(tab)
  expect offers(tab) == ["Wake an arm", "Wake a leg", "Wake a neck"]
  tab.press("right")
  expect parts_drawn(tab) == [0, 0, 1, 0, 0, 0]
  tab.press("enter")
  expect sky(tab) == ["Hopping now, with the same two keys. Hold → to go on."]
  tab.click(css("nav button:first-of-type"))
  expect marks(tab) == ["Your choice", "Wake a leg"]
}

test "random clicks, keys and reloads break nothing" {
  set_time_limit(120s)
  tab = resume([:leg, :arm], has_arrived: true)
  tab.run_random_steps(40)
  expect tab.count(css(".player .figure")) == 1
}

test "on a phone, five cards and the ending's list fit below the log" {
  tab = resume([:leg, :arm, :neck, :hand, :foot, :head], has_arrived: true)
  tab.resize(360, 740)
  wait(2s)
  expect not tab.bounding_box(css(".ending")).overlaps(tab.bounding_box(css(".player")))

  tab.click("Go to checkpoint 4, where a hand woke")
  wait(1s)
  cards = tab.bounding_boxes(css(".offer"))
  log = tab.bounding_box(css(".player"))
  expect cards.size == 5
  expect cards.all(
    card => card.x >= 0.0 and card.x + card.width <= 360.0 and not card.overlaps(log)
  )
}

test "no key does anything more when it repeats, even once the log has moved on" {
  set_time_limit(120s)
  tab = resume([:leg], has_arrived: each(false, true))
  for key in ["r", "m", "a", "left", "d", "space", "enter", "n"] {
    tab.key_down("right")
    tab.key_down(key)
    wait(300ms)
    before = (tab.screen(), parts_drawn(tab), place_of(tab).x)
    tab.key_repeat(key)
    expect (tab.screen(), parts_drawn(tab), place_of(tab).x) == before
    tab.key_up(key)
    tab.key_up("right")
  }
}

fn expect_a_notice_that_covers_no_button(tab: BrowserTab, width: Int, height: Int) {
  tab.resize(width, height)
  wait(1300ms)  // The cards and the ending slide into place.
  notice = css(".notice")
  expect tab.has_text(notice, "Your changes couldn't be saved on this device.")
  box = tab.bounding_box(notice)
  expect box.x >= 0.0 and box.x + box.width <= F64(width) and not tab.overflows_horizontally(notice)
  expect box.y >= 0.0 and box.y + box.height <= F64(height)

  buttons = tab.bounding_boxes(css("button, mark")).filter(it => it != tab.bounding_box("Dismiss"))
  expect (width, height, buttons.filter(it => it.overlaps(box))) == (width, height, [])
}

test "the notice of a failed save covers neither the cards nor the paddles, and can be dismissed" {
  set_time_limit(5m)
  (width, height) = each((320, 568), (390, 800), (568, 320))
  tab = open_game()
  tab.resize(width, height)
  tab.set_storage_full(true)
  cross(tab)
  expect_a_notice_that_covers_no_button(tab, width, height)
  tab.tap("Wake an arm")
  expect tab.count(css(".paddle")) == 2
  expect_a_notice_that_covers_no_button(tab, width, height)
  tab.tap("Dismiss")
  expect not tab.has_text(css("body"), "couldn't be saved")
}

test "on any screen, that notice covers no button on the way, at five cards or at the ending" {
  set_time_limit(5m)
  tab = resume([:leg, :arm, :neck, :hand, :foot, :head], has_arrived: true)
  tab.set_storage_full(true)
  tab.click("Go to checkpoint 4, where a hand woke")
  expect tab.count(css(".offer")) == 5
  next = each("Go to checkpoint 4, where a hand woke", "Wake a hand", "Go to the other log")
  tab.press_in(role(:button, next), "enter")
  for (width, height) in screens { expect_a_notice_that_covers_no_button(tab, width, height) }
}

test "that notice covers no button of a dialog, and Enter wakes a part once it's dismissed" {
  set_time_limit(5m)
  (width, height) = each((320, 568), (568, 320))
  tab = resume([:leg], has_arrived: true)
  tab.resize(width, height)
  tab.set_storage_full(true)
  tab.tap("Go to checkpoint 1, where a leg woke")
  for key in ["b", "n"] {
    tab.press(key)
    wait(500ms)

    // Pointing fails where something lies on top.
    for button in tab.texts(css("dialog :is(header, .confirm-buttons) button")) {
      box = tab.bounding_box(role(:button, button))
      for (x, y) in [(0.1, 0.1), (0.9, 0.1), (0.5, 0.5), (0.1, 0.9), (0.9, 0.9)] {
        tab.point_at(role(:button, button), x * box.width, y * box.height)
      }
    }

    tab.press("escape")
  }

  if each(true, false) { tab.tap("Dismiss") } else { tab.press_in("Dismiss", "enter") }
  expect not tab.has_text(css("body"), "couldn't be saved") and tab.count(css(".offer")) == 3
  tab.press("enter")
  expect tab.count(css(".offer")) == 0 and parts_drawn(tab) == [0, 0, 1, 0, 0, 0]
}
