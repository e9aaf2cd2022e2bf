import json
import random
import test_tabs { BrowserTab, css }
import ./journey { Crossing, Journey, journey_through }
import ./player { cross, open_game, parts_drawn, resume, start_over }
import ./saved { Saved }

with test_tabs

test "a reload keeps an open choice, a part that woke, a step back, and a fresh start" {
  set_time_limit(120s)
  tab = open_game()
  cross(tab)
  tab.reload()
  tab.click("Wake a neck")
  tab.reload()
  expect parts_drawn(tab) == [0, 0, 0, 0, 1, 0] and tab.is_visible("Shrimp Shallows")

  tab.click("Go to checkpoint 1, where a neck woke")
  tab.reload()
  expect tab.has_text("Wake a neck", "Your choice")

  start_over(tab)
  tab.reload()
  expect tab.is_disabled("Still ahead: checkpoint 1")
}

test "a save that can't be read gives a new journey" {
  tab = open_game()
  tab.store(:local, "journey", `{"parts":["wing"]}`)
  tab.reload()
  expect tab.is_visible("Driftwood Learns to Walk")
}

test "of two tabs at one checkpoint, both get the part that either wakes" {
  first = resume([], has_arrived: true)
  second = open_game()
  second.click("Wake a leg")
  expect parts_drawn(first) == [0, 0, 1, 0, 0, 0] and parts_drawn(second) == [0, 0, 1, 0, 0, 0]
  first.reload()
  expect parts_drawn(first) == [0, 0, 1, 0, 0, 0]
}

test "a tab that was left open doesn't erase the checkpoints that another has reached" {
  set_time_limit(120s)
  left_open = resume([], has_arrived: true)
  other = open_game()
  other.click("Wake a leg")
  cross(other)

  left_open.click(css("nav button:first-of-type"))
  other.reload()
  expect other.is_visible("Go to checkpoint 2")
}

fn save_in(tab: BrowserTab) -> Saved? { json.try_decode<Saved>(try tab.stored(:local, "journey")) }

fn expect_to_show(tab: BrowserTab, model: Journey) {
  expect tab.count(css("nav button:enabled")) == Saved.of(model).tumbles.size
  expect tab.count(css("nav .faint"))
    == List.filled_by(6, n => model.foresee(n)).count(it => it is not none)
  cards = if model.phase() == :choosing { model.body().choices() } else { [] }
  expect tab.count(css(".offer")) == cards.size
  for part in cards { expect tab.count(css("#about-{part.name}")) == 1 }
}

test "moves that are spread over three tabs make the journey that they would in one" {
  set_time_limit(10m)
  var rng = random.new(each(1, 2)), model = journey_through([:leg, :arm])
  model.arrive(Crossing { tumbles: 3 })
  tabs = [resume([:leg, :arm], has_arrived: true), open_game(), open_game()]
  for tab in tabs { tab.hide() }
  for _ in 0..10 {
    tab = tabs[rng.below(3)]
    tab.show()
    expect_to_show(tab, model)
    if rng.below(2) == 0 or model.phase() == :ended {
      checkpoint = rng.below(Saved.of(model).tumbles.size)
      tab.click(css("nav button:nth-of-type({checkpoint + 1})"))
      expect model.return_to(checkpoint)
    } else if model.phase() == :choosing {
      card = rng.below(model.body().choices().size)
      tab.click(css(".offer:nth-child({card + 1})"))
      expect model.wake(model.body().choices()[card])
    } else {
      cross(tab)
      model.arrive(Crossing { tumbles: 3 })
    }

    // The model has no physics, so it knows which stretches were crossed but not how well.
    stored = save_in(tab) else panic("nothing was saved")
    expect stored.tumbles.size == Saved.of(model).tumbles.size
    expect stored.glass.size == stored.tumbles.size
    expect stored == Saved { ..Saved.of(model), tumbles: stored.tumbles, glass: stored.glass }
    tab.hide()
  }
}

test "a tab that slept through another's save catches up, whatever it does next" {
  set_time_limit(120s)
  control = each("Go right", "Wake a foot", "Go to checkpoint 2")
  tab = resume([:leg], has_arrived: control != "Go right")
  var newer = journey_through([:leg, :leg, :arm, :neck])
  newer.arrive(Crossing { tumbles: 3 })
  tab.store(:local, "journey", json.encode(Saved.of(newer)), is_heard: false)
  if control == "Go right" { cross(tab) } else { tab.click(control) }
  expect save_in(tab) == Saved.of(newer)
  expect_to_show(tab, newer)
}

type Mishap = full | cleared | damaged

test "the journey goes on if the storage is full, or the save is cleared or damaged" {
  set_time_limit(120s)
  tab = resume([:leg], has_arrived: true)
  match each(Mishap.all) {
    :full => tab.set_storage_full(true)
    :cleared => tab.store(:local, "journey", none, is_heard: each(true, false))
    :damaged => tab.store(:local, "journey", "[", is_heard: each(true, false))
  }

  tab.click("Wake a foot")
  tab.click("Go to checkpoint 1, where a leg woke")
  tab.set_storage_full(false)
  tab.click("Go to checkpoint 2, where a foot woke")
  expect save_in(tab)
    == Saved { parts: [:leg, :foot], tumbles: [3, 3], glass: [0, 0], at: 1, has_arrived: true }
}
