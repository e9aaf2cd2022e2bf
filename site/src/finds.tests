import json
import test_tabs { BrowserTab, css, role, wait }
import ./body { Part, body_of, walker }
import ./journey { Crossing, finished_walker }
import ./player {
  go_carefully, highlighted, old_save, open_game, open_saved, open_walker, outcome, parts_drawn,
  shelf_in, start_over,
}
import ./saved { Saved }

with test_tabs

const climber = [Part.arm, :arm, :hand, :hand, :leg, :leg]

test "a finished body is on every tab's shelf, and stays after another choice or Start over" {
  set_time_limit(120s)
  other = open_game()
  tab = open_walker()
  tab.click("Go to checkpoint 5, where a neck woke")
  tab.click("Wake an arm")
  expect shelf_in(tab) == ["1 of 19 found", "9 of 12"]

  tab.click("Start over")
  expect tab.has_text(css("dialog"), "Your shelf is kept.")
  tab.click("Wash ashore again")
  tab.reload()
  expect shelf_in(tab) == ["1 of 19 found", "9 of 12"] and shelf_in(other) == shelf_in(tab)

  tab.press("b")
  expect parts_drawn(tab, figure: ".found") == [0, 0, 2, 2, 1, 1]
  expect tab.count(role(:img, "2 legs, 2 feet, 1 neck, 1 head")) == 1
  expect tab.count(css(".silhouette")) == 18 and tab.count(css(".perfect")) == 0
}

test "a tab that slept through another's finds doesn't undo them, and a 12 is marked" {
  tab = open_walker()
  var newer = Shelf()
  _ = (newer.record(body_of(climber), 4), newer.record(body_of(walker), 12))
  tab.store(:local, "shelf", json.encode(newer), is_heard: false)
  if each(true, false) {
    tab.click("Go to the other log")
    tab.reload()
  }

  expect shelf_in(tab) == ["2 of 19 found", "4 of 12", "Perfect: 12 of 12"]
}

// Wakes the part that's offered by this card, and brings three pieces to the next checkpoint.
fn cross_carefully(tab: BrowserTab, card: Str) {
  tab.click(card)
  go_carefully(tab, "right", () => not tab.is_visible("Go right"))
  wait(1s)
}

fn improve_the_whaleback(tab: BrowserTab) {
  tab.click("Go to checkpoint 4, where a second foot woke")
  cross_carefully(tab, "Wake a second foot")
  expect tab.is_visible("Total 11 of 12")
}

fn news_in(tab: BrowserTab) -> List<Text> { tab.texts(css(".caption strong")) }

test "a better total is shelved at the checkpoint, and outlasts a different choice" {
  set_time_limit(5m)
  tab = open_walker()
  other = open_game()
  other.hide()
  improve_the_whaleback(tab)
  expect shelf_in(tab) == ["1 of 19 found", "11 of 12"]
  expect news_in(tab) == ["A new best for your shelf!"]
  other.show()
  expect shelf_in(other) == ["1 of 19 found", "11 of 12"] and news_in(other) == []
  other.close()

  cross_carefully(tab, "Wake an arm")
  expect tab.is_visible("Total 9 of 12") and news_in(tab) == []
  expect shelf_in(tab) == ["1 of 19 found", "11 of 12"]
}

test "the news of a best stays while a part is tried on, and is gone after a reload" {
  set_time_limit(5m)
  tab = open_walker()
  improve_the_whaleback(tab)
  tab.focus("Wake an arm")
  expect highlighted(tab) == ["Wake an arm"] and news_in(tab) == ["A new best for your shelf!"]
  tab.reload()
  expect highlighted(tab) == ["Wake a neck"] and news_in(tab) == []
  expect shelf_in(tab) == ["1 of 19 found", "11 of 12"]
}

test "a best that was told at a checkpoint isn't news at the ending, and stays on the shelf" {
  set_time_limit(5m)
  tab = open_walker()
  is_full = each(false, true)
  tab.set_storage_full(is_full)
  improve_the_whaleback(tab)
  expect news_in(tab) == ["A new best for your shelf!"]
  tab.click("Go to the other log")
  expect outcome(tab) == ["You brought 11 of 12 pieces of sea glass."]

  tab.click("Go to checkpoint 5, where a neck woke")
  expect news_in(tab) == []
  tab.set_storage_full(false)
  tab.click("Wake an arm")
  tab.reload()
  expect tab.is_visible("Total 6 of 12") and shelf_in(tab) == ["1 of 19 found", "11 of 12"]
}

test "a better total that was saved without being shelved counts as soon as it's opened" {
  set_time_limit(120s)
  var journey = finished_walker()
  tab = open_saved(Saved.of(journey))
  expect journey.return_to(3) and journey.wake(:foot)
  journey.arrive(Crossing { glass: 3, tumbles: 0 })
  is_heard = each(true, false)
  tab.store(:local, "journey", json.encode(Saved.of(journey)), is_heard: is_heard)
  if not is_heard { tab.reload() }
  expect tab.is_visible("Total 11 of 12") and shelf_in(tab) == ["1 of 19 found", "11 of 12"]
}

test "a journey that was finished before there was a shelf is on it with 0, wherever it is now" {
  set_time_limit(120s)
  tab = open_game()
  is_heard = each(true, false)
  tab.store(:local, "journey", old_save(each(6, 2)), is_heard: is_heard)
  if not is_heard { tab.reload() }
  start_over(tab)
  expect shelf_in(tab) == ["1 of 19 found", "0 of 12"]
}

test "a find that a full storage refused is saved once there's room" {
  tab = open_game()
  tab.store(:local, "journey", old_save(6), is_heard: false)
  tab.set_storage_full(true)
  tab.reload()
  expect shelf_in(tab) == ["1 of 19 found", "0 of 12"] and tab.stored(:local, "shelf") is none

  tab.set_storage_full(false)
  start_over(tab)
  tab.reload()
  expect shelf_in(tab) == ["1 of 19 found", "0 of 12"]
}
