// Reminders, as the cards, the sky and the trail show them.
import json
import test_tabs { BrowserTab, css, wait }
import ./journey { changed_walker }
import ./player {
  cross, marks, offers, open_game, open_saved, open_walker, parts_drawn, resume, shelf_in, sky,
  start_over,
}
import ./saved { Saved }

with test_tabs

test "after one change, Enter alone wakes the rest of the body, but only when it's pressed" {
  set_time_limit(5m)
  tab = open_walker()
  tab.click("Go to checkpoint 4, where a second foot woke")
  tab.click("Wake an arm")
  expect parts_drawn(tab) == [1, 0, 2, 1, 0, 0]

  cross(tab)
  wait(5s)
  expect offers(tab) == ["Wake a second arm", "Wake a hand", "Wake a second foot", "Wake a neck"]
  expect marks(tab) == ["Last time", "Wake a neck"] and parts_drawn(tab) == [1, 0, 2, 1, 1, 0]
  expect sky(tab) == ["Last time you woke a neck here."]
  tab.press("enter")

  cross(tab)
  expect marks(tab) == ["Last time", "Wake a head"]
  tab.press("enter")

  cross(tab)
  expect tab.count(css(".ghost")) == 7
  expect parts_drawn(tab, figure: ".ghost:nth-child(7)") == [1, 0, 2, 1, 1, 1]
  expect shelf_in(tab)[0] == "2 of 19 found"
}

test "another card can be picked, and is then the choice, while the later reminders stay" {
  set_time_limit(5m)
  tab = resume([:leg, :leg, :arm, :arm, :foot, :foot], has_arrived: true)
  tab.click("Go to checkpoint 3, where an arm woke")
  tab.click("Wake a neck")
  cross(tab)
  expect marks(tab) == ["Last time", "Wake an arm"]
  expect sky(tab) == ["Last time you woke an arm here."]

  tab.click("Wake a head")
  cross(tab)
  expect marks(tab) == ["Last time", "Wake a foot"]

  tab.click("Go to checkpoint 4, where a head woke")
  expect marks(tab) == ["Your choice", "Wake a head"]
  expect tab.is_disabled("Still ahead: checkpoint 6, where a second foot woke last time")

  tab.click("Go to checkpoint 5, where a foot woke last time")
  expect marks(tab) == ["Last time", "Wake a foot"]
  tab.press("enter")
  cross(tab)
  expect marks(tab) == ["Last time", "Wake a second foot"]
}

test "after two changes, the reminders lead to a body that has both" {
  set_time_limit(5m)
  tab = open_saved(Saved.of(changed_walker(3, :arm)))
  tab.click("Go to checkpoint 3, where a foot woke")
  tab.click("Wake an arm")
  for name in ["a second arm", "a neck", "a head"] {
    cross(tab)
    expect marks(tab) == ["Last time", "Wake {name}"]
    tab.press("enter")
  }

  cross(tab)
  expect tab.is_visible("Together") and parts_drawn(tab) == [2, 0, 2, 0, 1, 1]
}

test "a reminder whose part can't wake marks no card, until another choice makes room for it" {
  set_time_limit(120s)
  tab = resume([:leg, :foot])
  tab.click("Go to checkpoint 1, where a leg woke")
  tab.click("Wake an arm")
  cross(tab)
  expect marks(tab) == [] and tab.is_focused("Wake a second arm")
  expect sky(tab) == ["It's warm enough to wake one part. Pick a card, or use ← → and Enter."]

  tab.click("Go to checkpoint 1, where an arm woke")
  tab.click("Wake a leg")
  cross(tab)
  tab.reload()
  expect marks(tab) == ["Last time", "Wake a foot"] and tab.is_focused("Wake a foot")
}

// What each of the six checkpoints shows.
fn stops(tab: BrowserTab) -> List<Text> {
  List.filled_by(6, n => {
    stop = "nav button:nth-of-type({n + 1})"
    if tab.count(css("{stop} .faint .figure")) == 1 { return "faint" }
    if tab.count(css("{stop} .figure")) == 1 { return "body" }
    if tab.count(css("{stop} > svg")) == 1 { "sun" } else { "nothing" }
  })
}

fn expect_an_arm_at_checkpoint_4(tab: BrowserTab) {
  expect stops(tab) == ["body", "body", "body", "body", "faint", "faint"]
  expect parts_drawn(tab, figure: "nav button:nth-of-type(5)") == [1, 0, 2, 1, 1, 0]
  expect parts_drawn(tab, figure: "nav button:nth-of-type(6)") == [1, 0, 2, 1, 1, 1]
  expect tab.is_disabled("Still ahead: checkpoint 5, where a neck woke last time")
  expect tab.is_disabled("Still ahead: checkpoint 6, where a head woke last time")
  expect tab.is_visible("Total 3 of 12")
}

test "the trail faintly shows where the reminders lead, in every tab and after a reload" {
  set_time_limit(120s)
  tab = open_walker()
  other = open_game()
  tab.click("Go to checkpoint 4, where a second foot woke")
  tab.click("Wake an arm")
  expect_an_arm_at_checkpoint_4(tab)
  expect shelf_in(tab) == ["1 of 19 found", "9 of 12"]

  expect_an_arm_at_checkpoint_4(other)
  tab.reload()
  expect_an_arm_at_checkpoint_4(tab)
}

test "starting over clears the reminders" {
  set_time_limit(120s)
  tab = open_saved(Saved.of(changed_walker(3, :arm)))
  start_over(tab)
  expect stops(tab) == List.filled(6, Text("sun"))
  cross(tab)
  expect offers(tab).size == 3 and marks(tab) == []
  expect json.decode<Saved>(tab.stored(:local, "journey") else "").reminders == []
}

test "a checkpoint where nothing woke has no reminder" {
  set_time_limit(120s)
  tab = resume([:leg, :leg, :foot], has_arrived: true)
  tab.click("Go to checkpoint 3, where a foot woke")
  tab.click("Wake an arm")
  expect stops(tab) == ["body", "body", "body", "sun", "sun", "sun"]
  cross(tab)
  expect offers(tab).size == 4 and marks(tab) == []
}

test "waking the same part again leaves every checkpoint reached, and none faint" {
  set_time_limit(120s)
  tab = open_walker()
  tab.click("Go to checkpoint 4, where a second foot woke")
  tab.click("Wake a second foot")
  expect stops(tab) == List.filled(6, Text("body")) and tab.count(css("nav button:enabled")) == 7
  expect tab.is_visible("Total 9 of 12")
}

test "a reminder whose part couldn't wake leaves its checkpoint a sun" {
  tab = open_saved(Saved.of(changed_walker(0, :arm)))
  expect stops(tab) == ["body", "faint", "faint", "sun", "faint", "faint"]
  expect tab.is_disabled("Still ahead: checkpoint 4")
}
