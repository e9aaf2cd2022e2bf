import json
import test_tabs { BrowserTab, css, wait }
import ../journey { changed_walker }
import ../player {
  cross, marks, offers, open_game, open_saved, open_walker, parts_drawn, place_of, resume, shelf_in,
  start_over,
}
import ../saved { Saved }

with test_tabs

fn with_leg_and_foot() -> BrowserTab {
  tab = open_game()
  cross(tab)
  tab.click("Wake a leg")
  cross(tab)
  tab.click("Wake a foot")
  tab
}

test "going back restores the body, the offers and what was chosen" {
  set_time_limit(120s)
  tab = with_leg_and_foot()
  sand = tab.attribute(css(".ahead .layer-0"), "d")
  expect tab.is_disabled("Still ahead: checkpoint 3")

  tab.click("Go to checkpoint 1, where a leg woke")
  expect offers(tab) == ["Wake an arm", "Wake a leg", "Wake a neck"]
  expect tab.is_focused("Wake a leg") and tab.has_text("Wake a leg", "Your choice")
  expect tab.count(css("mark")) == 1 and parts_drawn(tab) == [0, 0, 1, 0, 0, 0]

  tab.click("Go to checkpoint 2, where a foot woke")
  tab.press("enter")
  expect parts_drawn(tab) == [0, 0, 1, 1, 0, 0]
  expect sand is not none and tab.attribute(css(".ahead .layer-0"), "d") == sand
}

test "choosing differently after going back leaves no foot without its leg" {
  set_time_limit(120s)
  tab = with_leg_and_foot()
  tab.click("Go to checkpoint 1, where a leg woke")
  tab.click("Wake a neck")
  expect parts_drawn(tab) == [0, 0, 0, 0, 1, 0] and tab.is_visible("Shrimp Shallows")
  expect parts_drawn(tab, figure: "nav") == [0, 0, 0, 0, 1, 0]
  expect tab.is_disabled("Still ahead: checkpoint 2")
}

test "retrying goes to the start of the stretch with the same body, but not from a checkpoint" {
  set_time_limit(120s)
  tab = open_game()
  cross(tab)
  tab.press("r")
  expect offers(tab).size == 3 and place_of(tab).x > 1800.0

  tab.click("Wake an arm")
  tab.key_down("right")
  wait(3s)
  tab.key_up("right")
  if each(true, false) { tab.press("r") } else { tab.click("Retry this stretch") }
  wait(1s)
  expect place_of(tab).x == 0.0 and parts_drawn(tab) == [1, 0, 0, 0, 0, 0]
}

test "starting over asks first" {
  set_time_limit(120s)
  tab = open_game()
  cross(tab)
  tab.click("Start over")
  tab.press("escape")
  expect offers(tab).size == 3

  tab.press("n")
  tab.click("Wash ashore again")
  expect parts_drawn(tab) == [0, 0, 0, 0, 0, 0] and tab.is_disabled("Still ahead: checkpoint 1")
}

test "the trail fills in step with the log" {
  tab = open_game()
  tab.key_down("right")
  wait(7s)

  // The first stretch is 1,896 long.
  percent = (place_of(tab).x / 18.96).floor()
  expect 30.0 < percent < 70.0
  expect tab.attribute(css(".track:nth-child(2) span"), "style") == "width: {percent}%;"
  expect tab.attribute(css(".track:nth-child(4) span"), "style") == "width: 0%;"
}

// What each of the six checkpoints shows.
fn stops(tab: BrowserTab) -> List<Text> {
  List.filled_by(6, n => {
    stop = "nav button:nth-of-type({n + 1})"
    if tab.count(css("{stop} .faint .figure")) == 1 { return "faint" }
    if tab.count(css("{stop} .figure")) == 1 { return "body" }
    if tab.count(css("{stop} > svg")) == 1 { "sun" } else { "nothing" }
  })
}

fn expect_an_arm_at_checkpoint_4(tab: BrowserTab) {
  expect stops(tab) == ["body", "body", "body", "body", "faint", "faint"]
  expect parts_drawn(tab, figure: "nav button:nth-of-type(5)") == [1, 0, 2, 1, 1, 0]
  expect parts_drawn(tab, figure: "nav button:nth-of-type(6)") == [1, 0, 2, 1, 1, 1]
  expect tab.is_disabled("Still ahead: checkpoint 5, where a neck woke last time")
  expect tab.is_disabled("Still ahead: checkpoint 6, where a head woke last time")
  expect tab.is_visible("Total 3 of 12")
}

test "the trail faintly shows where the reminders lead, in every tab and after a reload" {
  set_time_limit(120s)
  tab = open_walker()
  other = open_game()
  tab.click("Go to checkpoint 4, where a second foot woke")
  tab.click("Wake an arm")
  expect_an_arm_at_checkpoint_4(tab)
  expect shelf_in(tab) == ["1 of 19 found", "9 of 12"]

  expect_an_arm_at_checkpoint_4(other)
  tab.reload()
  expect_an_arm_at_checkpoint_4(tab)
}

test "starting over clears the reminders" {
  set_time_limit(120s)
  tab = open_saved(Saved.of(changed_walker(3, :arm)))
  start_over(tab)
  expect stops(tab) == List.filled(6, Text("sun"))
  cross(tab)
  expect offers(tab).size == 3 and marks(tab) == []
  expect json.decode<Saved>(tab.stored(:local, "journey") else "").reminders == []
}

test "a checkpoint where nothing woke has no reminder" {
  set_time_limit(120s)
  tab = resume([:leg, :leg, :foot], has_arrived: true)
  tab.click("Go to checkpoint 3, where a foot woke")
  tab.click("Wake an arm")
  expect stops(tab) == ["body", "body", "body", "sun", "sun", "sun"]
  cross(tab)
  expect offers(tab).size == 4 and marks(tab) == []
}

test "waking the same part again leaves every checkpoint reached, and none faint" {
  set_time_limit(120s)
  tab = open_walker()
  tab.click("Go to checkpoint 4, where a second foot woke")
  tab.click("Wake a second foot")
  expect stops(tab) == List.filled(6, Text("body")) and tab.count(css("nav button:enabled")) == 7
  expect tab.is_visible("Total 9 of 12")
}

test "a reminder whose part couldn't wake leaves its checkpoint a sun" {
  tab = open_saved(Saved.of(changed_walker(0, :arm)))
  expect stops(tab) == ["body", "faint", "faint", "sun", "faint", "faint"]
  expect tab.is_disabled("Still ahead: checkpoint 4")
}
