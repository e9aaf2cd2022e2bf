import test_tabs { BrowserTab, css, wait }
import ../player { cross, offers, open_game, parts_drawn, place_of }

with test_tabs

fn with_leg_and_foot() -> BrowserTab {
  tab = open_game()
  cross(tab)
  tab.click("Wake a leg")
  cross(tab)
  tab.click("Wake a foot")
  tab
}

test "going back restores the body, the offers and what was chosen" {
  set_time_limit(120s)
  tab = with_leg_and_foot()
  sand = tab.attribute(css(".ahead .layer-0"), "d")
  expect tab.is_disabled("Still ahead: checkpoint 3")

  tab.click("Go to checkpoint 1, where a leg woke")
  expect offers(tab) == ["Wake an arm", "Wake a leg", "Wake a neck"]
  expect tab.is_focused("Wake a leg") and tab.has_text("Wake a leg", "Your choice")
  expect tab.count(css("mark")) == 1 and parts_drawn(tab) == [0, 0, 1, 0, 0, 0]

  tab.click("Go to checkpoint 2, where a foot woke")
  tab.press("enter")
  expect parts_drawn(tab) == [0, 0, 1, 1, 0, 0]
  expect sand is not none and tab.attribute(css(".ahead .layer-0"), "d") == sand
}

test "choosing differently after going back leaves no foot without its leg" {
  set_time_limit(120s)
  tab = with_leg_and_foot()
  tab.click("Go to checkpoint 1, where a leg woke")
  tab.click("Wake a neck")
  expect parts_drawn(tab) == [0, 0, 0, 0, 1, 0] and tab.is_visible("Shrimp Shallows")
  expect parts_drawn(tab, figure: "nav") == [0, 0, 0, 0, 1, 0]
  expect tab.is_disabled("Still ahead: checkpoint 2")
}

test "the trail fills in step with the log" {
  tab = open_game()
  tab.key_down("right")
  wait(7s)

  // The first stretch is 1,896 long.
  percent = (place_of(tab).x / 18.96).floor()
  expect 30.0 < percent < 70.0
  expect tab.attribute(css(".track:nth-child(2) span"), "style") == "width: {percent}%;"
  expect tab.attribute(css(".track:nth-child(4) span"), "style") == "width: 0%;"
}
