import test_tabs { open_tab, wait }
import ../player { cross, offers, open_game, parts_drawn, place_of }

with test_tabs

test "retrying goes to the start of the stretch with the same body, but not from a checkpoint" {
  set_time_limit(120s)
  tab = open_game()
  cross(tab)
  tab.press("r")
  expect offers(tab).size == 3 and place_of(tab).x > 1800.0

  tab.click("Wake an arm")
  tab.key_down("right")
  wait(3s)
  tab.key_up("right")
  if each(true, false) { tab.press("r") } else { tab.click("Retry this stretch") }
  wait(1s)
  expect place_of(tab).x == 0.0 and parts_drawn(tab) == [1, 0, 0, 0, 0, 0]
}

test "starting over asks first" {
  set_time_limit(120s)
  tab = open_game()
  cross(tab)
  tab.click("Start over")
  tab.press("escape")
  expect offers(tab).size == 3

  tab.press("n")
  tab.click("Wash ashore again")
  expect parts_drawn(tab) == [0, 0, 0, 0, 0, 0] and tab.is_disabled("Still ahead: checkpoint 1")
}

test "muting lasts through a reload" {
  tab = open_tab("/")
  expect tab.attribute("Mute", "aria-pressed") == "false"
  tab.press("m")
  tab.reload()
  expect tab.attribute("Mute", "aria-pressed") == "true"
}

test "holding M mutes just once" {
  tab = open_tab("/")
  tab.key_down("m")
  tab.key_repeat("m")
  expect tab.attribute("Mute", "aria-pressed") == "true"
}
