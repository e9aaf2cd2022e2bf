import test_tabs { BrowserTab, css, role }
import ../player { highlighted, offers, parts_drawn, resume }

with test_tabs

fn is_muted(tab: BrowserTab) -> Bool { tab.attribute("Mute", "aria-pressed") == "true" }

// The log has a leg and is at checkpoint 2, where the arm is highlighted.
fn at_an_open_choice() -> BrowserTab { resume([:leg], has_arrived: true) }

fn expect_enter_just_to_wake_the_arm(tab: BrowserTab) {
  expect highlighted(tab) == ["Wake an arm"]
  was_muted = is_muted(tab)
  tab.press("enter")
  expect offers(tab) == [] and parts_drawn(tab) == [1, 0, 1, 0, 0, 0]
  expect is_muted(tab) == was_muted and tab.count(role(:dialog)) == 0
}

fn tab_to(tab: BrowserTab, button: Str) {
  for _ in 0..20 {
    tab.press("tab")
    if tab.is_focused(button) { return }
  }

  panic("Tab doesn't reach that button")
}

test "Enter wakes the highlighted part after a click on Mute, the trail, the shelf or Start over" {
  set_time_limit(120s)
  tab = at_an_open_choice()
  clicks: List<Text> =
    each(["Mute"], ["Go to checkpoint 2"], ["Shelf of bodies", "Close"], ["Start over", "Cancel"])
  for button in clicks { tab.click(button) }
  expect_enter_just_to_wake_the_arm(tab)
}

test "Enter presses a button that was reached by Tab, and wakes nothing" {
  set_time_limit(120s)
  tab = at_an_open_choice()
  if each(false, true) { tab.click("Go to checkpoint 2") }
  tab_to(tab, "Mute")
  tab.press("enter")
  expect not is_muted(tab) and highlighted(tab).size == 1
}
