// At an open choice, Enter wakes the highlighted part, whatever was pressed before.
import test_tabs { BoundingBox, BrowserTab, becomes_true, css, role, wait }
import ./player { highlighted, offers, parts_drawn, place_of, resume }

with test_tabs

fn is_muted(tab: BrowserTab) -> Bool { tab.attribute("Mute", "aria-pressed") == "true" }

// The log has a leg and is at checkpoint 2, where the arm is highlighted.
fn at_an_open_choice() -> BrowserTab { resume([:leg], has_arrived: true) }

fn expect_enter_just_to_wake_the_arm(tab: BrowserTab) {
  expect highlighted(tab) == ["Wake an arm"]
  was_muted = is_muted(tab)
  tab.press("enter")
  expect offers(tab) == [] and parts_drawn(tab) == [1, 0, 1, 0, 0, 0]
  expect is_muted(tab) == was_muted and tab.count(role(:dialog)) == 0
}

fn tab_to(tab: BrowserTab, button: Str) {
  for _ in 0..20 {
    tab.press("shift+tab")
    if tab.is_focused(button) { return }
  }

  panic("Tab doesn't reach that button")
}

test "Enter wakes the highlighted part after a click on Mute, the trail, the shelf or Start over" {
  set_time_limit(120s)
  tab = at_an_open_choice()
  clicks: List<Text> =
    each(["Mute"], ["Go to checkpoint 2"], ["Shelf of bodies", "Close"], ["Start over", "Cancel"])
  for button in clicks { tab.click(button) }
  expect_enter_just_to_wake_the_arm(tab)
}

test "Enter presses a button that was reached by Tab, and wakes nothing" {
  set_time_limit(120s)
  tab = at_an_open_choice()
  if each(false, true) { tab.click("Go to checkpoint 2") }
  tab_to(tab, "Mute")
  tab.press("enter")
  expect not is_muted(tab) and highlighted(tab).size == 1
}

type Gesture = click | tap | right_click | slide_off

// This goes by the place, so that it also lands on a button that's disabled.
fn touch(tab: BrowserTab, box: BoundingBox, gesture: Gesture) {
  (x, y) = (box.x + box.width / 2.0, box.y + box.height / 2.0)
  if gesture == :tap {
    tab.finger_down(css("main"), x, y)
    return tab.finger_up()
  }

  tab.point_at(css("main"), x, y)
  if gesture == :right_click { return tab.right_click(css("main")) }
  tab.pointer_down()
  if gesture == :slide_off { tab.point_at(css("main"), 20.0, 200.0) }
  tab.pointer_up()
}

fn choose_again(tab: BrowserTab) {
  wait(600ms)  // Any sooner, and it could be taken for the second half of a double click.
  tab.click(role(:button, "Go to checkpoint 2, where an arm woke"))
}

test "whatever a mouse or a finger last pressed, Enter wakes the part, even after a Tab" {
  set_time_limit(5m)
  tab = at_an_open_choice()
  gesture = each(Gesture.all)
  places = tab.bounding_boxes(css(".toolbar button, nav button:nth-of-type(2), h1"))
    + [tab.bounding_box("Still ahead: checkpoint 3")]
  for place in places {
    tab.press("shift+tab")
    expect tab.is_focused("Mute")
    touch(tab, place, gesture)
    if tab.count(role(:dialog)) == 1 { tab.press("escape") }
    expect_enter_just_to_wake_the_arm(tab)
    choose_again(tab)
  }
}

type Opening = click | letter | tab_and_enter
type Closing = click | tap | escape | tab_and_enter

test "after a dialog, Enter wakes the part, unless the keys alone went to its button and back" {
  set_time_limit(5m)
  tab = at_an_open_choice()
  (opener, letter, closer) = each(("Shelf of bodies", "b", "Close"), ("Start over", "n", "Cancel"))
  for opening in Opening.all {
    for closing in Closing.all {
      match opening {
        :click => tab.click(opener)
        :letter => tab.press(letter)
        :tab_and_enter => {
          tab_to(tab, opener)
          tab.press("enter")
        }
      }

      expect tab.count(role(:dialog)) == 1 and highlighted(tab) == ["Wake an arm"]
      match closing {
        :click => tab.click(closer)
        :tap => tab.tap(closer)
        :escape => tab.press("escape")
        :tab_and_enter => {
          tab.press("tab")
          tab.press("shift+tab")
          tab.press("enter")
        }
      }

      expect tab.count(role(:dialog)) == 0
      if opening == :tab_and_enter and closing is :escape | :tab_and_enter {
        tab.press("enter")
        expect tab.count(role(:dialog)) == 1 and highlighted(tab) == ["Wake an arm"]
        tab.click(closer)
      }

      expect_enter_just_to_wake_the_arm(tab)
      choose_again(tab)
    }
  }
}

test "Enter wakes the part after the log has coasted in behind the Start over question" {
  set_time_limit(120s)
  tab = resume([:leg])
  end = place_of(tab, selector: ".shaft:nth-of-type(2)").x
  tab.click("Shelf of bodies")
  tab.click("Close")
  tab.key_down("right")
  expect becomes_true(40s, () => place_of(tab).x > end - 40.0)
  tab.key_up("right")
  expect offers(tab) == []
  if each(true, false) { tab.click("Start over") } else { tab.press("n") }
  wait(2s)
  tab.press("escape")
  expect_enter_just_to_wake_the_arm(tab)
}
