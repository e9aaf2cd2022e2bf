import json
import test_tabs { BrowserTab, css, wait }
import ./player { place_of, resume }
import ./saved { Saved }

with test_tabs

// How far to the right of the picture's middle the log is.
fn off_center(tab: BrowserTab) -> F64 {
  place_of(tab).x + place_of(tab, selector: ".scene > g:last-child").x
}

fn is_key_held(tab: BrowserTab) -> Bool { tab.count(css(".held")) == 1 }

test "waking a part keeps a held key, and leaves the log where it was in the picture" {
  tab = resume([:leg], has_arrived: true)
  expect off_center(tab) == 0.0
  tab.key_down("right")
  tab.press("enter")
  expect is_key_held(tab) and off_center(tab) == 0.0
}

test "a retry keeps a held key, and the picture glides back" {
  tab = resume([:leg])
  tab.key_down("right")
  wait(3s)
  tab.press("r")
  expect is_key_held(tab) and off_center(tab) < -200.0
  tab.key_up("right")
  tab.press("r")
  wait(3s)
  expect off_center(tab).is_near(-110.0, 1.0)
}

type Jump = by_the_trail | by_starting_over | after_another_tab

test "a jump along the beach lets go of the keys, and the picture is there at once" {
  set_time_limit(120s)
  tab = resume([:leg, :foot])
  tab.key_down("right")
  wait(2s)
  match each(Jump.all) {
    :by_the_trail => {
      tab.click("Go to checkpoint 1, where a leg woke")
      expect off_center(tab) == 0.0
      tab.press("enter")
    }
    :by_starting_over => {
      player.start_over(tab)
      expect off_center(tab) == -110.0
    }
    :after_another_tab => {
      tab.store(:local, "journey", json.encode(Saved {}))
      expect off_center(tab) == -110.0
    }
  }

  expect tab.is_visible("Go right") and not is_key_held(tab)
}
