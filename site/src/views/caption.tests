import test_tabs { becomes_true, css, wait }
import ../player { open_game, resume, sky }

with test_tabs

test "rolling the wrong way gets a hint" {
  tab = open_game()
  expect tab.texts(css("h1")) == ["Driftwood Learns to Walk"]
  tab.key_down("left")
  wait(500ms)
  expect tab.texts(css("h1")) == []
  expect becomes_true(5s, () => tab.is_visible("The other log is off to the right."))
}

const run_up = "Back up with ←, and take a run at it. Or retry the stretch with R."

test "a log that's stuck on the Knuckles gets a hint, until it backs up" {
  set_time_limit(120s)
  tab = resume([:neck, :arm, :hand])
  tab.key_down("right")
  expect becomes_true(10s, () => tab.is_visible("Stuck?"))
  expect sky(tab) == ["{run_up} Holding on through a tumble can get the log up."]
  tab.key_down("left")
  wait(500ms)
  expect not tab.is_visible("Stuck?")
}

test "a stuck log that has no gauge isn't told to hold on through a tumble" {
  set_time_limit(120s)
  tab = resume([:leg, :foot])

  // A rest on the way costs it the speed that it needs.
  tab.key_down("right")
  wait(2s)
  tab.key_up("right")
  wait(3s)
  tab.key_down("right")
  expect becomes_true(10s, () => tab.is_visible("Stuck?"))
  expect sky(tab) == [run_up] and tab.count(css(".gauge")) == 0
}

test "the sky also explains the glass to an older journey that's already past the fourth stretch" {
  expect resume([:leg, :leg, :foot, :foot]).has_text(css(".caption"), "Pick up sea glass")
}
