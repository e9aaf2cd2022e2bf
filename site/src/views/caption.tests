import test_tabs { becomes_true, css, wait }
import ../body { walker }
import ../player { open_game, open_walker, resume, sky }

with test_tabs

test "rolling the wrong way gets a hint" {
  tab = open_game()
  expect tab.texts(css("h1")) == ["Driftwood Learns to Walk"]
  tab.key_down("left")
  wait(500ms)
  expect tab.texts(css("h1")) == []
  expect becomes_true(5s, () => tab.is_visible("The other log is off to the right."))
}

const run_up = "Back up with ←, and take a run at it. Or retry the stretch with R."

test "a log that's stuck on the Knuckles gets a hint, until it backs up" {
  set_time_limit(120s)
  tab = resume([:neck, :arm, :hand])
  tab.key_down("right")
  expect becomes_true(10s, () => tab.is_visible("Stuck?"))
  expect sky(tab) == ["{run_up} Holding on through a tumble can get the log up."]
  tab.key_down("left")
  wait(500ms)
  expect not tab.is_visible("Stuck?")
}

test "a stuck log that has no gauge isn't told to hold on through a tumble" {
  set_time_limit(120s)
  tab = resume([:leg, :foot])

  // A rest on the way costs it the speed that it needs.
  tab.key_down("right")
  wait(2s)
  tab.key_up("right")
  wait(3s)
  tab.key_down("right")
  expect becomes_true(10s, () => tab.is_visible("Stuck?"))
  expect sky(tab) == [run_up] and tab.count(css(".gauge")) == 0
}

test "the sky also explains the glass to an older journey that's already past the fourth stretch" {
  expect resume([:leg, :leg, :foot, :foot]).has_text(css(".caption"), "Pick up sea glass")
}

const glass_lesson =
  "Pick up sea glass for the other log. A tumble spills it, so let go when the gauge warns you."

test "the sky recalls an earlier choice, and has advice for each stretch" {
  set_time_limit(120s)
  tab = open_walker()
  tab.click("Go to checkpoint 4, where a second foot woke")
  expect sky(tab)
    == ["You woke a second foot here. Wake something else, and the way on starts afresh."]
  tab.click("Wake a second foot")
  expect sky(tab)
    == ["Tottering now, with the same two keys. Let go now and then to keep your balance."]

  tab.click("Go to checkpoint 5, where a neck woke")
  tab.click("Wake a neck")
  expect sky(tab) == ["Toddling now, with the same two keys. Hold → to go on."]

  tab.click("Go to checkpoint 3, where a foot woke")
  tab.click("Wake a foot")
  expect sky(tab) == ["Lurching now. {glass_lesson}"]
}

test "while the total is 0, the sky explains the glass to each body that has a gauge" {
  set_time_limit(120s)
  tab = resume(walker, has_arrived: true)
  tab.click("Go to checkpoint 5, where a neck woke")
  tab.click("Wake a neck")
  expect sky(tab) == ["Toddling now. {glass_lesson}"]

  tab.click("Go to checkpoint 6, where a head woke")
  tab.click("Wake a head")
  expect sky(tab) == ["Walking now, with the same two keys. Hold → to go on."]
}

test "each stretch has its lesson, with glass and without" {
  lessons = [0, 5].map(total => List.filled_by(7, n => lesson_for(n, n is 3..=5, total)))
  expect lessons == [
    [:rolling, :going_on, :going_on, :gathering, :gathering, :gathering, :going_on],
    [:rolling, :going_on, :going_on, :gathering, :balancing, :going_on, :going_on],
  ]
}
