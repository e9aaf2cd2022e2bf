import test_tabs { css }
import ./player { cross, open_game, resume }

with test_tabs

test "a tab that was left open doesn't erase the checkpoints that another has reached" {
  set_time_limit(120s)
  left_open = resume([], has_arrived: true)
  other = open_game()
  other.click("Wake a leg")
  cross(other)

  left_open.click(css("nav button:first-of-type"))
  other.reload()
  expect other.is_visible("Go to checkpoint 2")
}
