import test_tabs { wait }
import ./player { open_game, place_of, resume }

// Like a browser's, it runs only once it's been started, and it may not allow that at first.
type FakeSpeaker { refusals: Int = 0, has_started: Bool = false }

FakeSpeaker is Speaker {
  fn start(edit self) -> Speaker.start {
    @refusals -= 1
    if @refusals >= 0 { return :failed }
    @has_started = true
    :ok
  }

  fn is_running(self) -> Bool { @has_started }
  fn play(self, _note: Note) {}
}

test "a rolling log plays notes until it's muted" with test_tabs, Speaker = FakeSpeaker {} {
  tab = open_game()
  tab.press("m")
  tab.key_down("right")
  wait(3s)
  heard = Speaker.play.calls.size
  expect heard > 2

  tab.press("m")
  wait(3s)
  expect Speaker.play.calls.size == heard
}

test "a part that wakes chimes, even at a visit's first press"
    with test_tabs, Speaker = FakeSpeaker {} {
  tab = resume([:leg], has_arrived: true)
  tab.store(:local, "muted", "false")
  tab.click("Wake a foot")
  wait(1s)
  expect Speaker.play.calls.map(call => call.args.note.pitch) == [392.0, 440.0, 587.32]
}

test "notes don't pile up while the browser holds the sound back"
    with test_tabs, Speaker = FakeSpeaker { refusals: 1 } {
  tab = open_game()
  tab.store(:local, "muted", "false")
  tab.key_down("right")
  wait(3s)
  expect Speaker.play.calls.size == 0

  tab.key_down("d")
  wait(4s)
  expect Speaker.play.calls.size > 0
}

test "unmuting on the move brings the sound back" with test_tabs, Speaker = FakeSpeaker {} {
  tab = open_game()
  tab.key_down("right")
  tab.press("m")
  wait(3s)
  expect Speaker.play.calls.size > 0
}

test "however it's muted and unmuted, a rolling log is heard just when Mute is off"
    with test_tabs, Speaker = FakeSpeaker {} {
  set_time_limit(120s)
  var wants_quiet = each(true, false)
  uses_key = each(false, true)
  tab = open_game()
  tab.store(:local, "muted", "{wants_quiet}")
  tab.key_down("right")
  for _ in 0..3 {
    heard = Speaker.play.calls.size
    wait(2s)
    expect (Speaker.play.calls.size == heard) == wants_quiet
    if uses_key { tab.press("m") } else { tab.click("Mute") }
    wants_quiet = not wants_quiet
  }
}

test "with the sound on, the body with the most limbs chimes and walks without an error"
    with test_tabs {
  set_time_limit(120s)
  tab = resume([:leg, :leg, :arm, :arm, :neck], has_arrived: true)
  tab.click("Mute")
  tab.click("Wake a head")
  tab.key_down("right")
  wait(6s)
  expect place_of(tab).x > 600.0 and tab.browser_messages() == []
}
