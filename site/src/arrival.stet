// The second after the log has crossed a stretch. Someone who was tapping a paddle goes on for a
// moment, and the gauge teaches a player to let go and press again, so a press in that second may
// not be meant for what has just opened.

// `left_behind` means that the log has been put somewhere else before the second is over.
type Arrival = here | left_behind

var latest: Arrival? = none

pub live is_recent = @latest is not none

// Whether it's recent, and is how the log came to be where it is.
pub live is_here = @latest == :here

pub action begin() {
  restart if running

  @latest = :here
  await sleep(1s)
  @latest = none
}

pub fn leave_behind() {
  if @is_recent { @latest = :left_behind }
}
