import ./creature { tick }

// Turns frames of any length into whole ticks, so that the physics is the same on every screen.
pub type Ticker { pub readonly spare_seconds: F64 = 0.0 }

pub fn Ticker.new() -> Ticker { Ticker {} }

pub fn Ticker.ticks_in(edit self, seconds: F64) -> Int {
  @spare_seconds += seconds
  ticks = (@spare_seconds / tick).floor()
  @spare_seconds -= ticks * tick
  ticks.to_int() else panic("a frame's length isn't a number")
}
