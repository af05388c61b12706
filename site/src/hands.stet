// What a pair of hands is doing at one moment, whether they're the visitor's or the gaffer's.
import shading { Vec2 }
import ./tools { Tool }

pub const rolling_spin: F32 = 0.2

// One press of a tool, which is the same for as long as it's held. `number` tells it from the next,
// even if no step comes between them. `piece_number` is that of the piece that was there when it
// began, or none if that isn't known.
pub data Press { number: Int, piece_number: Int? }

// `spin` and `tilt` run from 0 to 1. `aim` is where the tool is held, if it's been picked up, and
// `press` is none unless it's being pressed.
pub data Hands {
  tool: Tool = :torch,
  aim: Vec2? = none,
  press: Press? = none,
  spin: F32 = rolling_spin,
  tilt: F32 = 0.0,
  is_blowing: Bool = false,
  is_reheating: Bool = false,
}

pub fn Hands.is_pressing(self) -> Bool { @press is not none }

pub fn Hands.began_press_on(self, piece_number: Int) -> Bool {
  @press is some(press) and press.piece_number == piece_number
}

pub fn Hands.continues_press_of(self, earlier: Hands) -> Bool {
  @press is some(now) and earlier.press is some(then) and now.number == then.number
}

// They're doing more with the pipe than rolling it.
pub fn Hands.is_working_pipe(self) -> Bool {
  @is_blowing or @is_reheating or @spin != rolling_spin or @tilt != 0
}
