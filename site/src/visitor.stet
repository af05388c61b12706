// What the visitor is doing with the controls.
import ./bench { Hands }

// The spin and the tilt are percentages.
pub var spin = 20
pub var tilt = 0
var is_blow_held = false

pub fn set_spin(percent: Int) { @spin = percent.clamp(0, 100) }

pub fn set_tilt(percent: Int) { @tilt = percent.clamp(0, 100) }

// Blowing lasts as long as its button is held, and even the quickest press gives a whole puff.
pub fn keep_blowing(is_held: Bool) { @is_blow_held = is_held }

pub action puff() {
  restart if running

  await sleep(550ms)
}

// The piece comes back out by itself, since it would drip off the pipe if it were forgotten.
pub action reheat() {
  restart if running

  await sleep(3s)
}

pub fn hands() -> Hands {
  Hands {
    spin: F32(@spin) / 100,
    tilt: F32(@tilt) / 100,
    is_blowing: @is_blow_held or puff.running,
    is_reheating: reheat.running,
  }
}
