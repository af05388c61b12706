// How a piece is seen to go from the pipe to the punty. It's on the punty from the first moment, so
// this only moves the two rods.
import math { pi }
import shading { direction, mix, smoothstep }
import ./outline { Edge, Pose }

const transfer_seconds: F32 = 1.6

// `pipe` and `punty` are where the two were when the glass broke.
pub type Transfer { pub readonly pipe: Pose, punty: Pose, elapsed: F32 = 0.0 }

// The punty faces the pipe, and meets the piece at its tip.
pub fn Transfer.new(pipe: Pose, tip: Edge) -> Transfer {
  Transfer { pipe, punty: Pose { at: tip.center, angle: tip.angle() + pi } }
}

// This is none once it's over.
pub fn Transfer.after(self, seconds: F32) -> Transfer? {
  elapsed = @elapsed + seconds
  if elapsed < transfer_seconds { Transfer { ..self, elapsed } } else { none }
}

// The pipe is drawn back out of sight.
pub fn Transfer.pipe_pose(self) -> Pose {
  Pose { ..@pipe, at: @pipe.at - direction(@pipe.angle) * (60 * @elapsed.powi(2)) }
}

// The punty pulls the piece clear, and then swings overhead about its middle, to end at `goal`.
pub fn Transfer.punty_pose(self, goal: Pose, length: F32) -> Pose {
  (pulled, swung) = (smoothstep(0, 0.4, @elapsed), smoothstep(0.4, transfer_seconds, @elapsed))
  from = @punty.at + direction(@punty.angle) * (length / 2 - 3 * pulled)
  middle = from.mix(goal.at + direction(goal.angle) * (length / 2), swung)
  angle = mix(@punty.angle, goal.angle, swung)
  Pose { ..goal, at: middle - direction(angle) * (length / 2), angle }
}
