// Where things are in the studio. Places are in centimeters from its middle, with y running down.
import shading { Camera2d, Vec2, vec2 }

pub const floor_y: F32 = 21
pub const furnace_at: Vec2 = vec2(36, 3)
pub const furnace_radius: F32 = 9.5

// The part of the studio that a window of this shape shows. A narrow one can't show the bench and
// the furnace together, so it follows the piece as `reheating` goes from 0 to 1.
pub fn camera(aspect: F32, reheating: F32 = 0) -> Camera2d {
  size = vec2(aspect, 1) * max(64, 54 / aspect)
  hidden = max(furnace_at.x + furnace_radius + 5 - size.x / 2, 0)
  Camera2d { top_left: vec2(hidden * reheating, 0) - size / 2, size }
}
