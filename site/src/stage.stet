// Where things are in the studio. Places are in centimeters from its middle, with y running down.
import shading { Camera2d, Vec2, vec2 }

pub const floor_y: F32 = 21
pub const furnace_at: Vec2 = vec2(36, 3)
pub const furnace_radius: F32 = 9.5

// A finished piece is held up here before it goes on the shelf.
pub const show_at: Vec2 = vec2(0, 1.5)

// The part of the studio that a window of this shape shows. A narrow one can't show the bench and
// the furnace together, so it follows the piece as `reheating` goes from 0 to 1.
pub fn camera(aspect: F32, reheating: F32 = 0) -> Camera2d {
  size = vec2(aspect, 1) * max(64, 54 / aspect)
  hidden = max(furnace_at.x + furnace_radius + 5 - size.x / 2, 0)
  Camera2d { top_left: vec2(hidden * reheating, 0) - size / 2, size }
}

pub const slot_count = 8

// The top of the lowest shelf, and the distance up to the next one.
pub const shelf_y: F32 = -16.5
pub const shelf_spacing: F32 = 17

// A place on a shelf, and the width and height that a piece has there.
pub data Slot { foot: Vec2, room: Vec2 }

// The pieces stand in the middle of the shelf, and a tall window shows a second shelf above it.
pub fn slot(index: Int, count: Int, camera: Camera2d) -> Slot {
  has_two_shelves = camera.top_left.y < shelf_y - 2 * shelf_spacing
  per_shelf = if has_two_shelves { slot_count / 2 } else { slot_count }
  row = index / per_shelf
  in_row = F32(min(count - row * per_shelf, per_shelf))
  spacing = min((camera.size.x - 2) / in_row, 16)
  x = (F32(index % per_shelf) - (in_row - 1) / 2) * spacing
  Slot { foot: vec2(x, shelf_y - 0.4 - F32(row) * shelf_spacing), room: vec2(spacing - 1, 13.8) }
}
