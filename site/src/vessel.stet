// A finished piece in the room. It's held up to cool, and then takes its place on the shelf.
import math { pi, tau }
import shading { Vec2, mix, modulo, smoothstep, vec2 }
import ./form { Form }
import ./glass/cell { Millidegrees }
import ./glass/heat
import ./glass/piece { Piece }
import ./keepsake { Keepsake }
import ./outline { Edge, Placement, Pose, bounds, outline }
import ./stage

pub const showing_seconds: F32 = 4

pub type Maker = visitor | gaffer

// `edges`, `placement` and `turn` change as it cools, moves and turns, but the keepsake never does.
pub type Vessel {
  pub readonly keepsake: Keepsake,
  pub readonly maker: Maker,
  pub readonly edges: List<Edge>,
  pub readonly placement: Placement,
  pub readonly turn: F32,
  age: F32 = 0.0,
}

// The piece as it comes off a pipe or a punty that's in this pose.
pub fn Vessel.from_bench(piece: Piece, pose: Pose, maker: Maker) -> Vessel {
  keepsake = Keepsake {
    form: Form.of(piece),
    cells: piece.cells,
    turn: pose.turn,
    holder: piece.holder,
  }

  vessel_at(Placement { at: pose.at, angle: pose.angle }, keepsake, maker)
}

// Only visitors' pieces are saved.
pub fn Vessel.from_saved(keepsake: Keepsake) -> Vessel {
  vessel_at(Placement {}, keepsake, :visitor)
}

fn vessel_at(placement: Placement, keepsake: Keepsake, maker: Maker) -> Vessel {
  edges = outline(
    keepsake.cells,
    Pose { at: Vec2.zero(), turn: keepsake.turn },
    keepsake.holder.base_radius,
  )
  Vessel { keepsake, maker, edges, placement, turn: keepsake.turn }
}

pub fn Vessel.is_on_show(self) -> Bool { @age < showing_seconds }

pub fn Vessel.hottest(self) -> Millidegrees {
  @edges.map(edge => (edge.degrees * 1000).to_int_clamped()).max() else 0
}

// How brightly the lamp is lit behind a piece that's on show, from 0 to 1.
pub fn Vessel.limelight(self) -> F32 {
  smoothstep(0.3, 1.6, @age) * smoothstep(showing_seconds + 0.4, showing_seconds - 0.2, @age)
}

// Its mouth is at the top, and leans toward the viewer.
fn Vessel.upright(self) -> Placement {
  if @keepsake.holder == :punty {
    return Placement { angle: -pi / 2, lean: @keepsake.form.lean.abs(), wholeness: 1 }
  }

  Placement { angle: @keepsake.form.angle, lean: @keepsake.form.lean, wholeness: 1 }
}

// Stands the piece upright on `foot`, as large as will fit in `room`.
fn Vessel.standing(self, foot: Vec2, room: Vec2, largest: F32) -> Placement {
  upright = @upright()
  box = bounds(@edges, upright)
  size = box.bottom_right - box.top_left
  scale = min(largest, min(room.x / size.x, room.y / size.y))
  Placement { ..upright, at: foot - (box.bottom_right - vec2(size.x / 2, 0)) * scale, scale }
}

fn Vessel.held_up(self) -> Placement {
  standing = @standing(stage.show_at, vec2(34, 28), 1.2)
  height = stage.show_at.y - bounds(@edges, standing).top_left.y
  Placement { ..standing, at: standing.at + vec2(0, height / 2) }
}

pub fn Vessel.step(edit self, slot: stage.Slot, seconds: F32) {
  @age += seconds
  @turn = modulo(@turn + 0.25 * seconds, tau)
  share = 1 - (-3 * seconds).exp()
  for edit edge in @edges {
    edge.degrees = mix(edge.degrees, heat.room_degrees, 1 - (-0.4 * seconds).exp())
  }

  goal = if @is_on_show() { Placement { ..@held_up(), backlight: 0.8 } } else { @shelved_in(slot) }
  @placement = @placement.mix(goal, share)
}

// Puts the piece straight in its place, unless it's on show.
pub fn Vessel.jump_to(edit self, slot: stage.Slot) {
  if not @is_on_show() { @placement = @shelved_in(slot) }
}

fn Vessel.shelved_in(self, slot: stage.Slot) -> Placement {
  Placement { ..@standing(slot.foot, slot.room, 0.6), backlight: 1 }
}
