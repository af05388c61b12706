// Offcuts, as they fall to the floor and cool there.
import math { pi }
import shading { Vec2, direction, mix, vec2 }
import ./glass/heat
import ./glass/piece { Offcut }
import ./outline { Edge, Placement, Pose, bounds, outline }
import ./stage

const gravity: F32 = 110

pub type Scrap { pub readonly edges: List<Edge>, pub readonly placement: Placement, velocity: Vec2 }

// It sets off along its own axis, from where it was in the piece.
pub fn Scrap.new(offcut: Offcut, from: Pose, speed: F32) -> Scrap {
  Pose { at, angle, turn } = from
  Scrap {
    edges: outline(offcut.cells, Pose { at: Vec2.zero(), turn }, offcut.near_radius),
    placement: Placement { at, angle },
    velocity: direction(angle) * speed + vec2(0, -10),
  }
}

// A scrap tips over as it falls, and comes to rest with its cut edge up.
pub fn Scrap.step(edit self, seconds: F32) {
  for edit edge in @edges {
    edge.degrees = mix(edge.degrees, heat.room_degrees, 0.08 * seconds)
  }

  @velocity.y += gravity * seconds
  @placement.at += @velocity * seconds
  @placement.angle = mix(@placement.angle, @resting_angle(), 3.5 * seconds)

  sunk = @lowest() - stage.floor_y
  if sunk > 0 {
    @placement.at.y -= sunk
    @velocity = vec2(@velocity.x * 0.6, -@velocity.y.abs() * 0.2)
  }
}

pub fn Scrap.sweep_away(edit self, seconds: F32) { @placement.at.x -= 45 * seconds }

// A long one can't stand on end, and lies down instead.
fn Scrap.resting_angle(self) -> F32 {
  widest = @edges.map(edge => edge.radius).max() else 0
  if @edges[@edges.size - 1].center.length() > 1.3 * widest { 0 } else { pi / 2 }
}

pub fn Scrap.lowest(self) -> F32 { bounds(@edges, @placement).bottom_right.y }
