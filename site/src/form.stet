// What a piece is called, by its shape.
import math { pi }
import ./glass/piece { Piece }
import ./glass/wall { Ring }

// A sealed piece stands on its tip, with its mouth where the pipe was. An open one stands the other
// way up, as does any from the punty, and a plate is propped up to show its face.
pub table Form | angle: F32 | lean: F32 {
  flask        | pi / 2     | -0.2
  bottle       | pi / 2     | -0.2
  vase         | -pi / 2    | 0.25
  bowl         | -pi / 2    | 0.35
  plate        | -pi / 2    | 1.3
  gourd        | pi / 2     | -0.2
  lump         | pi / 2     | -0.2
  cup          | -pi / 2    | 0.3
}

// A neck that's only drawn out dips by about half as much as a gourd's waist must.
const shallowest_waist: F32 = 1

// This is a share of the glass's own volume. A gather's hollow is 0.38, or 0.57 after one puff.
const smallest_bubble: F32 = 2.0 / 3.0

pub fn Form.of(piece: Piece) -> Form {
  rings = piece.rings()
  if piece.is_sealed() { return closed_form(rings, wall.waist_depth(rings)) }

  slenderness = slenderness_of(rings)
  if piece.holder == :punty {
    mouth = rings[rings.size - 1].far.y / wall.widest(rings)
    if mouth < 0.5 {
      return closed_form(rings, wall.waist_depth(wall.without_lip(rings)))
    }

    if mouth >= 0.9 and 0.6 <= slenderness <= 1.2 { return :cup }
  }

  if slenderness > 0.85 { :vase } else if slenderness > 0.33 { :bowl } else { :plate }
}

fn closed_form(rings: [Ring], waist_depth: F32) -> Form {
  if waist_depth >= shallowest_waist { return :gourd }
  if wall.hollow(rings) < smallest_bubble * rings.sum(ring => ring.volume) { return :lump }
  if slenderness_of(rings) > 1.3 { :bottle } else { :flask }
}

fn slenderness_of(rings: [Ring]) -> F32 { wall.reach(rings) / (2 * wall.widest(rings)) }
