// A line of advice for the visitor, which says why the glass isn't answering or what to try next.
import ./form { Form }
import ./glass/piece { Piece }
import ./glass/wall
import ./hands { Hands }
import ./tools { Refusal, Tool }

// `refused` is why a recent press did nothing. It's only told for as long as it's still so.
pub fn advice(piece: Piece, hands: Hands, refused: Refusal? = none) -> Text {
  rings = piece.rings()
  if not piece.cells.any(cell => cell.is_soft()) {
    "Below 700 °C nothing flows. Reheat it, or shelve your {Form.of(piece).name}."
  } else if hands.is_blowing and piece.holder == :punty {
    "A punty is solid, so you can't blow through it."
  } else if hands.is_blowing and not piece.is_sealed() {
    "It's open, so your breath goes straight through. Spin it instead."
  } else if refused is some(refusal) and hands.tool.refusal(piece) == refusal {
    refusal.words
  } else if piece.is_sealed() and (wall.thinnest(rings) < 0.15 or wall.widest(rings) > 15) {
    "Careful! Much more breath and it will burst."
  } else if hands.spin < 0.1 and hands.tilt < 0.8 {
    "Soft glass sags when the pipe stops turning."
  } else if rings.all(ring => ring.fluidity < 0.12) {
    "It's getting stiff. Reheat it all, or torch just the part that you want to move."
  } else if hands.tool == :punty and piece.holder == :punty {
    "Now work the mouth. Reheat it, and then use Open or spin it."
  } else {
    hands.tool.refusal(piece)?.words else advice_on(hands.tool, piece.is_sealed())
  }
}

table advice_on(tool: Tool, is_sealed: Bool) -> Str {
  :torch    | true  => "Hold the torch to the glass, then blow. The hottest wall swells first."
  :torch    | false => "Heat it, and turn up the spin to flare it into a bowl or a plate."
  :color(_) | _     => "Touch or drag along the hot glass to add a band."
  :jacks    | _     => "Press and hold on the glass to pinch a waist."
  :paddle   | _     => "Press and hold on the glass to flatten its end."
  :shears   | _     => "Press on the glass to cut it there."
  :punty    | _     => "Press on the neck to break it there, and turn the piece onto the punty."
  :opener   | _     => "Press and hold on the soft glass to widen it from there to the lip."
}
