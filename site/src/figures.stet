// The figures beside the piece.
import ./glass/cell { Millidegrees, glass_in, softening_point, weight }
import ./glass/piece { Piece }
import ./glass/wall

pub data Figures {
  grams_gathered: Int,
  grams_in_piece: Int,
  grams_in_offcuts: Int,
  hottest_degrees: Int,
  thinnest_millimeters: F64,
  is_soft: Bool,
  is_sealed: Bool,
}

// The piece is rounded down and the offcuts up, so that the figures add up just as the glass does.
pub fn Figures.of(piece: Piece) -> Figures {
  claim 0 <= piece.gathered - result.grams_gathered * 1_000_000 < 1_000_000
  claim 0 <= weight(piece.cells) - result.grams_in_piece * 1_000_000 < 1_000_000
  claim if piece.gathered % 1_000_000 == 0 {
    result.grams_in_piece + result.grams_in_offcuts == result.grams_gathered
  }

  Figures {
    grams_gathered: piece.gathered / 1_000_000,
    grams_in_piece: glass_in(piece.cells) / 1_000_000,
    grams_in_offcuts: piece.offcuts.sum(offcut => glass_in(offcut.cells)).ceil_div(1_000_000),
    hottest_degrees: in_tens(piece.cells.map(cell => cell.heat).max() else 0),
    thinnest_millimeters: F64(wall.thinnest(piece.rings()) * 10).round_to(1),
    is_soft: piece.cells.any(cell => cell.is_soft()),
    is_sealed: piece.is_sealed(),
  }
}

pub fn Figures.cooled_to(self, hottest: Millidegrees) -> Figures {
  Figures { ..self, hottest_degrees: in_tens(hottest), is_soft: hottest >= softening_point }
}

fn in_tens(heat: Millidegrees) -> Int { heat / 10_000 * 10 }
