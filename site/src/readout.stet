// The figures beside the piece.
import ./glass/cell { glass_in }
import ./glass/piece { Piece }
import ./glass/wall

pub data Figures {
  grams_gathered: Int,
  grams_in_piece: Int,
  grams_in_offcuts: Int,
  hottest_degrees: Int,
  thinnest_millimeters: F64,
  is_soft: Bool,
  is_sealed: Bool,
}

// The piece is rounded down and the offcuts up, so that the figures add up just as the glass does.
pub fn Figures.of(piece: Piece) -> Figures {
  Figures {
    grams_gathered: piece.gathered / 1_000_000,
    grams_in_piece: glass_in(piece.cells) / 1_000_000,
    grams_in_offcuts: piece.offcuts.sum(offcut => glass_in(offcut.cells)).ceil_div(1_000_000),
    hottest_degrees: (piece.cells.map(cell => cell.heat).max() else 0) / 10_000 * 10,
    thinnest_millimeters: F64(wall.thinnest(wall.measure(piece.cells)) * 10).round_to(1),
    is_soft: piece.cells.any(cell => cell.is_soft()),
    is_sealed: piece.is_sealed(),
  }
}

pub view Readout(figures: Figures) {
  <dl class="readout">
    <dt>"Hottest"</dt>
    <dd>
      "{figures.hottest_degrees.with_commas()} °C, " if figures.is_soft { "soft" } else { "set" }
    </dd>
    <dt>"Thinnest"</dt>
    <dd>"{figures.thinnest_millimeters.to_fixed(1)} mm"</dd>
    <dt>"Hollow"</dt>
    <dd>
      if figures.is_sealed { "sealed" } else { "open" }
    </dd>
  </dl>
  <dl class="readout">
    <dt>"Gathered"</dt>
    <dd class="weight">"{figures.grams_gathered.with_commas()} g"</dd>
    <dt>"Piece"</dt>
    <dd class="weight">"{figures.grams_in_piece.with_commas()} g"</dd>
    <dt>"Offcuts"</dt>
    <dd class="weight">"{figures.grams_in_offcuts.with_commas()} g"</dd>
  </dl>
}
