// Shows the figures beside the piece.
import ./figures { Figures }

pub view Readout(figures: Figures) {
  <dl class="readout">
    <dt>"Hottest"</dt>
    <dd>
      "{figures.hottest_degrees.with_commas()} °C, " if figures.is_soft { "soft" } else { "set" }
    </dd>
    <dt>"Thinnest"</dt>
    <dd>"{figures.thinnest_millimeters.to_fixed(1)} mm"</dd>
    <dt>"Hollow"</dt>
    <dd>
      if figures.is_sealed { "sealed" } else { "open" }
    </dd>
  </dl>
  <dl class="readout">
    <dt>"Gathered"</dt>
    <dd class="weight">"{figures.grams_gathered.with_commas()} g"</dd>
    <dt>"Piece"</dt>
    <dd class="weight">"{figures.grams_in_piece.with_commas()} g"</dd>
    <dt>"Offcuts"</dt>
    <dd class="weight">"{figures.grams_in_offcuts.with_commas()} g"</dd>
  </dl>
}
