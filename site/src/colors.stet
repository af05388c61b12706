// The colors that hot glass can be rolled in.
import shading { Rgb, rgb }
import ./glass/cell { Stain }

// A dye is the light that the color takes away. The swatch is how its button looks.
pub table Color | label: Str  | swatch: Literal | dye: Rgb {
  ruby          | "Ruby"      | "#e0274a"       | rgb(0.08, 4.2, 3)
  amber         | "Amber"     | "#f7b020"       | rgb(0.02, 0.9, 4.6)
  emerald       | "Emerald"   | "#35b550"       | rgb(3.2, 0.35, 2.9)
  turquoise     | "Turquoise" | "#18c0cc"       | rgb(4.4, 0.45, 0.3)
  cobalt        | "Cobalt"    | "#2d56f0"       | rgb(4.6, 2.9, 0.08)
  violet        | "Violet"    | "#9a45dd"       | rgb(1.3, 4, 0.35)
  lace          | "Lace"      | "#f4efe6"       | rgb(0, 0, 0)
}

// A dye takes the place of the one that was there, but lace lies over it.
pub fn Color.over(self, stain: Stain) -> Stain {
  if self == :lace { Stain { ..stain, lace: 1 } } else { Stain { ..stain, dye: @dye } }
}
