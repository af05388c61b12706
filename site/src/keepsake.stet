// What's saved in the browser. saved/, at the project's top, records its layout, which has to go on
// reading the shelves that visitors already have.
import json { Json }
import ./form { Form }
import ./glass/cell { Cell }
import ./glass/wall { Holder }

// A piece as it came off its holder. `turn` is how far that had turned, which shows in a droop.
pub data Keepsake { form: Form, cells: List<Cell>, turn: F32, holder: Holder = :pipe }
  where cells.size >= 1

// A piece from the pipe is saved just as it was before there was a punty.
pub Keepsake is Json { omits_defaults = true }

// The visitor's pieces, from the oldest, as they're kept from one visit to the next.
pub data Collection { pieces: List<Keepsake> = [] } where pieces.size <= 7

pub Collection is Json
