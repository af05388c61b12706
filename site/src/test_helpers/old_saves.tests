// Shelves that earlier versions of the page saved, which must still open.

// The first version to save a shelf wrote this, for a bare gather, a gourd and a plate.
pub const shelf_before_lumps_and_gourds: Str =
  embed "../../old_saves_for_tests/shelf_before_lumps_and_gourds.json"

// The last version without a punty wrote this, for a bowl, a gourd and a plate.
pub const shelf_before_the_punty: Str =
  embed "../../old_saves_for_tests/shelf_before_the_punty.json"
