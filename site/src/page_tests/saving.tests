// The visitors' pieces, from one visit or tab to the next.
import json
import shading { vec2 }
import test_tabs { BrowserTab, TestColor, wait }
import ../keepsake { Collection }
import ../stage
import ../test_helpers/old_saves { shelf_before_lumps_and_gourds, shelf_before_the_punty }
import ../test_helpers/tabs {
  blow_for, color_at, is_gaffer_at_work, is_open, let_pass, look, neck, open_page, open_studio,
  saved_pieces, shelve_gathers, use_tool, with_footed_bubble,
}

with test_tabs

test "a shelved piece is still there after a reload" {
  set_time_limit(480s)
  tab = open_studio()
  use_tool(tab, "Emerald", vec2(-6, -3), 1s)
  blow_for(tab, 3s)
  tab.click("Shelve")
  tab.reload()
  look(tab)
  band = color_at(tab, vec2(40, -23.5))
  expect band.g > band.r + 80
}

test "a piece that's left in the middle of a transfer is saved, and comes back as it was" {
  set_time_limit(480s)
  tab = with_footed_bubble()
  use_tool(tab, "Punty", neck, 0s)
  wait(200ms)
  tab.set_frame_rate(1)
  wait(100s)
  pieces = saved_pieces(tab)
  expect is_gaffer_at_work(tab) and not is_open(tab)
  expect pieces.map(piece => (piece.form.name, piece.holder.name)) == [("flask", "punty")]

  // Shelving another saves what the page has read back.
  tab.reload()
  shelve_gathers(tab, 1)
  expect saved_pieces(tab).size == 2 and saved_pieces(tab)[..1] == pieces
}

fn has_band(tab: BrowserTab, slot: Int, is_its_color: fn(TestColor) -> Bool) -> Bool {
  foot = stage.slot(slot, stage.slot_count, stage.camera(1.6)).foot
  List.filled_by(10, k => foot - vec2(0, F32(k + 2))).any(at => is_its_color(color_at(tab, at)))
}

test "the next visit has every piece, however it was shelved and in whichever tab" {
  set_time_limit(960s)
  (one, other) = (open_studio(), open_studio())
  use_tool(one, "Ruby", vec2(-6, -3), 1s)
  use_tool(other, "Emerald", vec2(-6, -3), 1s)
  one.click("Shelve")
  other.click("Watch the gaffer")
  other.close()
  let_pass(one, 5s)
  use_tool(one, "Cobalt", vec2(-6, -3), 1s)
  let_pass(one, 92s)
  one.close()

  next = open_page()
  look(next)
  expect has_band(next, 5, color => color.r > color.g + 60)
  expect has_band(next, 6, color => color.g > color.b + 60 and color.g > color.r + 60)
  expect has_band(next, 7, color => color.b > color.g + 60)
}

test "a tab that slept through another's shelving doesn't write over it" {
  set_time_limit(480s)
  tab = open_studio()
  shelve_gathers(tab, 1)
  one_piece = tab.stored(:local, "shelf")
  tab.store(:local, "shelf", none)
  tab.hide()
  tab.store(:local, "shelf", one_piece, is_heard: false)
  tab.show()
  shelve_gathers(tab, 1)
  expect saved_pieces(tab).size == 2
}

// ## Old and damaged shelves

test "the studio still opens if what was saved is damaged, and leaves that alone" {
  set_time_limit(480s)
  damaged = `{"pieces":[{"form":"bowl","cells":[],"turn":0}]}`
  tab = open_page()
  tab.store(:local, "shelf", damaged)
  tab.reload()
  let_pass(tab, 7s)
  expect tab.is_visible("A plate begins as a bubble.") and tab.stored(:local, "shelf") == damaged
}

test "a shelf that an earlier version saved is kept as it was, and can be added to" {
  set_time_limit(480s)
  old_shelf = each(shelf_before_lumps_and_gourds, shelf_before_the_punty)
  tab = open_page()
  tab.store(:local, "shelf", old_shelf)
  tab.reload()
  shelve_gathers(tab, 1)
  pieces = saved_pieces(tab)
  expect pieces.size == 4 and pieces[..3] == json.decode<Collection>(old_shelf).pieces
}
