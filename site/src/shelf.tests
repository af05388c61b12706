import ./bench { Bench }
import ./gaffer { Gaffer, make }
import ./glass/cell { Shape }
import ./glass/gather { gather }
import ./glass/samples { even_globe, globe }
import ./hands { Hands }
import ./test_helpers/benchwork { footed_bubble, hold, long_step, on_punty, pressing }
import ./tools { Tool }

fn globe_cut_at(keep: Size) -> Piece {
  var piece = even_globe(1000)
  piece.cut(keep)
  piece
}

// The turn serves to tell one piece from another.
fn numbered(number: Int, maker: Maker) -> Vessel {
  Vessel(even_globe(1000), Pose { at: Vec2.zero(), turn: F32(number) }, maker)
}

test "a piece is named for its shape" {
  expect Form.of(even_globe(1000)) == :flask
  expect [27, 15, 7].map(keep => Form.of(globe_cut_at(keep))) == [:vase, :bowl, :plate]
}

test "a lump and a gourd stand as a flask does" {
  form = each(Form.lump, Form.gourd)
  expect (form.angle, form.lean) == (Form.flask.angle, Form.flask.lean)
}

test "each part of a shelved piece keeps its own thickness" {
  piece = globe(_ => 1000, k => if k < 15 { 0.2 } else { 1.4 })
  var shelf = Shelf()
  shelf.add(Vessel(piece, Pose { at: Vec2.zero() }, :visitor))
  shelf.step(stage.camera(1.6), 60)

  edges = shelf.vessels[0].edges
  expect edges.size == 31 and edges[15].thickness.is_near(0.8, 0.001)
  expect edges[..15].all(edge => edge.thickness.is_near(0.2, 0.001))
  expect edges[16..].all(edge => edge.thickness.is_near(1.4, 0.001))
}

test "the gaffer never pushes a visitor's piece off the shelf" {
  var shelf = Shelf()
  for k in 0..9 {
    if k >= 7 { shelf.give_up_your_oldest() }
    shelf.add(numbered(k, :visitor))
  }

  for k in 9..12 { shelf.add(numbered(k, :gaffer)) }
  expect shelf.vessels.map(vessel => vessel.turn) == [2, 3, 4, 5, 6, 7, 8, 11]
}

test "a saved piece comes back with the same shape, thickness and color" {
  var shelf = Shelf(), restored = Shelf()
  shelf.add(Vessel(make(each(0..5), 1.0 / 15.0), Pose { at: Vec2.zero(), turn: 2 }, :visitor))
  restored.restore(json.decode<Collection>(json.encode(shelf.collection())))
  expect restored == shelf
}

// The first version to save a shelf wrote this, for a bare gather, a gourd and a plate.
pub const first_shelf: Str = embed "first_shelf.json"

test "a shelf from before there were lumps and gourds opens, and stands as it did" {
  var shelf = Shelf()
  shelf.restore(json.decode<Collection>(first_shelf))
  shelf.step(stage.camera(1.6), 60)
  expect json.encode(shelf.collection()) == first_shelf.trim()
  expect shelf.vessels.map(vessel => vessel.keepsake.form) == [:flask, :bottle, :plate]
  expect shelf.vessels.map(vessel => (vessel.placement.angle, vessel.placement.lean))
    == [(pi / 2, -0.2), (pi / 2, -0.2), (-pi / 2, 1.3)]
}

// The last version without a punty wrote this, for a bowl, a gourd and a plate.
pub const second_shelf: Str = embed "second_shelf.json"

test "a shelf from before the punty opens, with each piece on its neck or its tip as it was" {
  var shelf = Shelf()
  shelf.restore(json.decode<Collection>(second_shelf))
  shelf.step(stage.camera(1.6), 60)
  expect json.encode(shelf.collection()) == second_shelf.trim()
  expect shelf.vessels.map(vessel => vessel.keepsake.form) == [:bowl, :gourd, :plate]
  expect shelf.vessels.map(vessel => (vessel.placement.angle, vessel.placement.lean))
    == [(-pi / 2, 0.35), (pi / 2, -0.2), (-pi / 2, 1.3)]
  expect shelf.vessels.all(vessel => vessel.edges[0].radius == 1.35)
}

test "pieces cool, and stand apart and in view whatever the window's shape" {
  camera = stage.camera(each(0.45, 0.75, 1.0, 1.6, 2.4))
  var shelf = Shelf()
  for k in 0..8 { shelf.add(numbered(k, :gaffer)) }
  for _ in 0..150 { shelf.step(camera, 0.1) }

  expect shelf.vessels.all(vessel => vessel.edges.all(edge => edge.degrees < 30))
  boxes = shelf.vessels.map(vessel => bounds(vessel.edges, vessel.placement))
  for k, box in boxes {
    expect box.top_left.x > camera.top_left.x and box.top_left.y > camera.top_left.y
    expect box.bottom_right.x < -camera.top_left.x and box.bottom_right.y < stage.shelf_y
    if k > 0 {
      expect box.top_left.x > boxes[k - 1].bottom_right.x
        or box.bottom_right.y < boxes[k - 1].top_left.y
    }
  }
}

// ## Names for whatever is made

test "a gather that's worked without breath is a lump, until it drips off and is open" {
  set_time_limit(120s)
  var bench = Bench(gather(each(0.95, 1.05)))
  tool = each(Tool.torch, Tool.jacks, Tool.paddle)
  hands = Hands { ..pressing(tool), spin: each(0.0, 1.0), tilt: each(0.0, 1.0) }
  share: F32 = each(0.1, 0.5, 0.9)

  // A longer spin can stretch the hollow as far as breath does.
  for _ in 0..(if hands.spin == 1 { 5 } else { 15 }) {
    hold(edit bench, hands, 1, share: share, step: long_step)
    expect (Form.of(bench.piece) == :lump) == bench.piece.is_sealed()
  }
}

test "a bubble of any size is a gourd once it's well pinched, but not for a dent" {
  set_time_limit(120s)
  var bench = Bench(gather(each(0.95, 1.05)))
  hold(edit bench, Hands { is_blowing: true }, F32(each(2..=5)), step: long_step)
  (jacks, share) = (pressing(:jacks), F32(each(4..=7)) / 10)
  hold(edit bench, jacks, 1, share: share, step: long_step)
  expect Form.of(bench.piece) is :flask | :bottle
  hold(edit bench, jacks, 3, share: share, step: long_step)
  expect Form.of(bench.piece) == :gourd
}

test "a neck that's drawn out by hanging isn't a waist, however fine it gets" {
  set_time_limit(120s)
  var bench = Bench(gather())
  hold(edit bench, Hands { is_blowing: true }, F32(each(1, 2, 4)), step: long_step)
  share: F32 = each(0.05, 0.15, 0.3)
  for _ in 0..15 {
    hold(edit bench, Hands { ..pressing(:torch), tilt: 1 }, 1, share: share, step: long_step)
    if bench.piece.is_sealed() { expect Form.of(bench.piece) is :flask | :bottle }
  }
}

test "the gaffer's pieces keep their names, from the smallest gather to the largest" {
  set_time_limit(120s)
  number = each(0..5)
  var gaffer = Gaffer(number), bench = Bench(gather(F32(each(95..=105)) / 100), withdrawn: 1)
  while not gaffer.is_done() { bench.step(gaffer.work(bench, 1.0 / 60.0), 1.0 / 60.0) }
  expect Form.of(bench.piece).name == ["plate", "bottle", "bowl", "gourd", "vase"][number]
}

// ## From the punty

// A piece on the punty, whose edges are at these lengths and radii from its base.
fn turned(edges: [(F32, F32)], thickness: F32 = 0.3) -> Piece {
  var cells = List<Cell>(), near = vec2(0, 0)
  for (x, y) in edges + [(F32(40), wall.collar_radius), (F32(41), wall.collar_radius)] {
    volume = wall.area_between(near, vec2(x, y)) * thickness
    glass = (volume * wall.micrograms_per_cc).to_int_clamped()
    cells.insert(0, Cell { glass, heat: 0, shape: Shape { radius: near.y, run: x - near.x } })
    near = vec2(x, y)
  }

  var piece = Piece(cells)
  piece.transfer(2)
  piece
}

test "a piece from the punty takes the first name that fits its mouth and its length" {
  // Each is 20 cm wide.
  for (mouth, length, name) in [
    (9.9, 6.0, "flask"), (9.9, 25.9, "flask"), (9.9, 26.1, "bottle"),
    (10.0, 6.5, "plate"), (10.0, 6.7, "bowl"), (10.0, 16.9, "bowl"), (10.0, 17.1, "vase"),
    (17.9, 12.1, "bowl"), (17.9, 23.9, "vase"),
    (18.0, 11.9, "bowl"), (18.0, 12.0, "cup"), (18.0, 24.0, "cup"), (18.0, 24.1, "vase"),
    (20.0, 6.5, "plate"), (20.0, 18.0, "cup"),
  ] {
    expect Form.of(turned([(0, 10), (4, 10), (F32(length), F32(mouth) / 2)])).name == name
  }
}

test "a flared lip isn't a gourd's bulge, even if its edge curls in" {
  neck: List<(F32, F32)> = [(0, 10), (12, 10), (16, 1.5), (27, 1.5)]
  expect Form.of(turned(neck + [(29, 4.5)])) == :bottle
  expect Form.of(turned(neck + [(29, 4.5), (29.5, 4.2)])) == :bottle
  expect Form.of(turned(neck + [(29, 4.5), (31, 3.5)])) == :gourd
  expect Form.of(turned(neck + [(29, 4.5), (31, 1.5), (33, 4.9)])) == :gourd
  expect Form.of(turned(neck + [(29, 2.4), (31, 1.5), (33, 4.9)])) == :bottle
}

test "a footed bubble is a flask if it's broken at 2 cm, a bowl at 7, and a plate once it's spun" {
  bubble = footed_bubble(size: each(0.95, 1.0, 1.05))
  expect Form.of(on_punty(bubble, 2).piece) == :flask
  expect Form.of(on_punty(bubble, 7).piece) == :bowl

  var bench = on_punty(bubble, 4)
  hold(edit bench, Hands { is_reheating: true }, 3)
  hold(edit bench, Hands { spin: 1 }, 8)
  expect Form.of(bench.piece) == :plate
}

test "a lump, a bottle and a gourd keep their names on the punty" {
  var piece = each(gather(), make(1, 1.0 / 15.0), make(3, 1.0 / 15.0))
  form = Form.of(piece)
  piece.transfer(4)
  expect Form.of(piece) == form
}

test "a piece from the punty stands on its closed base, before and after it's saved" {
  (mouth, length) =
    each((F32(2), F32(12)), (F32(2), F32(30)), (F32(7), F32(20)), (F32(10), F32(14)))
  var shelf = Shelf(), restored = Shelf()
  shelf.add(Vessel(turned([(0, 10), (4, 10), (length, mouth)]), Pose { at: Vec2.zero() }, :visitor))
  restored.restore(json.decode<Collection>(json.encode(shelf.collection())))
  expect restored == shelf

  restored.step(stage.camera(1.6), 60)
  vessel = restored.vessels[0]
  heights = vessel.edges.map(edge => -vessel.placement.place(edge.center).y)
  expect vessel.edges[0].radius == 0 and vessel.placement.lean > 0
  expect heights[0].is_near(-stage.shelf_y, 3) and heights[3] > heights[0] + 5
}
