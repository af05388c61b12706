import ./bench { Bench, Hands }
import ./gaffer { Gaffer, make }
import ./glass/gather { gather }
import ./glass/samples { even_globe, globe }
import ./outline { place_on }
import ./tools { Tool }

fn globe_cut_at(keep: Size) -> Piece {
  var piece = even_globe(1000)
  piece.cut(keep)
  piece
}

// The turn serves to tell one piece from another.
fn numbered(number: Int, maker: Maker) -> Vessel {
  Vessel(even_globe(1000), Pose { at: Vec2.zero(), turn: F32(number) }, maker)
}

test "a piece is named for its shape" {
  expect Form.of(even_globe(1000)) == :flask
  expect [27, 15, 7].map(keep => Form.of(globe_cut_at(keep))) == [:vase, :bowl, :plate]
}

test "a lump and a gourd stand as a flask does" {
  form = each(Form.lump, Form.gourd)
  expect (form.angle, form.lean) == (Form.flask.angle, Form.flask.lean)
}

test "each part of a shelved piece keeps its own thickness" {
  piece = globe(_ => 1000, k => if k < 15 { 0.2 } else { 1.4 })
  var shelf = Shelf()
  shelf.add(Vessel(piece, Pose { at: Vec2.zero() }, :visitor))
  shelf.step(stage.camera(1.6), 60)

  edges = shelf.vessels[0].edges
  expect edges.size == 31 and edges[15].thickness.is_near(0.8, 0.001)
  expect edges[..15].all(edge => edge.thickness.is_near(0.2, 0.001))
  expect edges[16..].all(edge => edge.thickness.is_near(1.4, 0.001))
}

test "the gaffer never pushes a visitor's piece off the shelf" {
  var shelf = Shelf()
  for k in 0..9 {
    if k >= 7 { shelf.give_up_your_oldest() }
    shelf.add(numbered(k, :visitor))
  }

  for k in 9..12 { shelf.add(numbered(k, :gaffer)) }
  expect shelf.vessels.map(vessel => vessel.turn) == [2, 3, 4, 5, 6, 7, 8, 11]
}

test "a saved piece comes back with the same shape, thickness and color" {
  var shelf = Shelf(), restored = Shelf()
  shelf.add(Vessel(make(each(0..5), 1.0 / 15.0), Pose { at: Vec2.zero(), turn: 2 }, :visitor))
  restored.restore(json.decode<Collection>(json.encode(shelf.collection())))
  expect restored == shelf
}

// The first version to save a shelf wrote this, for a bare gather, a gourd and a plate.
pub const first_shelf: Str = embed "first_shelf.json"

test "a shelf from before there were lumps and gourds opens, and stands as it did" {
  var shelf = Shelf()
  shelf.restore(json.decode<Collection>(first_shelf))
  shelf.step(stage.camera(1.6), 60)
  expect json.encode(shelf.collection()) == first_shelf.trim()
  expect shelf.vessels.map(vessel => vessel.keepsake.form) == [:flask, :bottle, :plate]
  expect shelf.vessels.map(vessel => (vessel.placement.angle, vessel.placement.lean))
    == [(pi / 2, -0.2), (pi / 2, -0.2), (-pi / 2, 1.3)]
}

test "pieces cool, and stand apart and in view whatever the window's shape" {
  camera = stage.camera(each(0.45, 0.75, 1.0, 1.6, 2.4))
  var shelf = Shelf()
  for k in 0..8 { shelf.add(numbered(k, :gaffer)) }
  for _ in 0..150 { shelf.step(camera, 0.1) }

  expect shelf.vessels.all(vessel => vessel.edges.all(edge => edge.degrees < 30))
  boxes = shelf.vessels.map(vessel => bounds(vessel.edges, vessel.placement))
  for k, box in boxes {
    expect box.top_left.x > camera.top_left.x and box.top_left.y > camera.top_left.y
    expect box.bottom_right.x < -camera.top_left.x and box.bottom_right.y < stage.shelf_y
    if k > 0 {
      expect box.top_left.x > boxes[k - 1].bottom_right.x
        or box.bottom_right.y < boxes[k - 1].top_left.y
    }
  }
}

// ## Names for whatever is made

// The tool is held where this share of the glass is between it and the pipe.
fn work(edit bench: Bench, hands: Hands, seconds: Int, share: F32 = 0) {
  for _ in 0..seconds * 30 {
    bench.step(Hands { ..hands, aim: place_on(bench.edges(), share) }, 1.0 / 30.0)
  }
}

test "a gather that's worked without breath is a lump, until it drips off and is open" {
  set_time_limit(120s)
  var bench = Bench(gather(each(0.95, 1.05)))
  tool = each(Tool.torch, Tool.jacks, Tool.paddle)
  hands = Hands { tool, is_pressing: true, spin: each(0.0, 1.0), tilt: each(0.0, 1.0) }
  share: F32 = each(0.1, 0.5, 0.9)

  // A longer spin can stretch the hollow as far as breath does.
  for _ in 0..(if hands.spin == 1 { 5 } else { 15 }) {
    work(edit bench, hands, 1, share: share)
    expect (Form.of(bench.piece) == :lump) == bench.piece.is_sealed()
  }
}

test "a bubble of any size is a gourd once it's well pinched, but not for a dent" {
  set_time_limit(120s)
  var bench = Bench(gather(each(0.95, 1.05)))
  work(edit bench, Hands { is_blowing: true }, each(2..=5))
  (jacks, share) = (Hands { tool: :jacks, is_pressing: true }, F32(each(4..=7)) / 10)
  work(edit bench, jacks, 1, share: share)
  expect Form.of(bench.piece) is :flask | :bottle
  work(edit bench, jacks, 3, share: share)
  expect Form.of(bench.piece) == :gourd
}

test "a neck that's drawn out by hanging isn't a waist, however fine it gets" {
  set_time_limit(120s)
  var bench = Bench(gather())
  work(edit bench, Hands { is_blowing: true }, each(1, 2, 4))
  share: F32 = each(0.05, 0.15, 0.3)
  for _ in 0..15 {
    work(edit bench, Hands { tilt: 1, is_pressing: true }, 1, share: share)
    if bench.piece.is_sealed() { expect Form.of(bench.piece) is :flask | :bottle }
  }
}

test "the gaffer's pieces keep their names, from the smallest gather to the largest" {
  set_time_limit(120s)
  number = each(0..5)
  var gaffer = Gaffer(number), bench = Bench(gather(F32(each(95..=105)) / 100), withdrawn: 1)
  while not gaffer.is_done() { bench.step(gaffer.work(bench, 1.0 / 60.0), 1.0 / 60.0) }
  expect Form.of(bench.piece).name == ["plate", "bottle", "bowl", "gourd", "vase"][number]
}
