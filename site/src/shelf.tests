import json
import math { pi }
import shading { Vec2 }
import ./gaffer { make }
import ./glass/samples { even_globe, globe }
import ./outline { Pose, bounds }
import ./test_helpers/old_saves { shelf_before_lumps_and_gourds, shelf_before_the_punty }
import ./test_helpers/shapes { turned }

// The turn serves to tell one piece from another.
fn numbered(number: Int, maker: Maker) -> Vessel {
  Vessel.from_bench(even_globe(1000), Pose { at: Vec2.zero(), turn: F32(number) }, maker)
}

test "each part of a shelved piece keeps its own thickness" {
  piece = globe(_ => 1000, k => if k < 15 { 0.2 } else { 1.4 })
  var shelf = Shelf()
  shelf.add(Vessel.from_bench(piece, Pose { at: Vec2.zero() }, :visitor))
  shelf.step(stage.camera(1.6), 60)

  edges = shelf.vessels[0].edges
  expect edges.size == 31 and edges[15].thickness.is_near(0.8, 0.001)
  expect edges[..15].all(edge => edge.thickness.is_near(0.2, 0.001))
  expect edges[16..].all(edge => edge.thickness.is_near(1.4, 0.001))
}

test "the gaffer never pushes a visitor's piece off the shelf" {
  var shelf = Shelf()
  for k in 0..9 {
    if k >= 7 { shelf.give_up_your_oldest() }
    shelf.add(numbered(k, :visitor))
  }

  for k in 9..12 { shelf.add(numbered(k, :gaffer)) }
  expect shelf.vessels.map(vessel => vessel.turn) == [2, 3, 4, 5, 6, 7, 8, 11]
}

test "pieces cool, and stand apart and in view whatever the window's shape" {
  camera = stage.camera(each(0.45, 0.75, 1.0, 1.6, 2.4))
  var shelf = Shelf()
  for k in 0..8 { shelf.add(numbered(k, :gaffer)) }
  for _ in 0..150 { shelf.step(camera, 0.1) }

  expect shelf.vessels.all(vessel => vessel.edges.all(edge => edge.degrees < 30))
  boxes = shelf.vessels.map(vessel => bounds(vessel.edges, vessel.placement))
  for k, box in boxes {
    expect box.top_left.x > camera.top_left.x and box.top_left.y > camera.top_left.y
    expect box.bottom_right.x < -camera.top_left.x and box.bottom_right.y < stage.shelf_y
    if k > 0 {
      expect box.top_left.x > boxes[k - 1].bottom_right.x
        or box.bottom_right.y < boxes[k - 1].top_left.y
    }
  }
}

// ## Saving

test "a saved piece comes back with the same shape, thickness and color" {
  var shelf = Shelf(), restored = Shelf()
  shelf.add(
    Vessel.from_bench(make(each(0..5), 1.0 / 15.0), Pose { at: Vec2.zero(), turn: 2 }, :visitor)
  )
  restored.restore(json.decode<Collection>(json.encode(shelf.collection())))
  expect restored == shelf
}

test "a piece from the punty stands on its closed base, before and after it's saved" {
  (mouth, length) =
    each((F32(2), F32(12)), (F32(2), F32(30)), (F32(7), F32(20)), (F32(10), F32(14)))
  var shelf = Shelf(), restored = Shelf()
  shelf.add(
    Vessel.from_bench(
      turned([(0, 10), (4, 10), (length, mouth)]),
      Pose { at: Vec2.zero() },
      :visitor,
    )
  )
  restored.restore(json.decode<Collection>(json.encode(shelf.collection())))
  expect restored == shelf

  restored.step(stage.camera(1.6), 60)
  vessel = restored.vessels[0]
  heights = vessel.edges.map(edge => -vessel.placement.place(edge.center).y)
  expect vessel.edges[0].radius == 0 and vessel.placement.lean > 0
  expect heights[0].is_near(-stage.shelf_y, 3) and heights[3] > heights[0] + 5
}

test "a shelf from before there were lumps and gourds opens, and stands as it did" {
  var shelf = Shelf()
  shelf.restore(json.decode<Collection>(shelf_before_lumps_and_gourds))
  shelf.step(stage.camera(1.6), 60)
  expect json.encode(shelf.collection()) == shelf_before_lumps_and_gourds.trim()
  expect shelf.vessels.map(vessel => vessel.keepsake.form) == [:flask, :bottle, :plate]
  expect shelf.vessels.map(vessel => (vessel.placement.angle, vessel.placement.lean))
    == [(pi / 2, -0.2), (pi / 2, -0.2), (-pi / 2, 1.3)]
}

test "a shelf from before the punty opens, with each piece on its neck or its tip as it was" {
  var shelf = Shelf()
  shelf.restore(json.decode<Collection>(shelf_before_the_punty))
  shelf.step(stage.camera(1.6), 60)
  expect json.encode(shelf.collection()) == shelf_before_the_punty.trim()
  expect shelf.vessels.map(vessel => vessel.keepsake.form) == [:bowl, :gourd, :plate]
  expect shelf.vessels.map(vessel => (vessel.placement.angle, vessel.placement.lean))
    == [(-pi / 2, 0.35), (pi / 2, -0.2), (-pi / 2, 1.3)]
  expect shelf.vessels.all(vessel => vessel.edges[0].radius == 1.35)
}
