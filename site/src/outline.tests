import math { pi }
import shading { vec2 }
import ./glass/cell { Shape }
import ./glass/samples { even_globe }

test "a hanging globe's outline is a circle below the pipe" {
  edges =
    outline(even_globe(900).cells, Pose { at: vec2(3, -10), angle: pi / 2 }, wall.collar_radius)
  center = vec2(3, -2.115)
  for edge in edges {
    expect (edge.place(1, 1) - center).length().is_near(8.5, 0.02)
    expect (edge.place(-1, -1) - center).length().is_near(7.5, 0.02)
    expect edge.gap_to(center).is_near(7.5, 0.02)
  }
}

test "a droop goes round with the pipe" {
  shape = Shape { radius: 2, run: 10, bend: vec2(0.1, 0) }
  cells = [Cell { glass: 1_000_000, heat: 0, shape }]
  expect outline(cells, Pose { at: Vec2.zero() }, 2)[1].center.y.is_near(1, 0.01)
  expect outline(cells, Pose { at: Vec2.zero(), turn: pi }, 2)[1].center.y.is_near(-1, 0.01)
}

test "a globe on the punty is the same circle, and its base is closed" {
  var piece = even_globe(900)
  piece.transfer(4)
  edges = outline(piece.cells, Pose { at: Vec2.zero() }, piece.holder.base_radius)
  expect edges[0].place(1, 1) == edges[0].place(-1, 1)
  for edge in edges[..26] {
    expect (edge.place(1, 1) - vec2(8, 0)).length().is_near(8.5, 0.02)
    expect (edge.place(-1, -1) - vec2(8, 0)).length().is_near(7.5, 0.02)
  }
}
