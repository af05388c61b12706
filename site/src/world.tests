import shading { vec2 }
import ./glass/cell { glass_in }

fn visited() -> World {
  var world = World()
  world.hand_to_visitor()
  world
}

fn run(edit world: World, hands: Hands, seconds: Int) {
  for _ in 0..seconds * 30 { world.step(hands, 1.0 / 30.0) }
}

test "each offcut falls, and comes to rest on the floor" {
  var world = visited()
  run(edit world, Hands { is_blowing: true }, 3)
  for aim in [vec2(3, 2), vec2(-2, 2)] {
    run(edit world, Hands { tool: :shears, aim, is_pressing: true }, 1)
    run(edit world, Hands {}, 3)
  }

  expect world.scraps.size == 2
  expect world.scraps.all(scrap => scrap.lowest().is_near(stage.floor_y, 0.2))

  // Each scrap is drawn with its own offcut's glass, at 2.5 grams to the cubic centimeter.
  for k, scrap in world.scraps {
    grams = F32(glass_in(world.bench.piece.offcuts[k].cells)) / 1e6
    expect (scrap.edges[scrap.edges.size - 1].grain * 2.5).is_near(grams, 0.01)
  }
}

test "a fresh gather has a swept floor, and isn't yet the visitor's work" {
  var world = visited()
  run(edit world, Hands { tool: :shears, aim: vec2(-5, 2), is_pressing: true }, 1)
  expect world.scraps.size == 1
  world.start_over()
  expect world.scraps.is_empty() and world.figures().grams_in_offcuts == 0
  world.hand_to_gaffer()
  expect world.shelf.vessels.size == 5
}

test "left alone, the gaffer fills the shelf and carries on" {
  var world = World()
  run(edit world, Hands {}, 130)
  expect world.shelf.vessels.map(vessel => vessel.keepsake.form.name).join(" ")
    == "bottle bowl bottle vase plate bottle bowl bottle"
}

test "the gaffer shelves a piece that a visitor has walked away from" {
  var world = visited()
  run(edit world, Hands { is_blowing: true }, 2)
  run(edit world, Hands {}, 89)
  expect world.gaffer is none and world.shelf.vessels.size == 5
  run(edit world, Hands {}, 2)
  expect world.gaffer is not none and world.shelf.vessels[5].maker == :visitor
}

test "an untouched gather isn't shelved, and no piece is shelved twice" {
  var world = visited()
  world.hand_to_gaffer()
  expect world.shelf.vessels.size == 5
  world.finish()
  world.start_over()
  world.finish()
  expect world.shelf.vessels.size == 6
}

test "a piece that was only spun is still the visitor's work" {
  var world = visited()
  run(edit world, Hands { spin: 1 }, 2)
  world.hand_to_gaffer()
  expect world.shelf.vessels.last()?.maker == :visitor
}

// ## The visitor's pieces

// The visitor has shelved this many bubbles, each wider than the last.
fn with_bubbles(count: Int) -> World {
  var world = visited()
  for k in 1..=count {
    for _ in 0..10 * k { world.step(Hands { is_blowing: true }, 1.0 / 30.0) }
    world.finish()
    run(edit world, Hands {}, 5)
  }

  world
}

fn widths_of_yours(world: World) -> List<F32> {
  world.shelf.vessels
    .filter(vessel => vessel.maker == :visitor)
    .filter_map(vessel => vessel.edges.map(edge => edge.radius).max())
}

test "walking away from a warmed lump doesn't cost a visitor one of their seven pieces" {
  var world = with_bubbles(7)
  before = widths_of_yours(world)
  run(edit world, Hands { aim: vec2(-5, 2), is_pressing: true }, 1)
  run(edit world, Hands {}, 95)
  expect before.size == 7 and widths_of_yours(world) == before
}

test "a visitor who makes room gives up their oldest piece, and only if they have seven" {
  count = each(6, 7)
  var world = with_bubbles(count)
  before = widths_of_yours(world)
  world.make_room()
  world.finish()
  expect widths_of_yours(world).size == 7 and widths_of_yours(world)[..6] == before[count - 6..]
}
