import shading { vec2 }

fn run(edit world: World, hands: Hands, seconds: Int) {
  for _ in 0..seconds * 30 { world.step(hands, 1.0 / 30.0) }
}

test "each offcut falls, and comes to rest on the floor" {
  var world = World()
  run(edit world, Hands { is_blowing: true }, 3)
  for aim in [vec2(3, 2), vec2(-2, 2)] {
    run(edit world, Hands { tool: :shears, aim, is_pressing: true }, 1)
    run(edit world, Hands {}, 3)
  }

  expect world.scraps.size == 2
  expect world.scraps.all(scrap => scrap.lowest().is_near(stage.floor_y, 0.2))
}
