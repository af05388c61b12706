import random
import shading { vec2 }
import ./glass/cell { glass_in }
import ./glass/wall
import ./hands { Press }
import ./outline { place_on }
import ./test_helpers/benchwork { along_pipe, first_press, pressing, random_hands }
import ./tools { Tool }

fn visited() -> World {
  var world = World()
  world.heed(:setting)
  world
}

fn run(edit world: World, hands: Hands, seconds: Int) {
  for _ in 0..seconds * 30 { world.step(hands, 1.0 / 30.0) }
}

test "each offcut falls, and comes to rest on the floor" {
  var world = visited()
  run(edit world, Hands { is_blowing: true }, 3)
  for aim in [vec2(3, 2), vec2(-2, 2)] {
    run(edit world, pressing(:shears, aim: aim), 1)
    run(edit world, Hands {}, 3)
  }

  expect world.scraps.size == 2
  expect world.scraps.all(scrap => scrap.lowest().is_near(stage.floor_y, 0.2))

  // Each scrap is drawn with its own offcut's glass, at 2.5 grams to the cubic centimeter.
  for k, scrap in world.scraps {
    grams = F32(glass_in(world.bench.piece.offcuts[k].cells)) / 1e6
    expect (scrap.edges[scrap.edges.size - 1].grain * 2.5).is_near(grams, 0.01)
  }
}

test "a fresh gather has a swept floor, and isn't yet the visitor's work" {
  var world = visited()
  run(edit world, pressing(:shears, aim: vec2(-5, 2)), 1)
  expect world.scraps.size == 1
  world.gather()
  expect world.scraps.is_empty() and world.figures().grams_in_offcuts == 0
  world.hand_to_gaffer()
  expect world.shelf.vessels.size == 5
}

test "Hottest keeps falling while a piece is on show, and the other figures stay" {
  var world = visited()
  at_first = world.figures()
  world.shelve()
  var hottest = at_first.hottest_degrees
  expect world.figures().is_soft and world.figures().hottest_degrees >= hottest - 10
  while world.is_between_pieces {
    shown = world.figures()
    expect shown.hottest_degrees <= hottest and shown.is_soft == (shown.hottest_degrees >= 700)
    expect Figures { ..shown, hottest_degrees: at_first.hottest_degrees, is_soft: true } == at_first
    hottest = shown.hottest_degrees
    world.step(Hands {}, 1.0 / 60.0)
  }

  expect hottest < 300 and world.figures().hottest_degrees == 1130
}

test "left alone, the gaffer fills the shelf and carries on" {
  var world = World()
  run(edit world, Hands {}, 130)
  expect world.shelf.vessels.map(vessel => vessel.keepsake.form.name).join(" ")
    == "bottle bowl gourd vase plate bottle bowl gourd"
}

test "the gaffer shelves a piece that a visitor has walked away from" {
  var world = visited()
  run(edit world, Hands { is_blowing: true }, 2)
  run(edit world, Hands {}, 89)
  expect world.gaffer is none and world.shelf.vessels.size == 5
  run(edit world, Hands {}, 2)
  expect world.gaffer is not none and world.shelf.vessels[5].maker == :visitor
}

test "each input gives a fresh 90 seconds" {
  var world = visited()
  world.wait(80)
  world.heed(each(Input.all))
  world.wait(89)
  expect world.gaffer is none
  world.wait(2)
  expect world.gaffer is not none
}

test "a held tool or Blow stops the gaffer's wait, but not while a piece is on show" {
  is_on_show = each(false, true)
  var world = visited()
  if is_on_show { world.shelve() }
  run(edit world, each(Hands { is_blowing: true }, pressing(:torch)), 3)
  world.wait(88)
  expect (world.gaffer is not none) == is_on_show
}

test "an untouched gather isn't shelved, and no piece is shelved twice" {
  var world = visited()
  world.hand_to_gaffer()
  expect world.shelf.vessels.size == 5
  world.shelve()
  world.gather()
  world.shelve()
  expect world.shelf.vessels.size == 6
}

test "a piece that was only spun is still the visitor's work" {
  var world = visited()
  run(edit world, Hands { spin: 1 }, 2)
  world.hand_to_gaffer()
  expect world.shelf.vessels.last()?.maker == :visitor
}

fn after_tap(take world: World, hands: Hands) -> World {
  world.heed(:setting)
  world.step(hands, 1.0 / 15.0)
  world
}

fn is_saved_on_leaving(take world: World) -> Bool {
  world.hand_to_gaffer()
  world.shelf.collection().pieces.size == 1
}

test "anywhere in the room, a press is work if it tells on the glass, and not if it doesn't" {
  set_time_limit(120s)
  tool = each(
    Tool.torch,
    Tool.jacks,
    Tool.paddle,
    Tool.shears,
    Tool.punty,
    Tool.opener,
    Tool.color(:ruby),
  )

  // Color leaves no mark on set glass that it reaches, nor Open on a sealed piece, so the jacks
  // show where they do reach.
  feeler = if tool is :color(_) | :opener { Tool.jacks } else { tool }

  // This is a fresh gather, or else the bubble for the gaffer's plate.
  var world = World()
  run(edit world, Hands {}, each(0, 7))
  left_alone = after_tap(world, Hands {}).bench.piece.cells
  for x in -50..=50 by 4 {
    for y in -32..=32 by 4 {
      hands = pressing(tool, aim: vec2(F32(x), F32(y)))
      tapped = after_tap(world, hands)
      cells = after_tap(world, Hands { ..hands, tool: feeler }).bench.piece.cells
      if tool == :torch {
        // A flame has no sharp edge, so the faintest warmth may count or not.
        warmth = List.filled_by(cells.size, k => cells[k].heat - left_alone[k].heat).max() else 0
        if warmth == 0 or warmth >= 10 { expect is_saved_on_leaving(tapped) == (warmth > 0) }
      } else {
        expect is_saved_on_leaving(tapped) == (cells != left_alone)
      }
    }
  }
}

test "working the pipe is work, even with a tool pressed on the bare room" {
  stray = Hands { aim: vec2(30, -25), press: if each(false, true) { first_press } else { none } }
  world = World()
  for hands in [
    Hands { ..stray, is_blowing: true },
    Hands { ..stray, is_reheating: true },
    Hands { ..stray, spin: 0 },
    Hands { ..stray, tilt: 0.2 },
  ] {
    expect is_saved_on_leaving(after_tap(world, hands))
  }
}

// ## The visitor's pieces

// The visitor has shelved this many bubbles, each wider than the last.
fn with_bubbles(count: Int) -> World {
  var world = visited()
  for k in 1..=count {
    for _ in 0..10 * k { world.step(Hands { is_blowing: true }, 1.0 / 30.0) }
    world.shelve()
    run(edit world, Hands {}, 5)
  }

  world
}

fn widths_of_yours(world: World) -> List<F32> {
  world.shelf.vessels
    .filter(vessel => vessel.maker == :visitor)
    .filter_map(vessel => vessel.edges.map(edge => edge.radius).max())
}

test "walking away from a warmed lump doesn't cost a visitor one of their seven pieces" {
  var world = with_bubbles(7)
  before = widths_of_yours(world)
  run(edit world, pressing(:torch, aim: vec2(-5, 2)), 1)
  run(edit world, Hands {}, 95)
  expect before.size == 7 and widths_of_yours(world) == before
}

test "a visitor who makes room gives up their oldest piece, and only if they have seven" {
  count = each(6, 7)
  var world = with_bubbles(count)
  before = widths_of_yours(world)
  world.make_room()
  world.shelve()
  expect widths_of_yours(world).size == 7 and widths_of_yours(world)[..6] == before[count - 6..]
}

// ## What a piece is called

fn caption_on_shelving(hands: Hands, seconds: Int) -> Text {
  var world = visited()
  run(edit world, hands, seconds)
  world.shelve()
  world.caption()
}

test "a bare gather is a lump, even once it has hung, and a bubble is a flask" {
  expect caption_on_shelving(Hands {}, 0) == "The lump cools, and goes on the shelf."
  expect caption_on_shelving(Hands { tilt: 1 }, 9) == "The lump cools, and goes on the shelf."
  expect caption_on_shelving(Hands { is_blowing: true }, 4)
    == "The flask cools, and goes on the shelf."
}

// Lets the gaffer make and shelve a piece, in the page's own steps, and returns all that's said.
fn watch_a_piece(edit world: World) -> List<Text> {
  while world.is_between_pieces { world.step(Hands {}, 1.0 / 60.0) }
  var said = List<Text>()
  while not world.is_between_pieces {
    world.step(Hands {}, 1.0 / 60.0)
    if said.last() != world.caption() { said.push(world.caption()) }
  }

  said
}

// The wall begins on the axis, and is level to a millimeter for a radius of 2.5 cm.
fn has_flat_foot(vessel: Vessel) -> Bool {
  rings = wall.measure(vessel.keepsake.cells, vessel.edges[0].radius)
  rings[0].near.y == 0
    and rings.all(ring => ring.far.x > -0.1 and (ring.near.y >= 2.5 or ring.far.x < 0.1))
}

test "the bowl and the vase that the shelf opens with each have a closed, flat foot" {
  vessels = World().shelf.vessels
  expect vessels.filter(has_flat_foot).map(vessel => vessel.keepsake.form.name) == ["bowl", "vase"]
}

test "each of the gaffer's 35 pairings is shelved under the name that he gave it" {
  set_time_limit(240s)
  var world = World()
  for _ in 0..7 {
    for name in ["plate", "bottle", "bowl", "gourd", "vase"] {
      var said = watch_a_piece(edit world)
      expect said.pop() == "The {name} cools, and goes on the shelf."
      expect said.any(words => words.lower_ascii().contains("a {name}"))

      is_turned = name is "bowl" | "vase"
      expect has_flat_foot(world.shelf.vessels[world.shelf.vessels.size - 1]) == is_turned
      expect said.any(words => words.starts_with("The punty takes")) == is_turned
      expect said.any(words => words.starts_with("The jacks open")) == is_turned
    }
  }
}

// ## Mishaps

// The steps are a 64th of a second, so that four seconds are exactly 256 of them.
test "whatever a visitor does, the advice puts lost glass first, and set glass next" {
  set_time_limit(240s)
  fresh = visited()
  var heard = Set<Text>()
  for seed in 0..40 {
    var rng = random.new(seed), world = copy fresh, since_burst = 256, since_tear = 256
    for _ in 0..6 {
      hands = Hands { ..random_hands(edit rng), aim: place_on(world.bench.edges(), 0.7) }
      for _ in 0..rng.below(700) {
        before = copy world.bench
        world.step(hands, 1.0 / 64.0)
        piece = world.bench.piece
        is_snip = hands.tool == :shears and hands.is_pressing() and not before.hands.is_pressing()
        cuts = if is_snip and before.piece.cells.size > 4 { 1 } else { 0 }
        if piece.offcuts.size > before.piece.offcuts.size + cuts {
          if piece.offcuts.size == 1 and hands.is_blowing {
            since_burst = 0
          } else {
            since_tear = 0
          }
        }

        (since_burst, since_tear) = (since_burst + 1, since_tear + 1)
        words = world.caption().cut('.').0
        is_set = piece.cells.all(cell => cell.heat < 700_000)
        expect (words == "The bubble burst") == (since_burst < 256)
        expect (words == "The glass tore away") == (since_tear < 256 <= since_burst)
        expect (words == "Below 700 °C nothing flows")
          == (is_set and min(since_burst, since_tear) >= 256)
        heard.add(words)
      }
    }
  }

  expect heard.has("The bubble burst") and heard.has("The glass tore away")
  expect heard.has("Below 700 °C nothing flows")
}

test "a bubble that's opened by the shears is no mishap, even while Blow is held" {
  var world = visited()
  run(edit world, Hands { is_blowing: true }, 3)
  for _ in 0..120 {
    world.step(Hands { ..pressing(:shears, aim: vec2(3, 2)), is_blowing: true }, 1.0 / 30.0)
    expect world.caption() == "It's open, so your breath goes straight through. Spin it instead."
  }
}

// ## The punty

fn with_footed_bubble() -> World {
  var world = visited()
  run(edit world, Hands { is_blowing: true }, 2)
  run(edit world, pressing(:paddle, aim: along_pipe(12)), 3)
  world.step(Hands {}, 1.0 / 30.0)
  world
}

fn in_mid_transfer() -> World {
  var world = with_footed_bubble()
  run(edit world, pressing(:punty, aim: along_pipe(2)), 1)
  expect world.bench.transfer is not none
  world
}

test "what the punty leaves on the pipe drops off it, to the floor" {
  var world = with_footed_bubble()
  world.step(pressing(:punty, aim: along_pipe(2)), 1.0 / 60.0)
  expect world.scraps.size == 1 and (world.scraps[0].placement.at - vec2(-13, 2)).length() < 0.5
  run(edit world, Hands {}, 3)
  expect world.scraps[0].lowest().is_near(stage.floor_y, 0.2)
}

test "in the middle of a transfer, Gather gives a sealed gather, even with the punty still held" {
  var world = in_mid_transfer()
  world.gather()
  for _ in 0..90 {
    aim = place_on(world.bench.edges(), 0.1)
    world.step(pressing(:punty, aim: aim), 1.0 / 30.0)
    expect world.bench.piece.is_sealed() and world.bench.piece.holder == :pipe
    expect world.bench.transfer is none and world.scraps.is_empty()
  }
}

test "in the middle of a transfer, Shelve and the gaffer both shelve the turned piece" {
  var world = in_mid_transfer()
  turned = copy world.bench.piece.cells
  if each(false, true) { world.shelve() } else { world.hand_to_gaffer() }
  run(edit world, Hands {}, 5)
  expect world.shelf.collection().pieces.map(piece => piece.cells) == [turned]
  expect world.bench.piece.is_sealed() and world.bench.transfer is none
}

test "a slow screen doesn't draw a transfer out" {
  var world = in_mid_transfer()
  world.wait(1)
  expect world.bench.transfer is none
}

// ## Advice on the punty and Open

// Gives a tool the briefest tap, and returns the advice a while later.
fn advice_after_tap(edit world: World, hands: Hands, seconds: Int = 3) -> Text {
  world.step(hands, 1.0 / 30.0)
  run(edit world, Hands { ..hands, press: none }, seconds)
  world.caption()
}

test "the press that turns a piece brings no word of a mishap or a refusal, however it's held" {
  var world = with_footed_bubble()
  hands = Hands { ..pressing(:punty, aim: along_pipe(2)), is_blowing: each(false, true) }
  for _ in 0..180 {
    world.step(hands, 1.0 / 60.0)
    expect world.caption()
      == (if hands.is_blowing {
        "A punty is solid, so you can't blow through it."
      } else {
        "Now work the mouth. Reheat it, and then use Open or spin it."
      })
  }
}

test "a press that's refused says why for four seconds, even on a still pipe, if it's in reach" {
  (first, second, words) = each(
    (Tool.punty, Tool.punty, "It's already on the punty."),
    (Tool.shears, Tool.punty, "The punty needs a closed end to hold."),
    (Tool.torch, Tool.opener, "It's sealed, so cut it or use the punty first."),
  )
  sagging = "Soft glass sags when the pipe stops turning."
  var world = with_footed_bubble()
  _ = advice_after_tap(edit world, pressing(first, aim: along_pipe(7)), seconds: 2)
  expect advice_after_tap(
    edit world,
    Hands { ..pressing(second, aim: along_pipe(40)), spin: 0 },
    seconds: 1,
  ) == sagging
  expect advice_after_tap(edit world, Hands { ..pressing(second, aim: along_pipe(4)), spin: 0 })
    == words
  run(edit world, Hands { tool: second, spin: 0 }, 2)
  expect world.caption() == sagging
  run(edit world, pressing(second, aim: along_pipe(4)), 5)
  expect world.caption() == words
}

test "a refusal is forgotten once it's no longer so" {
  var world = with_footed_bubble()
  expect advice_after_tap(edit world, pressing(:opener, aim: along_pipe(7)), seconds: 1)
    .starts_with("It's sealed")
  expect advice_after_tap(edit world, pressing(:punty, aim: along_pipe(2)), seconds: 1)
    .starts_with("Now work")
  run(edit world, Hands { tool: :opener }, 1)
  expect world.caption().starts_with("Press and hold on the soft glass")
}

test "on the punty, advice about set glass comes before breath and refusals" {
  var world = visited()
  run(edit world, Hands { is_blowing: true }, 2)
  run(edit world, Hands {}, 40)
  for hands in [
    pressing(:opener, aim: along_pipe(6)),
    pressing(:punty, aim: along_pipe(2)),
    pressing(:punty, aim: along_pipe(6)),
    Hands { is_blowing: true },
  ] {
    expect advice_after_tap(edit world, hands)
      == "Below 700 °C nothing flows. Reheat it, or shelve your flask."
  }
}

test "glass that tears from the punty is told of before breath and refusals, and is no burst" {
  var world = in_mid_transfer()
  for _ in 0..900 {
    if world.bench.piece.offcuts.size > 1 { break }
    world.step(Hands { is_reheating: true, tilt: 1, is_blowing: true }, 1.0 / 30.0)
  }

  expect world.caption() == "The glass tore away."
  hands = pressing(:punty, aim: place_on(world.bench.edges(), 0.5))
  expect advice_after_tap(edit world, hands) == "The glass tore away."
}

test "a visitor can take the pipe from the gaffer in the middle of his transfer" {
  var world = World()
  while world.bench.transfer is none { world.step(Hands {}, 1.0 / 30.0) }
  world.heed(:setting)
  run(edit world, Hands {}, 2)
  expect world.bench.transfer is none and world.bench.piece.holder == :punty
  expect world.gaffer is none and not is_saved_on_leaving(world)
}

// ## Pausing

// The studio in the middle of each thing that takes time.
fn busy_studios() -> List<World> {
  var watched = World(), reheating = visited(), cut = with_footed_bubble(), burst = visited()
  run(edit watched, Hands {}, 7)
  run(edit reheating, Hands { is_reheating: true, tilt: 1 }, 1)
  cut.step(pressing(:shears, aim: along_pipe(10)), 1.0 / 30.0)
  while burst.bench.mishap is none {
    burst.step(Hands { is_blowing: true, is_reheating: true }, 1.0 / 30.0)
  }

  var on_show = copy cut
  on_show.shelve()
  run(edit on_show, Hands {}, 1)
  [watched, reheating, cut, burst, on_show, in_mid_transfer()]
}

test "whatever the hands do in a pause, the studio goes on as if there had been none" {
  set_time_limit(120s)
  var rng = random.new(each(0..3))
  for busy in busy_studios() {
    var paused = copy busy, unpaused = copy busy
    paused.heed(:pause)
    for _ in 0..20 {
      run(edit paused, random_hands(edit rng), 1)
      paused.wait(1)
      expect paused.figures() == busy.figures() and paused.bench.edges() == busy.bench.edges()
      expect paused.caption() == "Paused. Press P or Resume to go on."
    }

    // The advice goes by the tool, so the visitor picks up the one that they had.
    run(edit paused, busy.bench.hands, 1)
    paused.heed(:resume)
    for _ in 0..150 {
      paused.step(Hands {}, 1.0 / 30.0)
      unpaused.step(Hands {}, 1.0 / 30.0)
      expect paused.bench.piece == unpaused.bench.piece and paused.caption() == unpaused.caption()
      expect paused.bench.pose() == unpaused.bench.pose() and paused.scraps == unpaused.scraps
      expect paused.shelf == unpaused.shelf and paused.gaffer == unpaused.gaffer
    }
  }
}

test "a pause isn't work, and nor is a spin that never told on the glass" {
  var world = visited()
  world.heed(:pause)
  run(edit world, Hands { spin: 1, tilt: 1 }, 2)
  world.heed(:resume)
  run(edit world, Hands {}, 1)
  expect not is_saved_on_leaving(world)
}

test "a pause that's left for 90 seconds ends, and the gaffer shelves the piece as it went in" {
  var world = with_footed_bubble()
  run(edit world, Hands {}, 5)
  cells = copy world.bench.piece.cells
  world.heed(:pause)
  run(edit world, Hands {}, 89)
  expect world.is_paused and world.gaffer is none
  run(edit world, Hands {}, 2)
  expect not world.is_paused and world.gaffer is not none
  expect world.shelf.collection().pieces.map(piece => piece.cells) == [cells]
}

test "however long the gaffer has worked, he's paused for 90 seconds, and then carries on" {
  var world = World()
  run(edit world, Hands {}, 100)
  before = copy world
  world.heed(:pause)
  world.wait(89)
  expect world.is_paused
  world.wait(2)
  expect not world.is_paused and world.gaffer == before.gaffer and world.bench == before.bench
}

test "a pause doesn't run out while a tool or Blow is held down" {
  var world = visited()
  world.heed(:pause)
  run(edit world, each(Hands { is_blowing: true }, pressing(:torch)), 100)
  expect world.is_paused
}

test "the shears cut once after a pause if their press is new, and not if it was held through" {
  (is_new, paused_seconds) = (each(false, true), each(0, 1))
  var world = with_footed_bubble()
  run(edit world, pressing(:torch, aim: along_pipe(10)), 1)
  world.heed(:pause)
  run(edit world, pressing(:shears, aim: along_pipe(10)), paused_seconds)
  expect world.bench.piece.is_sealed()

  hands = Hands {
    ..pressing(:shears, aim: along_pipe(10)),
    press: Press { ..first_press, number: if is_new { 1 } else { 0 } },
  }

  world.heed(:resume)
  run(edit world, hands, 1)
  expect world.bench.piece.offcuts.size == (if is_new { 1 } else { 0 })
}

test "if the window changes shape in a pause, the shelf follows it and the piece on show stays" {
  var world = visited()
  world.shelve()
  run(edit world, Hands {}, 1)
  var unpaused = copy world
  on_show = copy world.shelf.vessels[5]
  world.heed(:pause)
  world.resize(0.5)
  unpaused.resize(0.5)
  unpaused.wait(60)
  expect world.shelf.vessels[5] == on_show
  for k in 0..5 {
    expect (world.shelf.vessels[k].placement.at - unpaused.shelf.vessels[k].placement.at).length()
      < 0.01
  }
}
