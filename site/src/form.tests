import ./bench { Bench }
import ./gaffer { Gaffer, make }
import ./glass/gather { gather }
import ./glass/samples { even_globe }
import ./hands { Hands }
import ./test_helpers/benchwork { footed_bubble, hold, long_step, on_punty, pressing }
import ./test_helpers/shapes { turned }
import ./tools { Tool }

fn globe_cut_at(keep: Size) -> Piece {
  var piece = even_globe(1000)
  piece.cut(keep)
  piece
}

test "a piece is named for its shape" {
  expect Form.of(even_globe(1000)) == :flask
  expect [27, 15, 7].map(keep => Form.of(globe_cut_at(keep))) == [:vase, :bowl, :plate]
}

test "a lump and a gourd stand as a flask does" {
  form = each(Form.lump, Form.gourd)
  expect (form.angle, form.lean) == (Form.flask.angle, Form.flask.lean)
}

test "a gather that's worked without breath is a lump, until it drips off and is open" {
  set_time_limit(120s)
  var bench = Bench(gather(each(0.95, 1.05)))
  tool = each(Tool.torch, Tool.jacks, Tool.paddle)
  hands = Hands { ..pressing(tool), spin: each(0.0, 1.0), tilt: each(0.0, 1.0) }
  share: F32 = each(0.1, 0.5, 0.9)

  // A longer spin can stretch the hollow as far as breath does.
  for _ in 0..(if hands.spin == 1 { 5 } else { 15 }) {
    hold(edit bench, hands, 1, share: share, step: long_step)
    expect (Form.of(bench.piece) == :lump) == bench.piece.is_sealed()
  }
}

test "a bubble of any size is a gourd once it's well pinched, but not for a dent" {
  set_time_limit(120s)
  var bench = Bench(gather(each(0.95, 1.05)))
  hold(edit bench, Hands { is_blowing: true }, F32(each(2..=5)), step: long_step)
  (jacks, share) = (pressing(:jacks), F32(each(4..=7)) / 10)
  hold(edit bench, jacks, 1, share: share, step: long_step)
  expect Form.of(bench.piece) is :flask | :bottle
  hold(edit bench, jacks, 3, share: share, step: long_step)
  expect Form.of(bench.piece) == :gourd
}

test "a neck that's drawn out by hanging isn't a waist, however fine it gets" {
  set_time_limit(120s)
  var bench = Bench(gather())
  hold(edit bench, Hands { is_blowing: true }, F32(each(1, 2, 4)), step: long_step)
  share: F32 = each(0.05, 0.15, 0.3)
  for _ in 0..15 {
    hold(edit bench, Hands { ..pressing(:torch), tilt: 1 }, 1, share: share, step: long_step)
    if bench.piece.is_sealed() { expect Form.of(bench.piece) is :flask | :bottle }
  }
}

test "the gaffer's pieces keep their names, from the smallest gather to the largest" {
  set_time_limit(120s)
  number = each(0..5)
  var gaffer = Gaffer(number), bench = Bench(gather(F32(each(95..=105)) / 100), withdrawn: 1)
  while not gaffer.is_done() { bench.step(gaffer.work(bench, 1.0 / 60.0), 1.0 / 60.0) }
  expect Form.of(bench.piece).name == ["plate", "bottle", "bowl", "gourd", "vase"][number]
}

// ## From the punty

test "a piece from the punty takes the first name that fits its mouth and its length" {
  // Each is 20 cm wide.
  for (mouth, length, name) in [
    (9.9, 6.0, "flask"), (9.9, 25.9, "flask"), (9.9, 26.1, "bottle"),
    (10.0, 6.5, "plate"), (10.0, 6.7, "bowl"), (10.0, 16.9, "bowl"), (10.0, 17.1, "vase"),
    (17.9, 12.1, "bowl"), (17.9, 23.9, "vase"),
    (18.0, 11.9, "bowl"), (18.0, 12.0, "cup"), (18.0, 24.0, "cup"), (18.0, 24.1, "vase"),
    (20.0, 6.5, "plate"), (20.0, 18.0, "cup"),
  ] {
    expect Form.of(turned([(0, 10), (4, 10), (F32(length), F32(mouth) / 2)])).name == name
  }
}

test "a flared lip isn't a gourd's bulge, even if its edge curls in" {
  neck: List<(F32, F32)> = [(0, 10), (12, 10), (16, 1.5), (27, 1.5)]
  expect Form.of(turned(neck + [(29, 4.5)])) == :bottle
  expect Form.of(turned(neck + [(29, 4.5), (29.5, 4.2)])) == :bottle
  expect Form.of(turned(neck + [(29, 4.5), (31, 3.5)])) == :gourd
  expect Form.of(turned(neck + [(29, 4.5), (31, 1.5), (33, 4.9)])) == :gourd
  expect Form.of(turned(neck + [(29, 2.4), (31, 1.5), (33, 4.9)])) == :bottle
}

test "a footed bubble is a flask if it's broken at 2 cm, a bowl at 7, and a plate once it's spun" {
  bubble = footed_bubble(size: each(0.95, 1.0, 1.05))
  expect Form.of(on_punty(bubble, 2).piece) == :flask
  expect Form.of(on_punty(bubble, 7).piece) == :bowl

  var bench = on_punty(bubble, 4)
  hold(edit bench, Hands { is_reheating: true }, 3)
  hold(edit bench, Hands { spin: 1 }, 8)
  expect Form.of(bench.piece) == :plate
}

test "a lump, a bottle and a gourd keep their names on the punty" {
  var piece = each(gather(), make(1, 1.0 / 15.0), make(3, 1.0 / 15.0))
  form = Form.of(piece)
  piece.transfer(4)
  expect Form.of(piece) == form
}
