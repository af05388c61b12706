import ./form { Form }
import ./glass/samples { reach_of, width_of }

test "each recipe makes what it's meant to, in color" {
  number = each(0..15)
  forms: List<Form> = [:plate, :bottle, :bowl, :gourd, :vase]
  piece = make(number, each(1.0 / 60.0, 1.0 / 15.0))
  expect Form.of(piece) == forms[number % 5]
  expect piece.offcuts.size <= 1
  expect piece.cells.count(cell => cell.stain.dye != shading.black) > piece.cells.size / 2
}

test "an opened bubble spins out into a wide, flat plate" {
  plate = make(0, 1.0 / 60.0)
  expect width_of(plate) > 15 and reach_of(plate) < 8
}
