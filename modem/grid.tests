import ./signal

// Draws the subsets of the first tile, with its top row first.
fn tile(rate: Rate) -> List<Text> {
  var rows = List.filled(4, List.filled(4, Text(".")))
  for label in 0..2 << rate.bits {
    cell = cell_of(rate, u8(label))
    rows[3 - row(cell)][column(cell)] = "{label % 8}"
  }

  rows.map(marks => marks.join(" "))
}

test "the subsets are laid out as the picture shows" {
  expect tile(:qam16) == ["3 6 7 2", "4 5 0 1", "7 2 3 6", "0 1 4 5"]
  expect tile(:qam8) == [". 7 . 5", "6 . 4 .", ". 1 . 3", "0 . 2 ."]
}

test "every grid is centered, and has the same power to within 1%" {
  rate = each(Rate.all)
  points = List.filled_by(2 << rate.bits, label => sample_of(rate, u8(label)))
  expect points.sum(point => Int(point.i)) == 0 and points.sum(point => Int(point.q)) == 0

  power = points.sum(point => Int(point.i).pow(2) + Int(point.q).pow(2)) / points.size
  expect (power - signal.level.pow(2)).abs() * 100 < power
}
