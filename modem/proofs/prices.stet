// Why a sample that's right on a point picks out that point's branch.
part of slicer

// What one lane of `price_branches` works out.
pub spec fn price(
  x: Place,
  y: Place,
  check: Int,
  input: code.Input,
  tiles: Tiles,
  is_checkerboard: Bool,
) -> Int {
  require 0 <= check <= 1

  if is_checkerboard {
    match input {
      0 => price_at(x, y, check, check, tiles)
      1 => price_at(x, y, 2 + check, check, tiles)
      2 => price_at(x, y, 2 + check, 2 + check, tiles)
      else => price_at(x, y, check, 2 + check, tiles)
    }
  } else {
    min(
      price_at(x, y, input + check, input % 2, tiles),
      price_at(x, y, input + 2 + check, input % 2 + 2, tiles),
    )
  }
}

spec fn price_at(x: Place, y: Place, across: Int, up: Int, tiles: Tiles) -> Int {
  require across >= 0, up >= 0

  (x_miss, column) = nearest(x, i32(across % 4), tiles)
  (y_miss, row) = nearest(y, i32(up % 4), tiles)
  Int(x_miss * x_miss * cost_step + column) + Int(y_miss * y_miss * cost_step + 16 * row)
}

// A sample that's right on a point costs nothing on the branch that sends it, and something on the
// state's other three.
pub proof fn a_point_costs_nothing(rate: Rate, label: u8, x: Place, y: Place, input: code.Input) {
  require grid.is_label(rate, label)
  require x == 32 * grid.x_of(rate, label), y == 32 * grid.y_of(rate, label)

  spec cost = price(x, y, Int(label) % 2, input, tiles_of(rate), rate.is_checkerboard)
  claim if input == Int(label) / 2 % 4 {
    cost == grid.cell_of(rate, label)
  } else {
    cost >= cost_step
  }

  spec cell = grid.cell_of(rate, label)
  spec check = Int(label) % 2
  label_gives_offsets(rate, label, input)
  prove every across in 0..8 {
    every up in 0..4 {
      if is_at(cell, across, up) {
        price_at(x, y, across, up, tiles_of(rate)) == cell
      } else {
        price_at(x, y, across, up, tiles_of(rate)) >= cost_step
      }
    }
  } by {
    only_its_own_offsets_are_free(rate, label, x, y, across, up)
  }
}

spec fn is_at(cell: grid.Cell, across: Int, up: Int) -> Bool {
  grid.column(cell) % 4 == across % 4 and grid.row(cell) % 4 == up % 4
}

// The offsets that `price` tries for an input are those of its subset.
proof fn label_gives_offsets(rate: Rate, label: u8, input: code.Input) {
  require grid.is_label(rate, label)

  spec cell = grid.cell_of(rate, label)
  spec check = Int(label) % 2
  claim (input == Int(label) / 2 % 4)
    == if rate.is_checkerboard {
      match input {
        0 => is_at(cell, check, check)
        1 => is_at(cell, 2 + check, check)
        2 => is_at(cell, 2 + check, 2 + check)
        else => is_at(cell, check, 2 + check)
      }
    } else {
      is_at(cell, input + check, input % 2) or is_at(cell, input + 2 + check, input % 2 + 2)
    }
}

proof fn only_its_own_offsets_are_free(
  rate: Rate,
  label: u8,
  x: Place,
  y: Place,
  across: Int,
  up: Int,
) {
  require grid.is_label(rate, label), across >= 0, up >= 0
  require x == 32 * grid.x_of(rate, label), y == 32 * grid.y_of(rate, label)

  spec cell = grid.cell_of(rate, label)
  spec cost = price_at(x, y, across, up, tiles_of(rate))
  claim if is_at(cell, across, up) { cost == cell } else { cost >= cost_step }

  // Each axis is searched by itself.
  a_column_or_row_is_nearest_to_itself(x, grid.column(cell), i32(across % 4), tiles_of(rate))
  a_column_or_row_is_nearest_to_itself(y, grid.row(cell), i32(up % 4), tiles_of(rate))
}

proof fn a_column_or_row_is_nearest_to_itself(
  place: Place,
  number: Int,
  offset: Offset,
  tiles: Tiles,
) {
  require 0 <= number < 4 * tiles, place == 32 * (2 * number + 1 - 4 * tiles)

  spec found = nearest(place, offset, tiles)
  claim if number % 4 == offset {
    found.0 == 0 and found.1 == number
  } else {
    found.0 * found.0 >= 1
  }
}
