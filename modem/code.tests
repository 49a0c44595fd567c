import ./grid { Rate }

// The smallest squared distance, in cells, between a point of one subset and a point of another.
fn subset_distance(rate: Rate, a: Int, b: Int) -> Int {
  var least = 1000
  for first in a..2 << rate.bits by 8 {
    for second in b..2 << rate.bits by 8 {
      (p, q) = (grid.cell_of(rate, u8(first)), grid.cell_of(rate, u8(second)))
      distance = (grid.column(p) - grid.column(q)).pow(2) + (grid.row(p) - grid.row(q)).pow(2)
      least = min(least, distance)
    }
  }

  least
}

// The smallest squared distance between two paths that take different subsets and then meet again.
fn free_distance(rate: Rate) -> Int {
  gaps = List.filled_by(64, pair => subset_distance(rate, pair / 8, pair % 8))

  // For each pair of states, the least distance between two paths that have parted and end there.
  var apart = [[1000; state_count]; state_count]
  for _ in 0..8 {
    for pair in 0..64 {
      for inputs in 0..16 {
        (a, b, x, y) = (pair / 8, pair % 8, inputs / 4, inputs % 4)
        if a == b and x == y { continue }
        so_far = if a == b { 0 } else { apart[a][b] }
        total = so_far + gaps[8 * (2 * x + check_bit(a)) + 2 * y + check_bit(b)]
        edit best = apart[next_state(a, x)][next_state(b, y)]
        best = min(best, total)
      }
    }
  }

  List.filled_by(state_count, state => apart[state][state]).min() else panic("there are states")
}

test "paths are five times as far apart as neighboring points, in squared distance" {
  rate = each(Rate.all)
  expect free_distance(rate) == if rate.is_checkerboard { 10 } else { 5 }
}
