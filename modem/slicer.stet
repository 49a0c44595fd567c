// Finds the nearest point of each subset to what each survivor heard, and so the cost of its four
// branches. A subset is one or two places in every 4x4 tile, so each axis can be searched by
// itself.
part proofs/prices

import ./code { state_count, input_count }
import ./grid { Rate }
import ./scores { Branches, cost_step }

// Distances are in 64ths of a cell.
const cell_width = 64
const tile_width = 4 * cell_width

// A sample that's further outside the grid than this is moved in, so that one click can't outweigh
// the symbols around it. That's also what limits a branch's cost.
const overshoot = 3 * cell_width
const max_miss = overshoot + 3 * cell_width

// A place on one axis, measured from the grid's center.
pub type Place = i32 where -(1 << 20) <= it <= 1 << 20

// How many tiles wide the grid is.
pub type Tiles = i32 where 1 <= it <= 4

// Which of a tile's four columns or rows to search.
type Offset = i32 where 0 <= it < 4

// A column or a row of the grid, and how far a place is from the nearest one with a given offset.
type ColumnOrRow = i32 where 0 <= it < 16
type Miss = i32 where 0 <= it <= max_miss

// The part of a Branch that comes from each axis.
type Across = i32 where 0 <= it <= max_miss * max_miss * cost_step + 0x0f
type Up = i32 where 0 <= it <= max_miss * max_miss * cost_step + 0xf0

pub fn tiles_of(rate: Rate) -> Tiles { i32(rate.side / 4) }

pub inline fn price_branches(
  x: [Place; state_count],
  y: [Place; state_count],
  tiles: Tiles,
  is_checkerboard: Bool,
) -> Branches {
  claim every s in 0..state_count {
    every input in 0..input_count {
      result[input][s] == price(x[s], y[s], s % 2, input, tiles, is_checkerboard)
    }
  }

  // A state's check bit moves its four subsets one cell across, or diagonally on a checkerboard.
  // Moving the offsets with it makes the sums below the same in every lane.
  var across: [[Across; state_count]; 4] = [[0; state_count]; 4]
  var up: [[Up; state_count]; 4] = [[0; state_count]; 4]
  for offset in 0..4 {
    for s in 0..state_count {
      check = i32(s) & 1  // This is code.check_bit(s), in a form that becomes a constant vector.
      rise = if is_checkerboard { check } else { 0 }
      (x_miss, column) = nearest(x[s], (i32(offset) + check) & 3, tiles)
      (y_miss, row) = nearest(y[s], (i32(offset) + rise) & 3, tiles)
      across[offset][s] = x_miss * x_miss * cost_step + column
      up[offset][s] = y_miss * y_miss * cost_step + 16 * row
    }
  }

  // These are the places of subsets 0, 2, 4 and 6 in the pictures in grid.stet.
  var branches: Branches = [[0; state_count]; input_count]
  if is_checkerboard {
    for s in 0..state_count {
      branches[0][s] = across[0][s] + up[0][s]
      branches[1][s] = across[2][s] + up[0][s]
      branches[2][s] = across[2][s] + up[2][s]
      branches[3][s] = across[0][s] + up[2][s]
    }
  } else {
    for s in 0..state_count {
      branches[0][s] = min(across[0][s] + up[0][s], across[2][s] + up[2][s])
      branches[1][s] = min(across[1][s] + up[1][s], across[3][s] + up[3][s])
      branches[2][s] = min(across[2][s] + up[0][s], across[0][s] + up[2][s])
      branches[3][s] = min(across[3][s] + up[1][s], across[1][s] + up[3][s])
    }
  }

  branches
}

// Finds the nearest of the columns or rows that have this offset in their tile. Returns how far
// the place is from it, and its number. A tie goes to the lower one, as it does between branches.
inline fn nearest(place: Place, offset: Offset, tiles: Tiles) -> (Miss, ColumnOrRow) {
  edge = tiles * (tile_width / 2) - cell_width / 2
  from_first = min(max(place, -edge - overshoot), edge + overshoot) + (edge - offset * cell_width)
  tile = min(max((from_first + (tile_width / 2 - 1)) >> 8, 0), tiles - 1)
  (i32((from_first - tile * tile_width).abs()), 4 * tile + offset)
}
