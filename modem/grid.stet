// The grids of signal points, and how they're divided into subsets.
//
// A label names a point. Its lowest three bits pick one of eight subsets, and the rest pick a point
// in that subset. Each bit, from the lowest up, halves the points and doubles the squared distance
// between those that are left (Ungerboeck's set partitioning). Every 4x4 tile has these subsets:
//
//   full grid    checkerboard
//   3 6 7 2      . 7 . 5
//   4 5 0 1      6 . 4 .
//   7 2 3 6      . 1 . 3
//   0 1 4 5      0 . 2 .
import ./signal { Sample }

// Each symbol carries `bits` of data and one check bit, so a grid has 2^(bits + 1) points. They
// fill a square that's `side` cells wide, or just its black cells if it's a checkerboard. `unit` is
// half the width of a cell on the wire, and brings each grid to the same power.
pub table Rate | bits: Int | side: Int | is_checkerboard: Bool | unit: Int {
  qam8         | 2         | 4         | true                  | 1295
  qam16        | 3         | 4         | false                 | 1295
  qam32        | 4         | 8         | true                  | 632
  qam64        | 5         | 8         | false                 | 632
  qam128       | 6         | 16        | true                  | 314
  qam256       | 7         | 16        | false                 | 314
}

// A cell's column is in its low four bits, and its row is in the high four.
pub type Cell = u8

pub fn column(cell: Cell) -> Int { Int(cell) % 16 }
pub fn row(cell: Cell) -> Int { Int(cell) / 16 }

// Returns the cell that a label names. A checkerboard is the half of a full grid whose labels are
// even, and a small grid is a corner of the largest.
pub fn cell_of(rate: Rate, label: u8) -> Cell {
  place(if rate.is_checkerboard { label <<% 1 } else { label })
}

pub fn label_of(rate: Rate, cell: Cell) -> u8 {
  label = labels[cell]
  if rate.is_checkerboard { label >> 1 } else { label }
}

// Returns the sample that's sent for a label. The grid is centered on zero.
pub fn sample_of(rate: Rate, label: u8) -> Sample {
  require is_label(rate, label)

  cell = cell_of(rate, label)
  Sample {
    i: i16((2 * column(cell) + 1 - rate.side) * rate.unit),
    q: i16((2 * row(cell) + 1 - rate.side) * rate.unit),
  }
}

// The low four bits step by (1, 0), (1, 1), (2, 0) and (2, 2), wrapping around inside a tile. The
// high four pick the tile.
fn place(label: u8) -> Cell {
  x = (bit(label, 0) + bit(label, 1) + 2 * bit(label, 2) + 2 * bit(label, 3)) & 3
  y = bit(label, 1) + 2 * bit(label, 3)
  tile_x = bit(label, 4) + 2 * bit(label, 6)
  tile_y = bit(label, 5) + 2 * bit(label, 7)
  (y + 4 * tile_y) * 16 + x + 4 * tile_x
}

fn bit(label: u8, position: Int) -> u8 {
  require 0 <= position < 8

  (label >> position) & 1
}

const labels: [u8; 256] = invert_place()

fn invert_place() -> [u8; 256] {
  var inverse = [u8(0); 256]
  for label in 0..256 { inverse[place(u8(label))] = u8(label) }
  inverse
}

pub fn is_label(rate: Rate, label: u8) -> Bool { Int(label) < 2 << rate.bits }

// Where a label's point is, in units from the grid's center.
pub spec fn x_of(rate: Rate, label: u8) -> Int { 2 * column(cell_of(rate, label)) + 1 - rate.side }
pub spec fn y_of(rate: Rate, label: u8) -> Int { 2 * row(cell_of(rate, label)) + 1 - rate.side }

// Each label has a cell of its own on the grid, from which it can be read back.
pub proof fn labels_read_back(rate: Rate, label: u8) {
  require is_label(rate, label)

  claim column(cell_of(rate, label)) < rate.side and row(cell_of(rate, label)) < rate.side
  claim label_of(rate, cell_of(rate, label)) == label
}

// Two points of one subset are at least two cells apart on both axes, or four apart on one. So
// their squared distance is at least 8 cells, where neighbors on a full grid are at 1.
pub proof fn subsets_are_well_spaced(rate: Rate, a: u8, b: u8) {
  require is_label(rate, a), is_label(rate, b), a != b, a % 8 == b % 8

  spec across = (column(cell_of(rate, a)) - column(cell_of(rate, b))).abs()
  spec up = (row(cell_of(rate, a)) - row(cell_of(rate, b))).abs()
  claim across >= 4 or up >= 4 or (not rate.is_checkerboard and across >= 2 and up >= 2)
}
