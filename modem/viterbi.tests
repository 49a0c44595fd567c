import random

// The plain version. Each survivor keeps its whole path and its true total, and tries every point.
data Survivor { total: Int, cells: List<Cell> }

fn plain_search(rate: Rate, channel: Channel, samples: [Sample]) -> List<Cell> {
  var survivors =
    List.filled_by(8, s => Survivor { total: if s == 0 { 0 } else { 294_912 }, cells: [] })
  for sample in samples {
    // The total, the state before and the cell of the best path into each state.
    var best = [(Int.max_value(), 0, u8(0)); 8]
    for from, survivor in survivors {
      (x, y) = plain_place(rate, channel, sample, survivor.cells)
      for value in 0..1 << rate.bits {
        cell = grid.cell_of(rate, u8(2 * value + from % 2))
        (px, py) = coordinates(rate, cell)
        path = (survivor.total + (x - 32 * px).pow(2) + (y - 32 * py).pow(2), from, cell)
        to = code.next_state(from, value % 4)
        if path < best[to] { best[to] = path }
      }
    }

    survivors =
      best.map(((total, from, cell)) => Survivor { total, cells: survivors[from].cells + [cell] })
  }

  survivors[0].cells
}

// Where a sample lies once a path's echoes are taken out, in 32nds of a unit.
fn plain_place(rate: Rate, channel: Channel, sample: Sample, path: [Cell]) -> (Int, Int) {
  (re, im) = (channel.inverse.re * 512 / rate.unit, channel.inverse.im * 512 / rate.unit)
  var x = (re * sample.i - im * sample.q).floor_div(65_536).clamp(-(1 << 24), 1 << 24)
  var y = (im * sample.i + re * sample.q).floor_div(65_536).clamp(-(1 << 24), 1 << 24)
  for delay in 1..=min(15, path.size) {
    (px, py) = coordinates(rate, path[path.size - delay])
    echo = channel.echoes[delay - 1]
    x -= px * echo.re - py * echo.im
    y -= px * echo.im + py * echo.re
  }

  limit = 32 * (rate.side - 1) + 192
  ((x + 64).floor_div(128).clamp(-limit, limit), (y + 64).floor_div(128).clamp(-limit, limit))
}

fn coordinates(rate: Rate, cell: Cell) -> (Int, Int) {
  (2 * grid.column(cell) + 1 - rate.side, 2 * grid.row(cell) + 1 - rate.side)
}

fn any_bytes(edit rng: random.Rng) -> block.Bytes {
  var bytes = [u8(0); block.max_capacity]
  bytes.copy_from(rng.bytes(block.max_capacity))
  bytes
}

fn any_echoes(edit rng: random.Rng) -> Channel {
  var channel = clean
  for edit echo in channel.echoes {
    echo = Echo { re: i16(rng.between(-1000, 1000)), im: i16(rng.between(-1000, 1000)) }
  }

  channel
}

fn with_echoes(sent: [Sample], channel: Channel) -> List<Sample> {
  List.filled_by(block.symbol_count, at => {
    var i = Int(sent[at].i) * 4096, q = Int(sent[at].q) * 4096
    for k in 0..min(max_echo_delay, at) {
      (earlier, echo) = (sent[at - k - 1], channel.echoes[k])
      i += Int(earlier.i) * echo.re - Int(earlier.q) * echo.im
      q += Int(earlier.i) * echo.im + Int(earlier.q) * echo.re
    }

    Sample { i: i16(i / 4096), q: i16(q / 4096) }
  })
}

fn reads_back(rate: Rate, channel: Channel, heard: [Sample], bytes: block.Bytes) -> Bool {
  size = block.capacity(rate)
  decode(rate, channel, heard)[..size] == bytes[..size]
}

test "a block comes back exactly through echoes that are known" (rate: Rate, seed: u64) {
  var rng = random.new(seed)
  bytes = any_bytes(edit rng)
  channel = any_echoes(edit rng)
  expect reads_back(rate, channel, with_echoes(block.modulate(rate, bytes), channel), bytes)
}

test "a symbol that's pushed onto its neighbor is corrected, at either end of a block too" {
  rate = each(Rate.all)
  at = each(0, 1, 100, 255, 256, 257)
  var rng = random.new(at)
  bytes = any_bytes(edit rng)
  channel = any_echoes(edit rng)
  var heard = with_echoes(block.modulate(rate, bytes), channel)
  heard[at].i += i16(2 * rate.unit)
  if rate.is_checkerboard { heard[at].q += i16(2 * rate.unit) }
  expect reads_back(rate, channel, heard, bytes)
}

test "on the sparsest grid, the code makes up for a sample that's ignored" (
  at: u8,
  click: Sample,
  seed: u64,
) {
  var rng = random.new(seed)
  bytes = any_bytes(edit rng)
  channel = any_echoes(edit rng)
  var heard = with_echoes(block.modulate(:qam8, bytes), channel)
  heard[at] = click
  expect decode(:qam8, channel, heard, ignored: at)[..64] == bytes[..64]
}

test "the search agrees with the plain one in noise" (rate: Rate, seed: u64) {
  set_time_limit(120s)
  var rng = random.new(seed)
  channel = any_echoes(edit rng)
  var heard = with_echoes(block.modulate(rate, any_bytes(edit rng)), channel)
  noise = rng.between(1, 2 * rate.unit)
  for edit sample in heard {
    sample.i += i16(rng.between(-noise, noise))
    sample.q += i16(rng.between(-noise, noise))
  }

  expect search(rate, channel, heard)[..] == plain_search(rate, channel, heard)
}

test "the search agrees with the plain one on any channel and samples" (
  rate: Rate,
  channel: Channel,
  samples: [Sample; block.symbol_count],
) {
  set_time_limit(120s)
  expect search(rate, channel, samples)[..] == plain_search(rate, channel, samples)
}
