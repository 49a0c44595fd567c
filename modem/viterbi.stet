// A Viterbi search in which each surviving path cancels its own echoes (per-survivor processing).
//
// The echoes in a sample depend on the points that were sent before it, which aren't known yet. But
// each survivor is a guess at those points, so it subtracts the echoes that it would have caused.
//
// As in scores.stet, each state's survivor is one lane of a vector.
part proofs/true_path

import ./block
import ./channel { Channel, Echo, EchoPart, Inverse, clean, echo_unity, inverse_unity }
import ./code { State, state_count }
import ./grid { Rate, Cell }
import ./scores { Path, Scores }
import ./signal { Sample, max_echo_delay }
import ./slicer { Place, Tiles }

// A distance from the grid's center, in its units. No point is past 15, but this range follows from
// the types alone, which keeps run-time checks out of the search.
type Coordinate = i32 where -15 <= it <= 31

// A point's two Coordinates, as the low and high halves of a number, so that one
// instruction multiplies both by an echo and adds the products.
type Point = i32 where -15 <= i16.wrap(it) <= 31 and -15 <= i16.wrap(it >> 16) <= 31

// Each survivor's last few points, newest first. Silence is 0.
type History = [[Point; state_count]; max_echo_delay]

// What a point's x and y add to one axis of a later sample, in 4096ths of a unit.
data Weights { x: EchoPart, y: EchoPart }

// For each symbol, the best path into each state.
type Traceback = [[Path; state_count]; block.symbol_count]

// Returns the bytes of the block that these symbols most likely hold. See `search` for `ignored`.
pub fn decode(
  rate: Rate,
  channel: Channel,
  symbols: [Sample],
  ignored: Size? = none,
) -> block.Bytes {
  require symbols.size == block.symbol_count

  // A block that crosses a clean wire comes back exactly.
  spec is_clean = ignored is none and channel == clean
  claim every sent: block.Bytes {
    if is_clean and block.is_sent_as(rate, sent, symbols) { result == sent }
  }

  cells = search(rate, channel, symbols, ignored)
  bytes = block.read_cells(rate, cells)
  prove every sent: block.Bytes {
    if is_clean and block.is_sent_as(rate, sent, symbols) { bytes == sent }
  } by {
    a_clean_wire_is_noiseless(rate, sent, symbols)
    block.cells_read_back(rate, sent, cells)
  }

  bytes
}

// Returns the cells of the surviving path that fits a block's samples best. The sample at `ignored`
// counts for nothing, and the code has to tell what was sent there.
pub simd fn search(
  rate: Rate,
  channel: Channel,
  samples: [Sample],
  ignored: Size? = none,
) -> [Cell; block.symbol_count] {
  require samples.size == block.symbol_count
  claim never allocates
  claim terminates

  // Without noise it finds the cells that were sent, through any echoes that it has been told of.
  claim every bytes: block.Bytes {
    if ignored is none and is_noiseless(rate, channel, bytes, samples) {
      block.are_cells_of(rate, bytes, result)
    }
  }

  tiles = slicer.tiles_of(rate)

  // This takes a sample to 4096ths of the grid's unit, with 16 more bits to spare.
  scale = (echo_unity << 16) / inverse_unity
  (re, im) = (channel.inverse.re * scale / rate.unit, channel.inverse.im * scale / rate.unit)

  var across = [Weights { x: 0, y: 0 }; max_echo_delay]
  var up = [Weights { x: 0, y: 0 }; max_echo_delay]
  for k, echo in channel.echoes {
    across[k] = Weights { x: echo.re, y: -echo.im }
    up[k] = Weights { x: echo.im, y: echo.re }
  }

  var paths = Scores.new()
  var history: History = [[0; state_count]; max_echo_delay]
  var traceback: Traceback = [[0; state_count]; block.symbol_count]
  for at, sample in samples {
    invariant every bytes: block.Bytes {
      if ignored is none and is_noiseless(rate, channel, bytes, samples) {
        is_on_track(rate, bytes, at, paths, history) and has_the_path(rate, bytes, at, traceback)
      }
    }

    spec paths_before = paths
    spec history_before = history
    x = cancel_echoes((Int(sample.i) * re - Int(sample.q) * im) >> 16, history, across)
    y = cancel_echoes((Int(sample.i) * im + Int(sample.q) * re) >> 16, history, up)
    var branches = slicer.price_branches(x, y, tiles, rate.is_checkerboard)
    if ignored == at { branches = scores.without_costs(branches) }
    survivors = paths.advance(branches)
    follow(edit history, survivors, tiles)
    traceback[at] = survivors

    prove every bytes: block.Bytes {
      if ignored is none and is_noiseless(rate, channel, bytes, samples) {
        is_on_track(rate, bytes, at + 1, paths, history)
          and has_the_path(rate, bytes, at + 1, traceback)
      }
    } by {
      echoes_cancel(rate, channel, bytes, at, sample, history_before, across, up, x, y)
      true_path_wins(rate, bytes, at, x, y, branches, paths_before, paths, survivors)
      history_keeps_up(rate, bytes, at, history_before, survivors, history)
    }
  }

  prove every bytes: block.Bytes {
    if ignored is none and is_noiseless(rate, channel, bytes, samples) {
      every at in 0..=block.symbol_count {
        state_traced(traceback, at) == block.state_before(rate, bytes, at)
      }
    }
  } by {
    tracing_follows_the_path(rate, bytes, traceback, 0)
  }

  trace_back(traceback)
}

// Returns where each survivor would have heard a sample on one axis, had there been no echoes.
inline fn cancel_echoes(
  heard: Int,
  history: History,
  weights: [Weights; max_echo_delay],
) -> [Place; state_count] {
  claim every s in 0..state_count { result[s] == place_heard(heard, history, s, weights) }

  // No echoes can add up to this much, so a sample that's louder is far off the grid either way.
  limited = i32(heard.clamp(-(1 << 24), 1 << 24))

  var places: [Place; state_count] = [0; state_count]
  for s in 0..state_count {
    invariant every done in 0..s { places[done] == place_heard(heard, history, done, weights) }

    var rest = limited + 64  // This rounds the shift below to the nearest.

    // The newest point is the last to be known, so it goes last.
    for k in reverse 0..max_echo_delay {
      invariant rest.abs() <= (1 << 25) + (max_echo_delay - k) * (1 << 21)
      invariant rest == limited + 64 - echoes_in(history, s, weights, k)

      (x, y) = (i16.wrap(history[k][s]), i16.wrap(history[k][s] >> 16))
      rest -= i32(x) * i32(weights[k].x) + i32(y) * i32(weights[k].y)
    }

    places[s] = rest >> 7  // A cell is two units wide.
  }

  places
}

// Gives each survivor the history of the one that it grew from, and adds its own guess.
inline fn follow(edit history: History, survivors: [Path; state_count], tiles: Tiles) {
  claim follows(old history, survivors, tiles, history)

  for k in reverse 1..max_echo_delay {
    invariant every j in 0..k { history[j] == (old history)[j] }
    invariant every j in k..max_echo_delay {
      every s in 0..state_count {
        history[j][s] == (old history)[j - 1][scores.state_left(survivors[s])]
      }
    }

    newer = history[k - 1]
    for s in 0..state_count { history[k][s] = newer[scores.state_left(survivors[s])] }
  }

  for s in 0..state_count {
    x = 2 * (survivors[s] & 15) + 1 - 4 * tiles
    y = 2 * ((survivors[s] >> 4) & 15) + 1 - 4 * tiles
    history[0][s] = pack(x, y)
  }
}

fn pack(x: Coordinate, y: Coordinate) -> Point { y * 0x1_0000 + (x & 0xffff) }

// Follows the best path back from state 0, where the sender ends every block.
fn trace_back(traceback: Traceback) -> [Cell; block.symbol_count] {
  claim every at in 0..block.symbol_count { result[at] == cell_traced(traceback, at) }

  var cells = [u8(0); block.symbol_count], state: State = 0
  for at in reverse 0..block.symbol_count {
    cells[at] = scores.cell_guessed(traceback[at][state])
    state = scores.state_left(traceback[at][state])
  }

  cells
}

// These samples are the block that holds these bytes, as a wire with this gain and these echoes
// would deliver it if it had no noise.
pub spec fn is_noiseless(
  rate: Rate,
  channel: Channel,
  bytes: block.Bytes,
  samples: [Sample],
) -> Bool {
  samples.size == block.symbol_count
    and every at in 0..block.symbol_count { is_on_target(rate, channel, bytes, at, samples[at]) }
}

// Once the wire's gain is undone, the sample is its point plus the echoes of the earlier ones, to
// within a 128th of a cell. That leaves room for rounding. All of this is in 4096ths of a unit.
spec fn is_on_target(
  rate: Rate,
  channel: Channel,
  bytes: block.Bytes,
  at: Int,
  sample: Sample,
) -> Bool {
  (x, y) = without_gain(rate, channel.inverse, sample)
  (sent_x, sent_y) = point_sent(rate, bytes, at)
  (echo_x, echo_y) = echoes_at(rate, channel, bytes, at, 0)
  -64 <= x - 4096 * sent_x - echo_x < 64 and -64 <= y - 4096 * sent_y - echo_y < 64
}

spec fn without_gain(rate: Rate, inverse: Inverse, sample: Sample) -> (Int, Int) {
  (re, im) = (inverse.re * 512 / rate.unit, inverse.im * 512 / rate.unit)
  ((sample.i * re - sample.q * im) >> 16, (sample.i * im + sample.q * re) >> 16)
}

// There's silence before a block.
spec fn point_sent(rate: Rate, bytes: block.Bytes, at: Int) -> (Int, Int) {
  claim -15 <= result.0 <= 15 and -15 <= result.1 <= 15 by {
    if at >= 0 {
      grid.labels_read_back(rate, block.label_sent(rate, bytes, at))
    }
  }

  if at < 0 { return (0, 0) }
  label = block.label_sent(rate, bytes, at)
  (grid.x_of(rate, label), grid.y_of(rate, label))
}

// What the echoes from index k onward add to a sample.
spec fn echoes_at(rate: Rate, channel: Channel, bytes: block.Bytes, at: Int, k: Int) -> (Int, Int) {
  require 0 <= k <= max_echo_delay
  decreases max_echo_delay - k
  claim result.0.abs() <= (max_echo_delay - k) << 20
    and result.1.abs() <= (max_echo_delay - k) << 20

  if k == max_echo_delay { return (0, 0) }
  (x, y) = point_sent(rate, bytes, at - k - 1)
  (later_x, later_y) = echoes_at(rate, channel, bytes, at, k + 1)
  (echo_x, echo_y) = times(x, y, channel.echoes[k])
  (echo_x + later_x, echo_y + later_y)
}

spec fn times(x: Int, y: Int, echo: Echo) -> (Int, Int) {
  opaque

  claim if x.abs() <= 15 and y.abs() <= 15 {
    result.0.abs() <= 1 << 20 and result.1.abs() <= 1 << 20
  }

  (x * echo.re - y * echo.im, x * echo.im + y * echo.re)
}

// A wire that changes nothing delivers every block without noise.
pub proof fn a_clean_wire_is_noiseless(rate: Rate, bytes: block.Bytes, samples: [Sample]) {
  require block.carries(rate, bytes, samples)

  claim is_noiseless(rate, clean, bytes, samples)

  prove every at in 0..block.symbol_count { is_on_target(rate, clean, bytes, at, samples[at]) } by {
    a_clean_wire_has_no_echoes(rate, bytes, at, 0)
  }
}
