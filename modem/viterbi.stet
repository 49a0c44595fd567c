// A Viterbi search in which each surviving path cancels its own echoes (per-survivor processing).
//
// The echoes in a sample depend on the points that were sent before it, which aren't known yet. But
// each survivor is a guess at those points, so it subtracts the echoes that it would have caused.
//
// As in scores.stet, each state's survivor is one lane of a vector.
import ./block
import ./channel { Channel, EchoPart }
import ./code { State, state_count }
import ./grid { Rate, Cell }
import ./scores { Path, Scores }
import ./signal { Sample, max_echo_delay }
import ./slicer { Place, Tiles }

// A distance from the grid's center, in its units. No point is past 15, but this range follows from
// the types alone, which keeps run-time checks out of the search.
type Coordinate = i32 where -15 <= it <= 31

// A point's two Coordinates, as the low and high halves of a number, so that one
// instruction multiplies both by an echo and adds the products.
type Point = i32 where -15 <= i16.wrap(it) <= 31 and -15 <= i16.wrap(it >> 16) <= 31

// Each survivor's last few points, newest first. Silence is 0.
type History = [[Point; state_count]; max_echo_delay]

// What a point's x and y add to one axis of a later sample, in 4096ths of a unit.
data Weights { x: EchoPart, y: EchoPart }

// For each symbol, the best path into each state.
type Traceback = [[Path; state_count]; block.symbol_count]

// Returns the cells of the surviving path that fits a block's samples best.
pub simd fn search(rate: Rate, line: Channel, samples: [Sample]) -> [Cell; block.symbol_count] {
  require samples.size == block.symbol_count
  claim never allocates
  claim terminates

  tiles = slicer.tiles_of(rate)

  // This takes a sample to 4096ths of the grid's unit, with 16 more bits to spare.
  scale = (channel.echo_unity << 16) / channel.inverse_unity
  (re, im) = (line.inverse.re * scale / rate.unit, line.inverse.im * scale / rate.unit)

  var across = [Weights { x: 0, y: 0 }; max_echo_delay]
  var up = [Weights { x: 0, y: 0 }; max_echo_delay]
  for k, echo in line.echoes {
    across[k] = Weights { x: echo.re, y: -echo.im }
    up[k] = Weights { x: echo.im, y: echo.re }
  }

  var paths = Scores.new()
  var history: History = [[0; state_count]; max_echo_delay]
  var traceback: Traceback = [[0; state_count]; block.symbol_count]
  for at, sample in samples {
    x = cancel_echoes((Int(sample.i) * re - Int(sample.q) * im) >> 16, history, across)
    y = cancel_echoes((Int(sample.i) * im + Int(sample.q) * re) >> 16, history, up)
    survivors = paths.advance(slicer.price_branches(x, y, tiles, rate.is_checkerboard))
    follow(edit history, survivors, tiles)
    traceback[at] = survivors
  }

  trace_back(traceback)
}

// Returns where each survivor would have heard a sample on one axis, had there been no echoes.
inline fn cancel_echoes(
  heard: Int,
  history: History,
  weights: [Weights; max_echo_delay],
) -> [Place; state_count] {
  // No echoes can add up to this much, so a sample that's louder is far off the grid either way.
  limited = i32(heard.clamp(-(1 << 24), 1 << 24))

  var places: [Place; state_count] = [0; state_count]
  for s in 0..state_count {
    var rest = limited + 64  // This rounds the shift below to the nearest.

    // The newest point is the last to be known, so it goes last.
    for k in reverse 0..max_echo_delay {
      invariant rest.abs() <= (1 << 25) + (max_echo_delay - k) * (1 << 21)

      (x, y) = (i16.wrap(history[k][s]), i16.wrap(history[k][s] >> 16))
      rest -= i32(x) * i32(weights[k].x) + i32(y) * i32(weights[k].y)
    }

    places[s] = rest >> 7  // A cell is two units wide.
  }

  places
}

// Gives each survivor the history of the one that it grew from, and adds its own guess.
inline fn follow(edit history: History, survivors: [Path; state_count], tiles: Tiles) {
  for k in reverse 1..max_echo_delay {
    newer = history[k - 1]
    for s in 0..state_count { history[k][s] = newer[scores.state_left(survivors[s])] }
  }

  for s in 0..state_count {
    x = 2 * (survivors[s] & 15) + 1 - 4 * tiles
    y = 2 * ((survivors[s] >> 4) & 15) + 1 - 4 * tiles
    history[0][s] = pack(x, y)
  }
}

fn pack(x: Coordinate, y: Coordinate) -> Point { y * 0x1_0000 + (x & 0xffff) }

// Follows the best path back from state 0, where the sender ends every block.
fn trace_back(traceback: Traceback) -> [Cell; block.symbol_count] {
  var cells = [u8(0); block.symbol_count], state: State = 0
  for at in reverse 0..block.symbol_count {
    cells[at] = scores.cell_guessed(traceback[at][state])
    state = scores.state_left(traceback[at][state])
  }

  cells
}
