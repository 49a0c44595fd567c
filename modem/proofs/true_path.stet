// Why the search finds what was sent, when there's no noise. The survivor in the sender's state
// knows the true points, so it cancels the true echoes and lands right on the next point. That
// costs it nothing, every other path costs something, and so it stays alone in the lead.
part of viterbi

// After `at` symbols, the true path leads, and its history is true.
spec fn is_on_track(
  rate: Rate,
  bytes: block.Bytes,
  at: Int,
  paths: Scores,
  history: History,
) -> Bool {
  paths.is_led_by(block.state_before(rate, bytes, at)) and remembers(rate, bytes, at, history)
}

spec fn remembers(rate: Rate, bytes: block.Bytes, at: Int, history: History) -> Bool {
  every k in 0..max_echo_delay {
    unpack(history[k][block.state_before(rate, bytes, at)]) == point_sent(rate, bytes, at - k - 1)
  }
}

spec fn has_the_path(rate: Rate, bytes: block.Bytes, count: Int, traceback: Traceback) -> Bool {
  require 0 <= count <= block.symbol_count

  every at in 0..count { has_the_step(rate, bytes, at, traceback[at]) }
}

spec fn has_the_step(
  rate: Rate,
  bytes: block.Bytes,
  at: Int,
  survivors: [Path; state_count],
) -> Bool {
  require 0 <= at

  path = survivors[block.state_before(rate, bytes, at + 1)]
  scores.state_left(path) == block.state_before(rate, bytes, at)
    and scores.cell_guessed(path) == grid.cell_of(rate, block.label_sent(rate, bytes, at))
}

// What the search's helpers work out.

spec fn unpack(point: Point) -> (Int, Int) { (Int(i16.wrap(point)), Int(i16.wrap(point >> 16))) }

spec fn weighs(echo: Echo, across: Weights, up: Weights) -> Bool {
  across.x == echo.re and across.y == -echo.im and up.x == echo.im and up.y == echo.re
}

spec fn echoes_in(
  history: History,
  state: State,
  weights: [Weights; max_echo_delay],
  k: Int,
) -> Int {
  require 0 <= k <= max_echo_delay
  decreases max_echo_delay - k

  if k == max_echo_delay { return 0 }
  echo_of(history[k][state], weights[k]) + echoes_in(history, state, weights, k + 1)
}

spec fn echo_of(point: Point, weights: Weights) -> Int {
  unpack(point).0 * weights.x + unpack(point).1 * weights.y
}

spec fn place_heard(
  heard: Int,
  history: History,
  state: State,
  weights: [Weights; max_echo_delay],
) -> Int {
  (min(max(heard, -(1 << 24)), 1 << 24) + 64 - echoes_in(history, state, weights, 0)) >> 7
}

spec fn follows(
  before: History,
  survivors: [Path; state_count],
  tiles: Tiles,
  after: History,
) -> Bool {
  (every s in 0..state_count { unpack(after[0][s]) == point_guessed(survivors[s], tiles) })
    and every k in 1..max_echo_delay {
      every s in 0..state_count {
        after[k][s] == before[k - 1][scores.state_left(survivors[s])]
      }
    }
}

spec fn point_guessed(path: Path, tiles: Tiles) -> (Int, Int) {
  cell = scores.cell_guessed(path)
  (2 * grid.column(cell) + 1 - 4 * tiles, 2 * grid.row(cell) + 1 - 4 * tiles)
}

spec fn state_traced(traceback: Traceback, at: Int) -> State {
  require 0 <= at <= block.symbol_count
  decreases block.symbol_count - at

  if at == block.symbol_count {
    0
  } else {
    scores.state_left(traceback[at][state_traced(traceback, at + 1)])
  }
}

spec fn cell_traced(traceback: Traceback, at: Int) -> Cell {
  require 0 <= at < block.symbol_count

  scores.cell_guessed(traceback[at][state_traced(traceback, at + 1)])
}

// The steps of the argument.

proof fn echoes_cancel(
  rate: Rate,
  channel: Channel,
  bytes: block.Bytes,
  at: Int,
  sample: Sample,
  history: History,
  across: [Weights; max_echo_delay],
  up: [Weights; max_echo_delay],
  x: [Place; state_count],
  y: [Place; state_count],
) {
  spec state = block.state_before(rate, bytes, at)
  spec heard = without_gain(rate, channel.inverse, sample)

  require is_on_target(rate, channel, bytes, at, sample), remembers(rate, bytes, at, history)
  require every k in 0..max_echo_delay { weighs(channel.echoes[k], across[k], up[k]) }
  require x[state] == place_heard(heard.0, history, state, across)
  require y[state] == place_heard(heard.1, history, state, up)

  claim x[state] == 32 * point_sent(rate, bytes, at).0
  claim y[state] == 32 * point_sent(rate, bytes, at).1

  true_echoes_are_expected(rate, channel, bytes, at, history, across, up, 0)
}

proof fn true_echoes_are_expected(
  rate: Rate,
  channel: Channel,
  bytes: block.Bytes,
  at: Int,
  history: History,
  across: [Weights; max_echo_delay],
  up: [Weights; max_echo_delay],
  from: Int,
) {
  require 0 <= from <= max_echo_delay, remembers(rate, bytes, at, history)
  require every k in 0..max_echo_delay { weighs(channel.echoes[k], across[k], up[k]) }
  decreases max_echo_delay - from

  spec state = block.state_before(rate, bytes, at)
  claim echoes_in(history, state, across, from) == echoes_at(rate, channel, bytes, at, from).0
  claim echoes_in(history, state, up, from) == echoes_at(rate, channel, bytes, at, from).1

  if from < max_echo_delay {
    true_echoes_are_expected(rate, channel, bytes, at, history, across, up, from + 1)
    spec point = point_sent(rate, bytes, at - from - 1)
    spec echo = channel.echoes[from]
    one_echo_is_expected(history[from][state], echo, across[from], up[from], point.0, point.1)
  }
}

proof fn one_echo_is_expected(
  point: Point,
  echo: Echo,
  across: Weights,
  up: Weights,
  x: Int,
  y: Int,
) {
  require weighs(echo, across, up), unpack(point) == (x, y)

  claim echo_of(point, across) == times(x, y, echo).0
  claim echo_of(point, up) == times(x, y, echo).1
}

proof fn true_path_wins(
  rate: Rate,
  bytes: block.Bytes,
  at: Int,
  x: [Place; state_count],
  y: [Place; state_count],
  branches: scores.Branches,
  before: Scores,
  after: Scores,
  survivors: [Path; state_count],
) {
  spec state = block.state_before(rate, bytes, at)

  require 0 <= at, before.is_led_by(state), before.advances_to(branches, after, survivors)
  require x[state] == 32 * point_sent(rate, bytes, at).0,
    y[state] == 32 * point_sent(rate, bytes, at).1
  require every input in 0..code.input_count {
    branches[input][state] == slicer.price(
      x[state],
      y[state],
      state % 2,
      input,
      slicer.tiles_of(rate),
      rate.is_checkerboard,
    )
  }

  claim after.is_led_by(block.state_before(rate, bytes, at + 1))
  claim has_the_step(rate, bytes, at, survivors)

  spec label = block.label_sent(rate, bytes, at)
  spec sent = Int(label) / 2 % 4

  // The branch that the sender took is one that leaves the leader's state.
  block.labels_follow_the_code(rate, bytes, at)
  prove every input in 0..code.input_count {
    if input == sent {
      branches[input][state] == grid.cell_of(rate, label)
    } else {
      branches[input][state] >= scores.cost_step
    }
  } by {
    slicer.a_point_costs_nothing(rate, label, x[state], y[state], input)
  }

  scores.the_lead_is_kept(before, branches, after, survivors, state, sent)
}

proof fn history_keeps_up(
  rate: Rate,
  bytes: block.Bytes,
  at: Int,
  before: History,
  survivors: [Path; state_count],
  after: History,
) {
  require 0 <= at, remembers(rate, bytes, at, before), has_the_step(rate, bytes, at, survivors)
  require follows(before, survivors, slicer.tiles_of(rate), after)

  claim remembers(rate, bytes, at + 1, after)
}

proof fn tracing_follows_the_path(rate: Rate, bytes: block.Bytes, traceback: Traceback, from: Int) {
  require 0 <= from <= block.symbol_count, has_the_path(rate, bytes, block.symbol_count, traceback)
  decreases block.symbol_count - from

  claim every at in from..=block.symbol_count {
    state_traced(traceback, at) == block.state_before(rate, bytes, at)
  }

  // The trace starts on the true path, because every block ends in state 0.
  block.ends_in_state_zero(rate, bytes)
  if from < block.symbol_count { tracing_follows_the_path(rate, bytes, traceback, from + 1) }
}

proof fn a_clean_wire_has_no_echoes(rate: Rate, bytes: block.Bytes, at: Int, from: Int) {
  require 0 <= from <= max_echo_delay
  decreases max_echo_delay - from

  claim echoes_at(rate, clean, bytes, at, from) == (0, 0)

  if from < max_echo_delay { a_clean_wire_has_no_echoes(rate, bytes, at, from + 1) }
}
