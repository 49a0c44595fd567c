// The add-compare-select step of the Viterbi search, and the path scores that it keeps.
//
// The eight states are the eight lanes of a vector, so a loop over them is a few instructions in
// all. A path is one number, with its score above the facts that the search has to remember about
// it, so that taking a minimum also says which path won:
//
//   score * 2048 + the state that it came from * 256 + the cell that it guessed
import ./code { State, state_count, input_count }
import ./grid { Cell }

pub const cost_step = 1 << cost_shift
const cost_shift = 11
const state_step = 256

// The most that one symbol can add to a score.
pub const max_cost = 2 * 384 * 384

pub type Path = i32

// What one symbol adds to a Path. It leaves out the state, which is its lane.
pub type Branch = i32 where 0 <= it < max_cost * cost_step + state_step

// For each input, the branch that leaves each state.
pub type Branches = [[Branch; state_count]; input_count]

// Returns the same guesses, with none of them likelier than another.
pub inline fn without_costs(take branches: Branches) -> Branches {
  for input in 0..input_count {
    for s in 0..state_count { branches[input][s] &= state_step - 1 }
  }

  branches
}

// How far each state's survivor is behind the best one.
pub type Scores { pub readonly behind: [i32; state_count] }
  // This holds after any number of steps, though no score is ever capped.
  claim every s in 0..state_count { 0 <= @behind[s] <= 2 * max_cost }

  // These are the reason. The best path's four branches reach both even and odd states, and any
  // even state and any odd one have, between them, a branch to every state.
  claim any s in 0..state_count { @behind[s] == 0 }
  claim any s in 0..state_count { s % 2 == 0 and @behind[s] <= max_cost }
  claim any s in 0..state_count { s % 2 == 1 and @behind[s] <= max_cost }

// A block starts in state 0, so the others start as far behind as one symbol can put them.
pub fn Scores.new() -> Scores {
  claim result.is_led_by(0)

  var behind = [i32(max_cost); state_count]
  behind[0] = 0
  Scores { behind }
}

// Extends every survivor by one symbol, and returns the best path into each state.
pub inline fn Scores.advance(edit self, branches: Branches) -> [Path; state_count] {
  // A claim's arithmetic is exact, so these say that none of the operators below ever wraps.
  claim every s in 0..state_count { result[s] == best_path(old @behind, branches, s) }
  claim every s in 0..state_count {
    @behind[s] - @behind[0] == result[s] / cost_step - result[0] / cost_step
  }

  var best = [i32.max_value(); state_count]
  for input in 0..input_count {
    var extended = [i32(0); state_count]
    for s in 0..state_count {
      extended[s] = @behind[s] *% cost_step +% (i32(s) * state_step + branches[input][s])
    }

    for s in 0..state_count { best[s] = min(best[s], extended[Int(sources[input][s])]) }
  }

  var lead = i32.max_value()
  for s in 0..state_count { lead = min(lead, best[s]) }
  for s in 0..state_count { @behind[s] = (best[s] >> cost_shift) - (lead >> cost_shift) }
  best
}

// This state's survivor is the best, and no other ties with it.
pub spec fn Scores.is_led_by(self, state: State) -> Bool {
  every s in 0..state_count { (@behind[s] == 0) == (s == state) }
}

// What `advance` claims, of the scores before it and after it.
pub spec fn Scores.advances_to(
  self,
  branches: Branches,
  next: Scores,
  paths: [Path; state_count],
) -> Bool {
  every s in 0..state_count {
    paths[s] == best_path(@behind, branches, s)
      and next.behind[s] - next.behind[0] == paths[s] / cost_step - paths[0] / cost_step
  }
}

// If the leader has just one branch that costs nothing, the path along that is the next leader.
pub proof fn the_lead_is_kept(
  before: Scores,
  branches: Branches,
  after: Scores,
  paths: [Path; state_count],
  state: State,
  input: code.Input,
) {
  require before.is_led_by(state), before.advances_to(branches, after, paths)
  require branches[input][state] < state_step
  require every other in 0..input_count { other == input or branches[other][state] >= cost_step }

  spec next = code.next_state(state, input)
  claim after.is_led_by(next)
  claim state_left(paths[next]) == state and cell_guessed(paths[next]) == branches[input][state]

  prove every s in 0..state_count {
    every other in 0..input_count {
      if s == next and other == input {
        path_by(before.behind, branches, s, other) == state * state_step + branches[input][state]
      } else {
        path_by(before.behind, branches, s, other) >= cost_step
      }
    }
  }

  prove paths[next] == state * state_step + branches[input][state]
}

spec fn best_path(behind: [i32; state_count], branches: Branches, state: State) -> Int {
  min(
    min(path_by(behind, branches, state, 0), path_by(behind, branches, state, 1)),
    min(path_by(behind, branches, state, 2), path_by(behind, branches, state, 3)),
  )
}

spec fn path_by(
  behind: [i32; state_count],
  branches: Branches,
  state: State,
  input: code.Input,
) -> Int {
  from = code.previous_state(state, input)
  Int(behind[from]) * cost_step + from * state_step + branches[input][from]
}

pub fn state_left(path: Path) -> State { Int((path >> 8) & 7) }
pub fn cell_guessed(path: Path) -> Cell { u8.wrap(path) }

type Lane = i32 where 0 <= it < state_count

// For each input, the state that each state is reached from.
const sources = list_sources()

fn list_sources() -> [[Lane; state_count]; input_count] {
  var rows: [[Lane; state_count]; input_count] = [[0; state_count]; input_count]
  for input in 0..input_count {
    for state in 0..state_count { rows[input][state] = i32(code.previous_state(state, input)) }
  }

  rows
}
