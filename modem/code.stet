// The state machine that chooses among the subsets: Ungerboeck's eight-state code for grids in two
// dimensions. The lowest two bits of a symbol's data are its input. They and a check bit, which
// comes from the state, name the subset.

pub const state_count = 8
pub const input_count = 4

pub type State = Int where 0 <= it < state_count
pub type Input = Int where 0 <= it < input_count

pub fn check_bit(state: State) -> Int { state % 2 }

// The state is a shift register, which the input is mixed into and the check bit is fed back to.
pub fn next_state(state: State, input: Input) -> State {
  ((state / 2) ^ input) + 4 * check_bit(state)
}

// Returns the state from which an input leads to `next`.
pub fn previous_state(next: State, input: Input) -> State {
  // The search looks backward along every branch that the sender can take, and no others.
  claim every state in 0..state_count { (next_state(state, input) == next) == (state == result) }

  2 * ((next % 4) ^ input) + next / 4
}

// How many closing inputs it takes to bring any state back to 0.
pub const closing_size = 2

pub fn closing_input(state: State) -> Input { state / 2 }

pub proof fn closing_reaches_zero(state: State) {
  spec halfway = next_state(state, closing_input(state))
  claim next_state(halfway, closing_input(halfway)) == 0
}
