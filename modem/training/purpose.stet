// Why a burst is being looked for, which decides how poor a wire may be.

// A burst is noticed by a path that has more than one part in `power_parts` of all the power. An
// echo can be up to `max_echo` percent of the direct signal, on each axis.
//
// A rate is selected from one burst, and the Receiver trains on another, with other noise. So the
// Receiver's limits are looser, or a wire right on one could get a rate and then carry nothing.
//
// A first path that's too weak for `max_echo` counts as noise, twice over. So that has to be over
// 710, or such a path could leave a quiet wire short of the margin for any grid.
pub table Purpose | power_parts: Int | max_echo: Int {
  measuring       | 8                | 750
  receiving       | 9                | 800
}
