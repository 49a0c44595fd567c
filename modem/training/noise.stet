// Counts the noise that a training burst was heard with.
//
// The noise is whatever the fitted gains fail to predict in the probe. That includes their own
// errors, clipping, and echoes that are too late to cancel, all of which hurt the search as noise
// does. A far path sends its own probe at another time, so it's also looked for in the Frank
// sequence, and in any silence after the burst.
import ../burst { heard_size, period, probe_size, probe_start, repeat_count }
import ../signal { Sample }
import ./arithmetic { squared }
import ./echoes { Gain, Power, Repeats, gain_shift }
import ./probe { energy_of, stretch_count, stretch_size }

// One stretch's share of the noise's power, on the scale of a Gain's square. The shares of a
// probe's worth of stretches add up to that power.
pub type Share = Int where 0 <= it <= stretch_size << 53

// What one unit of a stretch's energy adds to its Share. The first factor takes a sample's square
// to a Gain's scale, and the division makes the sum over a probe a mean.
const share_per_energy = ((1 << gain_shift) / signal.level).pow(2) / probe_size

// Returns the noise in the probe, or in as many stretches in a row that have clearly more. A far
// path is sure to be heard in full only while it sends its own probe.
pub fn counted_power(before: [Share], during: [Share; stretch_count], after: [Share]) -> Int {
  claim 0 <= result <= 1 << 61

  all = before + during[..] + after
  var worst = 0
  for n in stretch_count..=all.size { worst = max(worst, all[n - stretch_count..n].sum()) }

  // By chance alone, one of so many spans would usually have a little more.
  if worst - during.sum() > during.sum() / 4 { worst } else { during.sum() }
}

// This many stretches after a burst hold the whole probe of an echo that's 270 samples late.
const tail_stretch_count = 17

// Returns the noise in each stretch that follows a burst, for as long as nothing else is sent.
pub fn in_tail(heard: [Sample], direct_power: Power) -> List<Share> {
  var noise = List<Share>()
  for n in 0..min(heard.size / stretch_size, tail_stretch_count + 1) {
    next = energy_of(heard[n * stretch_size..][..stretch_size]) * share_per_energy
    if stretch_count * next > direct_power / 2 { break }
    noise.push(next)
  }

  // An echo lasts for longer than one stretch, and a click doesn't.
  for n in 1..noise.size { noise[n - 1] = min(noise[n - 1], noise[n]) }

  // The last may hold the first few samples of whatever comes next.
  _ = noise.pop()
  noise
}

// Returns what the gains don't explain in each period. What they predict is the periods' average.
pub fn in_repeats(heard: Repeats) -> [Share; repeat_count] {
  var noise: [Share; repeat_count] = [0; repeat_count]
  for at in 0..period {
    var i = 0, q = 0
    for n in 0..repeat_count {
      (i, q) = (i + heard[n * period + at].i, q + heard[n * period + at].q)
    }

    for n in 0..repeat_count {
      sample = heard[n * period + at]
      noise[n] += squared(repeat_count * Int(sample.i) - i)
        + squared(repeat_count * Int(sample.q) - q)
    }
  }

  noise
}

// Returns what the gains don't explain in each stretch of the probe.
pub fn in_probe(heard: [Sample], gains: [Gain; period]) -> [Share; stretch_count] {
  require heard.size == probe_size

  var noise: [Share; stretch_count] = [0; stretch_count]
  for n in 0..stretch_count {
    var total = 0
    for k in 0..stretch_size {
      invariant 0 <= total <= k << 53

      at = n * stretch_size + k
      total += unexplained(heard[at], probe_start + at, gains)
    }

    noise[n] = total
  }

  noise
}

// Returns the square of how far a sample is from what the gains predict for its place in the burst.
fn unexplained(sample: Sample, at: Int, gains: [Gain; period]) -> Int {
  require probe_start <= at < heard_size
  claim 0 <= result <= 1 << 53

  var i = Int(sample.i) * (1 << gain_shift), q = Int(sample.q) * (1 << gain_shift)
  for delay, gain in gains {
    invariant i.abs() <= (1 << 35) + delay * (1 << 37) and q.abs() <= (1 << 35) + delay * (1 << 37)

    (path_i, path_q) = gain.apply(burst.samples[at - delay].i, burst.samples[at - delay].q)
    i -= path_i
    q -= path_q
  }

  // With 16 bits dropped, the sum of 256 squares is the mean square, relative to the level's.
  squared(i / (1 << 16)) + squared(q / (1 << 16))
}
