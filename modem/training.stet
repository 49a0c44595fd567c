// What a receiver learns from the training burst.
//
// A Frank sequence doesn't correlate at all with any rotation of itself. So once the first period
// has filled the wire, correlating with each rotation gives the least-squares gain at that delay.
//
// The noise is whatever those gains fail to predict in the probe. That includes their own errors,
// clipping, and echoes that are too late to cancel, all of which hurt the search as noise does. A
// far path sends its own probe at another time, so it's also looked for in the Frank sequence, and
// by `measure` in the silence after the burst.
import ./burst { heard_size, period, probe_size, probe_start, repeat_count }
import ./channel { Channel, Echo, Inverse, InversePart }
import ./decibels { Decibels }
import ./grid { Rate }
import ./selection
import ./signal { Sample, max_echo_delay }
import ./training/arithmetic { median, squared }
import ./training/probe { energy_of, stretch_count, stretch_size }
import ./training/purpose { Purpose }

// What a training burst showed about a wire. `snr` is the direct signal's power over the noise's.
pub type Line { pub readonly snr: Decibels, internal readonly channel: Channel }

// Returns the densest grid that leaves this much room for the noise to grow, or none if none does.
pub fn Line.best_rate(self, margin: Decibels = 3.0) -> Rate? {
  claim result == selection.select(@snr, margin)

  selection.select(@snr, margin)
}

// A path's complex gain, where 1 is 2^20: the 256 samples that are added up, times their level.
data Gain { re: GainPart, im: GainPart }
type GainPart = Int where -(1 << 23) <= it <= 1 << 23
const gain_shift = 20

// How many samples the direct signal comes before the path by which the burst was noticed.
pub type Lead = Int where 0 <= it <= max_echo_delay

// Finds the first whole burst in what was heard. Returns where its direct signal starts, and what
// it shows. The start is negative if only an echo of the burst's first few samples was heard.
pub fn find(heard: [Sample], purpose: Purpose) -> (Int, Line)? {
  claim if result is some((start, _)) { 0 <= start + heard_size <= heard.size }

  spec is_clean = purpose == :receiving and knows_a_clean_wire() and burst.is_start_of(heard)
  claim if is_clean { result is some((0, line)) and line.channel == channel.clean }

  (start, lead, line) = try notice(heard, purpose)
  (start - lead, line)
}

// Measures a wire by the first whole burst in what was heard, and by any silence that follows it.
pub fn measure(heard: [Sample]) -> Line? {
  (start, lead, _) = try notice(heard, :measuring)
  estimate(heard[start..], lead, :measuring)?.line
}

// As `find`, but returns where the path that stood out starts, and the direct signal's lead on it.
pub fn notice(heard: [Sample], purpose: Purpose) -> (Size, Lead, Line)? {
  claim if result is some((start, _, _)) { start + heard_size <= heard.size }

  spec is_clean = purpose == :receiving and knows_a_clean_wire() and burst.is_start_of(heard)
  claim if is_clean {
    result is some((0, 0, line)) and line.channel == channel.clean
  }

  // After silence, an unchanged burst is noticed where it starts, as soon as it's whole.
  spec is_known = purpose == :receiving and knows_a_clean_wire() and probe.knows_an_early_burst()
  claim every first: Int {
    if is_known and burst.leads_up_to(heard, first) {
      if first + heard_size > heard.size {
        result is none
      } else {
        result is some((start, 0, line)) and start == first and line.channel == channel.clean
      }
    }
  }

  var from: Size = 0
  while probe.find(heard[from..], purpose) is some(at) {
    invariant from <= heard.size
    invariant if is_clean { from == 0 }
    invariant every first: Int {
      if is_known and burst.leads_up_to(heard, first) { from == 0 }
    }

    start = from + at
    if clearest_estimate(heard[start..start + heard_size], purpose) is some((lead, clearest)) {
      return (start, lead, clearest.line)
    }

    from = start + 1
  }

  none
}

// The burst, exactly as it's sent, shows no loss and no echoes. That's one calculation with no
// inputs, which is too long for the prover, so the proofs suppose it and a test runs it.
pub spec fn knows_a_clean_wire() -> Bool { examine_the_burst_itself() == (0, channel.clean) }

pub fn examine_the_burst_itself() -> (Int, Channel)? {
  if not probe.is_noticed(burst.samples[probe_start..heard_size], :receiving) { return none }
  (lead, clearest) = try clearest_estimate(burst.samples[..heard_size], :receiving)
  (lead, clearest.line.channel)
}

// `usual_snr` is the ratio in the probe's median stretch, which a click doesn't change.
data Estimate { line: Line, usual_snr: Decibels }

// The path that stood out may be an echo, and nothing that comes before the direct signal can be
// canceled. So this tries each earlier start too, and keeps the one with the best ratio.
fn clearest_estimate(heard: [Sample], purpose: Purpose) -> (Lead, Estimate)? {
  require heard.size == heard_size

  var best: (Lead, Estimate)? = none
  for lead in 0..=max_echo_delay {
    next = estimate(heard, lead, purpose) else continue
    if best is some((_, kept)) and kept.usual_snr >= next.usual_snr { continue }
    best = (lead, next)
  }

  best
}

// Measures a wire from a burst whose direct signal started `lead` samples before the first of
// these. Returns none if there's no direct signal, or an echo is too strong.
fn estimate(heard: [Sample], lead: Lead, purpose: Purpose) -> Estimate? {
  require heard.size >= heard_size

  repeats = without_clicks(heard[period - lead..probe_start - lead])
  var gains = [Gain { re: 0, im: 0 }; period]
  for delay in 0..period { gains[delay] = correlate(repeats, delay) }

  direct = gains[0]
  power = squared(direct.re) + squared(direct.im)
  if power == 0 { return none }

  var echoes = [Echo { re: 0, im: 0 }; max_echo_delay]
  for k in 0..max_echo_delay {
    echo = gains[k + 1]
    re = (echo.re * direct.re + echo.im * direct.im) * channel.echo_unity / power
    im = (echo.im * direct.re - echo.re * direct.im) * channel.echo_unity / power
    if max(re.abs(), im.abs()) >= purpose.max_echo * channel.echo_unity / 100 { return none }
    echoes[k] = Echo { re: i16(re), im: i16(im) }
  }

  one = channel.inverse_unity << gain_shift
  inverse = Inverse {
    re: try InversePart.of(direct.re * one / power),
    im: try InversePart.of(-direct.im * one / power),
  }

  // Even a perfect wire rounds its samples, so 1 is added to the noise to keep the ratios finite.
  noise = noise_by_stretch(heard[probe_start - lead..heard_size - lead], gains)
  tail = noise_in_tail(heard[min(burst.size - lead, heard.size)..], power)
  Estimate {
    line: Line {
      snr: decibels.of_ratio(power, 1 + total_noise(noise_in_repeats(repeats), noise, tail)),
      channel: Channel { inverse, echoes },
    },
    usual_snr: decibels.of_ratio(power, 1 + stretch_count * median(noise)),
  }
}

// The periods of the Frank sequence that follow the first.
type Repeats = [Sample; repeat_count * period]

// A receiver trains only once, so a click that got into the gains would damage every block. But
// the periods differ only by noise, so a sample that's far from its twins in the others can be
// replaced by their median.
fn without_clicks(heard: [Sample]) -> Repeats {
  require heard.size == repeat_count * period

  var usual = [signal.silence; period]
  for at in 0..period {
    var i = [i16(0); repeat_count], q = [i16(0); repeat_count]
    for n in 0..repeat_count {
      (i[n], q[n]) = (heard[n * period + at].i, heard[n * period + at].q)
    }

    usual[at] = Sample { i: median(i), q: median(q) }
  }

  var misses: [SquaredDistance; repeat_count * period] = [0; repeat_count * period]
  for at, sample in heard { misses[at] = squared_distance(sample, usual[at % period]) }

  // That's four times as far as is usual, which Gaussian noise is in a few samples of 100,000.
  limit = 16 * median(misses)
  var repeats = [signal.silence; repeat_count * period]
  for at, sample in heard {
    repeats[at] = if misses[at] > limit { usual[at % period] } else { sample }
  }

  repeats
}

type SquaredDistance = Int where 0 <= it <= 1 << 33

fn squared_distance(a: Sample, b: Sample) -> SquaredDistance {
  squared(Int(a.i) - b.i) + squared(Int(a.q) - b.q)
}

fn correlate(heard: Repeats, delay: Size) -> Gain {
  require delay < period

  var re = 0, im = 0
  for at, sample in heard {
    (c, s) = burst.frank((at + period - delay) % period)
    re += c * sample.i + s * sample.q
    im += c * sample.q - s * sample.i
  }

  Gain { re, im }
}

// One stretch's share of the noise's power, on the scale of a Gain's square.
type Noise = Int where 0 <= it <= stretch_size << 53

// Returns the noise in the probe, or in as many stretches in a row that have clearly more. A far
// path is sure to be heard in full only while it sends its own probe.
fn total_noise(before: [Noise], in_probe: [Noise; stretch_count], after: [Noise]) -> Int {
  claim 0 <= result <= 1 << 61

  all = before + in_probe[..] + after
  var worst = 0
  for n in stretch_count..=all.size { worst = max(worst, all[n - stretch_count..n].sum()) }

  // By chance alone, one of so many spans would usually have a little more.
  if worst - in_probe.sum() > in_probe.sum() / 4 { worst } else { in_probe.sum() }
}

// This many stretches after a burst hold the whole probe of an echo that's 270 samples late.
const tail_stretch_count = 17

// Returns the noise in each stretch that follows a burst, for as long as nothing else is sent.
fn noise_in_tail(heard: [Sample], direct_power: Int) -> List<Noise> {
  var noise = List<Noise>()
  for n in 0..min(heard.size / stretch_size, tail_stretch_count + 1) {
    next = energy_of(heard[n * stretch_size..][..stretch_size]) << 8
    if stretch_count * next > direct_power / 2 { break }
    noise.push(next)
  }

  // An echo lasts for longer than one stretch, and a click doesn't.
  for n in 1..noise.size { noise[n - 1] = min(noise[n - 1], noise[n]) }

  // The last may hold the first few samples of whatever comes next.
  _ = noise.pop()
  noise
}

// Returns what the gains don't explain in each period. What they predict is the periods' average.
fn noise_in_repeats(heard: Repeats) -> [Noise; repeat_count] {
  var noise: [Noise; repeat_count] = [0; repeat_count]
  for at in 0..period {
    var i = 0, q = 0
    for n in 0..repeat_count {
      (i, q) = (i + heard[n * period + at].i, q + heard[n * period + at].q)
    }

    for n in 0..repeat_count {
      sample = heard[n * period + at]
      noise[n] += squared(repeat_count * Int(sample.i) - i)
        + squared(repeat_count * Int(sample.q) - q)
    }
  }

  noise
}

// Returns what the gains don't explain in each stretch of the probe.
fn noise_by_stretch(heard: [Sample], gains: [Gain; period]) -> [Noise; stretch_count] {
  require heard.size == probe_size

  var noise: [Noise; stretch_count] = [0; stretch_count]
  for n in 0..stretch_count {
    var total = 0
    for k in 0..stretch_size {
      invariant 0 <= total <= k << 53

      at = n * stretch_size + k
      total += unexplained(heard[at], probe_start + at, gains)
    }

    noise[n] = total
  }

  noise
}

// Returns the square of how far a sample is from what the gains predict for its place in the burst.
fn unexplained(sample: Sample, at: Int, gains: [Gain; period]) -> Int {
  require probe_start <= at < heard_size
  claim 0 <= result <= 1 << 53

  var i = Int(sample.i) * (1 << gain_shift), q = Int(sample.q) * (1 << gain_shift)
  for delay, gain in gains {
    invariant i.abs() <= (1 << 35) + delay * (1 << 37) and q.abs() <= (1 << 35) + delay * (1 << 37)

    (path_i, path_q) = gain.apply(burst.samples[at - delay].i, burst.samples[at - delay].q)
    i -= path_i
    q -= path_q
  }

  // With 16 bits dropped, the sum of 256 squares is the mean square, relative to the level's.
  squared(i / (1 << 16)) + squared(q / (1 << 16))
}

// One axis of a sample of the burst, which is never more than twice the level.
type Sent = Int where -(1 << 13) <= it <= 1 << 13

fn Gain.apply(self, i: Sent, q: Sent) -> (Int, Int) {
  claim result.0.abs() <= 1 << 37 and result.1.abs() <= 1 << 37

  (@re * i - @im * q, @re * q + @im * i)
}
