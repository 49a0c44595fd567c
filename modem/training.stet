// What a receiver learns from the training burst.
import ./burst { heard_size, period, probe_start }
import ./channel { Channel }
import ./decibels { Decibels }
import ./grid { Rate }
import ./selection
import ./signal { Sample, max_echo_delay }
import ./training/arithmetic { median }
import ./training/echoes
import ./training/noise
import ./training/probe
import ./training/purpose { Purpose }

// What a training burst showed about a wire. `snr` is the direct signal's power over the noise's.
pub type Line { pub readonly snr: Decibels, internal readonly channel: Channel }

// Returns the densest grid that leaves this much room for the noise to grow, or none if none does.
pub fn Line.best_rate(self, margin: Decibels = 3.0) -> Rate? {
  claim result == selection.select(@snr, margin)

  selection.select(@snr, margin)
}

// How many samples the direct signal comes before the path by which the burst was noticed.
pub type Lead = Int where 0 <= it <= max_echo_delay

// Finds the first whole burst in what was heard. Returns where its direct signal starts, and what
// it shows. The start is negative if only an echo of the burst's first few samples was heard.
pub fn find(heard: [Sample], purpose: Purpose) -> (Int, Line)? {
  claim if result is some((start, _)) { 0 <= start + heard_size <= heard.size }

  spec is_clean = purpose == :receiving and knows_a_clean_wire() and burst.is_start_of(heard)
  claim if is_clean { result is some((0, line)) and line.channel == channel.clean }

  (start, lead, line) = try notice(heard, purpose)
  (start - lead, line)
}

// Measures a wire by the first whole burst in what was heard, and by any silence that follows it.
pub fn measure(heard: [Sample]) -> Line? {
  (start, lead, _) = try notice(heard, :measuring)
  estimate(heard[start..], lead, :measuring)?.line
}

// As `find`, but returns where the path that stood out starts, and the direct signal's lead on it.
pub fn notice(heard: [Sample], purpose: Purpose) -> (Size, Lead, Line)? {
  claim if result is some((start, _, _)) { start + heard_size <= heard.size }

  spec is_clean = purpose == :receiving and knows_a_clean_wire() and burst.is_start_of(heard)
  claim if is_clean {
    result is some((0, 0, line)) and line.channel == channel.clean
  }

  // After silence, an unchanged burst is noticed where it starts, as soon as it's whole.
  spec is_known = purpose == :receiving and knows_a_clean_wire() and probe.knows_an_early_burst()
  claim every first: Int {
    if is_known and burst.leads_up_to(heard, first) {
      if first + heard_size > heard.size {
        result is none
      } else {
        result is some((start, 0, line)) and start == first and line.channel == channel.clean
      }
    }
  }

  var from: Size = 0
  while probe.find(heard[from..], purpose) is some(at) {
    invariant from <= heard.size
    invariant if is_clean { from == 0 }
    invariant every first: Int {
      if is_known and burst.leads_up_to(heard, first) { from == 0 }
    }

    start = from + at
    if clearest_estimate(heard[start..start + heard_size], purpose) is some((lead, clearest)) {
      return (start, lead, clearest.line)
    }

    from = start + 1
  }

  none
}

// The burst, exactly as it's sent, shows no loss and no echoes. That's one calculation with no
// inputs, which is too long for the prover, so the proofs suppose it and a test runs it.
pub spec fn knows_a_clean_wire() -> Bool { examine_the_burst_itself() == (0, channel.clean) }

pub fn examine_the_burst_itself() -> (Int, Channel)? {
  if not probe.is_noticed(burst.samples[probe_start..heard_size], :receiving) { return none }
  (lead, clearest) = try clearest_estimate(burst.samples[..heard_size], :receiving)
  (lead, clearest.line.channel)
}

// `usual_snr` is the ratio in the probe's median stretch, which a click doesn't change.
data Estimate { line: Line, usual_snr: Decibels }

// The path that stood out may be an echo, and nothing that comes before the direct signal can be
// canceled. So this tries each earlier start too, and keeps the one with the best ratio.
fn clearest_estimate(heard: [Sample], purpose: Purpose) -> (Lead, Estimate)? {
  require heard.size == heard_size

  var best: (Lead, Estimate)? = none
  for lead in 0..=max_echo_delay {
    next = estimate(heard, lead, purpose) else continue
    if best is some((_, kept)) and kept.usual_snr >= next.usual_snr { continue }
    best = (lead, next)
  }

  best
}

// Measures a wire from a burst whose direct signal started `lead` samples before the first of
// these. Returns none if there's no direct signal, or an echo is too strong.
fn estimate(heard: [Sample], lead: Lead, purpose: Purpose) -> Estimate? {
  require heard.size >= heard_size

  repeats = echoes.without_clicks(heard[period - lead..probe_start - lead])
  fit = try echoes.fit(repeats, purpose)

  // Even a perfect wire rounds its samples, so 1 is added to the noise to keep the ratios finite.
  power = fit.direct_power
  in_probe = noise.in_probe(heard[probe_start - lead..heard_size - lead], fit.gains)
  tail = noise.in_tail(heard[min(burst.size - lead, heard.size)..], power)
  Estimate {
    line: Line {
      snr: decibels.of_ratio(
        power,
        1 + noise.counted_power(noise.in_repeats(repeats), in_probe, tail),
      ),
      channel: fit.channel,
    },
    usual_snr: decibels.of_ratio(power, 1 + probe.stretch_count * median(in_probe)),
  }
}
