// Finds the training burst, and learns about the wire from it. The steps are in training/: search
// for the probe, fit the echoes, and count the noise.
import ./burst { heard_size, period, probe_start }
import ./channel { Channel }
import ./decibels { Decibels }
import ./grid { Rate }
import ./selection
import ./signal { Sample, max_echo_delay }
import ./training/arithmetic { median }
import ./training/echoes
import ./training/noise
import ./training/probe
import ./training/purpose { Purpose }

// What a training burst showed about a wire. `snr` is the direct signal's power over the noise's.
pub type Line { pub readonly snr: Decibels, internal readonly channel: Channel }

// Returns the densest grid that leaves this much room for the noise to grow, or none if none does.
pub fn Line.best_rate(self, margin: Decibels = 3.0) -> Rate? {
  claim result == selection.select(@snr, margin)

  selection.select(@snr, margin)
}

// Measures a wire by the first whole burst in what was heard, and by any silence that follows it.
pub fn measure(heard: [Sample]) -> Line? {
  found = try find(heard, :measuring)
  found.estimate.line(tail: heard[min(found.start() + burst.size, heard.size)..])
}

// How many samples the direct signal comes before the path by which the burst was noticed.
pub type Lead = Int where 0 <= it <= max_echo_delay

// What a burst shows of the wire, if its direct signal has this lead.
pub data Estimate {
  lead: Lead,
  channel: Channel,
  direct_power: echoes.Power,
  noise_in_repeats: [noise.Share; burst.repeat_count],
  noise_in_probe: [noise.Share; probe.stretch_count],
}

// `tail` is what was heard after the burst's own silence. A far path may still be arriving there,
// so it counts as noise until something else is sent. A receiver has none, since blocks follow.
pub fn Estimate.line(self, tail: [Sample]) -> Line {
  claim result.channel == @channel

  in_tail = noise.in_tail(tail, @direct_power)
  snr = @snr_over(noise.counted_power(@noise_in_repeats, @noise_in_probe, in_tail))
  Line { snr, channel: @channel }
}

// The ratio in the probe's median stretch, which a click doesn't change.
fn Estimate.usual_snr(self) -> Decibels { @snr_over(probe.stretch_count * median(@noise_in_probe)) }

// Even a perfect wire rounds its samples, so 1 is added to the noise to keep the ratio finite.
fn Estimate.snr_over(self, noise_power: Int) -> Decibels {
  require 0 <= noise_power <= 1 << 61

  decibels.of_ratio(@direct_power, 1 + noise_power)
}

// `noticed_at` is where the burst starts along the path that stood out.
pub data Found { noticed_at: Size, estimate: Estimate }

// Where the direct signal starts. That's negative if its first few samples weren't heard.
pub fn Found.start(self) -> Int { @noticed_at - @estimate.lead }

// Finds the first whole burst in what was heard, and estimates the wire from it.
pub fn find(heard: [Sample], purpose: Purpose) -> Found? {
  claim if result is some(found) { found.noticed_at + heard_size <= heard.size }

  spec is_known = purpose == :receiving and knows_a_clean_wire()
  claim if is_known and burst.is_start_of(heard) { result is some(found) and found.is_clean_at(0) }

  // After silence, an unchanged burst is noticed where it starts, as soon as it's whole.
  claim every first: Int {
    if is_known and probe.knows_an_early_burst() and burst.leads_up_to(heard, first) {
      if first + heard_size > heard.size {
        result is none
      } else {
        result is some(found) and found.is_clean_at(first)
      }
    }
  }

  var from: Size = 0
  while probe.find(heard[from..], purpose) is some(at) {
    invariant every first: Int {
      if is_known and probe.knows_an_early_burst() and burst.leads_up_to(heard, first) { from == 0 }
    }

    noticed_at = from + at
    if clearest_estimate(heard[noticed_at..][..heard_size], purpose) is some(clearest) {
      return Found { noticed_at, estimate: clearest }
    }

    from = noticed_at + 1
  }

  none
}

// The path that stood out may be an echo, and nothing that comes before the direct signal can be
// canceled. So this tries each earlier start too, and keeps the one with the best ratio.
fn clearest_estimate(heard: [Sample], purpose: Purpose) -> Estimate? {
  require heard.size == heard_size

  var best: (Decibels, Estimate)? = none
  for lead in 0..=max_echo_delay {
    next = estimate_with_lead(heard, lead, purpose) else continue
    snr = next.usual_snr()
    if best is some((best_snr, _)) and best_snr >= snr { continue }
    best = (snr, next)
  }

  best?.1
}

// Supposes that the direct signal started `lead` samples before the first of these. Returns none if
// there's no signal there, or an echo is too strong.
fn estimate_with_lead(heard: [Sample], lead: Lead, purpose: Purpose) -> Estimate? {
  require heard.size == heard_size

  repeats = echoes.without_clicks(heard[period - lead..probe_start - lead])
  fit = try echoes.fit(repeats, purpose)
  Estimate {
    lead,
    channel: fit.channel,
    direct_power: fit.direct_power,
    noise_in_repeats: noise.in_repeats(repeats),
    noise_in_probe: noise.in_probe(heard[probe_start - lead..heard_size - lead], fit.gains),
  }
}

// The burst was noticed here, by its direct signal, and shows no loss and no echoes.
pub spec fn Found.is_clean_at(self, start: Int) -> Bool {
  @noticed_at == start and @estimate.lead == 0 and @estimate.channel == channel.clean
}

// The burst, exactly as it's sent, shows no loss and no echoes. That's one calculation with no
// inputs, which is too long for the prover, so the proofs suppose it and a test runs it.
pub spec fn knows_a_clean_wire() -> Bool { examine_the_burst_itself() == (0, channel.clean) }

pub fn examine_the_burst_itself() -> (Int, Channel)? {
  if not probe.is_noticed(burst.samples[probe_start..heard_size], :receiving) { return none }
  clearest = try clearest_estimate(burst.samples[..heard_size], :receiving)
  (clearest.lead, clearest.channel)
}
