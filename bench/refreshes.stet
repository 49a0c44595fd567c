// A refresh has to get through on any wire that's good enough for qam8. This tries random wires
// that only just are, and counts the refreshes that a new receiver fails to take. Then it does the
// same with one-sample clicks, on wires that have the default margin.
import random
import ../trellis { FollowingReceiver, Rate, RefreshingSender, Sample }
import ../wire { Path, Wire }

const wires_per_kind = 5000

// `chance` is that of an echo at each delay, and the gains are relative to the direct signal.
table Kind | chance: F64 | strongest: F64 | latest: Int {
  mild     | 0.2         | 0.5            | 15
  strong   | 0.15        | 3.0            | 15
  dominant | 0.07        | 8.0            | 15
  crowded  | 0.7         | 1.0            | 15
  late     | 0.03        | 0.2            | 100
}

// Its noise is `least_snr` to 2 dB more below the direct signal, unless late echoes take that
// place.
fn any_wire(kind: Kind, least_snr: F64, seed: Int) -> Wire {
  var rng = random.new(seed), paths: List<Path> = [Path { gain: 0.2, phase: 360.0 * rng.float() }]
  for delay in 1..=kind.latest {
    if rng.float() < kind.chance {
      gain = 0.2 * kind.strongest * rng.float()
      paths.push(Path { delay, gain, phase: 360.0 * rng.float() })
    }
  }

  snr = least_snr + rng.float() * if kind is :late { 15.0 } else { 2.0 }
  Wire(paths, 0.2 * F64(10).pow(-snr / 20.0), seed)
}

// Clicks of any loudness, as close together as is allowed.
fn add_clicks(edit heard: [Sample], seed: Int) {
  var rng = random.new(-seed)
  for at in rng.below(400)..heard.size by 400 {
    peak = 1 << rng.between(9, 16)
    edit sample = heard[at]
    sample.i = i16((sample.i + rng.between(-peak, peak)).clamp(-32_768, 32_767))
    sample.q = i16((sample.q + rng.between(-peak, peak)).clamp(-32_768, 32_767))
  }
}

// The refresh comes in the middle of a stream, so it has the echoes of the block before it.
fn takes_a_refresh(edit link: Wire, has_clicks: Bool, seed: Int) -> Bool {
  rate = Rate.all[seed % Rate.all.size]
  var sender = RefreshingSender(rate, interval: 1), receiver = FollowingReceiver()
  _ = link.carry(sender.transmit())
  var heard = link.carry(sender.transmit())
  if has_clicks { add_clicks(edit heard, seed) }
  _ = receiver.push(heard)
  receiver.rate == rate
}

fn is_reliable(kind: Kind, has_clicks: Bool) -> Bool {
  margin: trellis.Decibels = if has_clicks { 3.0 } else { 0.0 }
  var usable = 0, missed = 0
  for seed in 0..wires_per_kind {
    var link = any_wire(kind, 11.0 + F64(margin.units) / 10.0, seed)
    line = trellis.measure(link.carry(trellis.training_burst())) else continue
    if line.best_rate(margin) is none { continue }
    usable += 1
    if not takes_a_refresh(edit link, has_clicks, seed) { missed += 1 }
  }

  clicks = if has_clicks { " and clicks" } else { "" }
  Console.print("{kind.name} echoes{clicks}: missed the refresh on {missed} of {usable} wires")

  // A wire that's just good enough may lose one block in 1,000. Finding none mustn't pass.
  1000 * missed < usable and usable >= wires_per_kind / 3
}

fn main() -> u8 {
  var status = u8(0)
  for kind in Kind.all {
    for has_clicks in [false, true] {
      if not is_reliable(kind, has_clicks) { status = 1 }
    }
  }

  status
}
