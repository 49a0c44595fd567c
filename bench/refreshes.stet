// A refresh has to get through on any wire that's good enough for qam8. This tries random wires
// that only just are, and counts the refreshes that a new receiver fails to take.
import random
import ../trellis { FollowingReceiver, Rate, RefreshingSender }
import ../wire { Path, Wire }

const wires_per_kind = 5000

// `chance` is that of an echo at each delay, and the gains are relative to the direct signal.
table Kind | chance: F64 | strongest: F64 | latest: Int {
  mild     | 0.2         | 0.5            | 15
  strong   | 0.15        | 3.0            | 15
  dominant | 0.07        | 8.0            | 15
  crowded  | 0.7         | 1.0            | 15
  late     | 0.03        | 0.2            | 100
}

// Its noise is 11 to 13 dB below the direct signal, unless late echoes take that place.
fn any_wire(kind: Kind, seed: Int) -> Wire {
  var rng = random.new(seed), paths: List<Path> = [Path { gain: 0.2, phase: 360.0 * rng.float() }]
  for delay in 1..=kind.latest {
    if rng.float() < kind.chance {
      gain = 0.2 * kind.strongest * rng.float()
      paths.push(Path { delay, gain, phase: 360.0 * rng.float() })
    }
  }

  snr = 11.0 + rng.float() * if kind is :late { 15.0 } else { 2.0 }
  Wire(paths, 0.2 * F64(10).pow(-snr / 20.0), seed)
}

// The refresh comes in the middle of a stream, so it has the echoes of the block before it.
fn takes_a_refresh(edit link: Wire, rate: Rate) -> Bool {
  var sender = RefreshingSender(rate, interval: 1), receiver = FollowingReceiver()
  _ = link.carry(sender.transmit())
  _ = receiver.push(link.carry(sender.transmit()))
  receiver.rate == rate
}

fn main() -> u8 {
  var status = u8(0)
  for kind in Kind.all {
    var usable = 0, missed = 0
    for seed in 0..wires_per_kind {
      var link = any_wire(kind, seed)
      line = trellis.measure(link.carry(trellis.training_burst())) else continue
      if line.best_rate(margin: 0.0) is none { continue }
      usable += 1
      if not takes_a_refresh(edit link, Rate.all[seed % Rate.all.size]) { missed += 1 }
    }

    Console.print("{kind.name} echoes: missed the refresh on {missed} of {usable} wires")

    // A wire that's just good enough may lose one block in 1,000. Finding none mustn't pass.
    if 1000 * missed >= usable or usable < wires_per_kind / 3 { status = 1 }
  }

  status
}
