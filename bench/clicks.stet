// Puts a click in the Sender's burst on each of 10,000 random wires, and counts the wires on which
// that costs any of the blocks that follow.
import random
import ../trellis { Receiver, Sample, Sender }
import ../wire { Path, Wire }

const wire_count = 10_000

// The direct signal has at least a quarter of the power, and is 16 to 36 dB above the noise.
fn any_wire(edit rng: random.Rng, seed: Int) -> Wire {
  gain = F64(10).pow(-1.5 * rng.float())
  var paths: List<Path> = [Path { gain, phase: 360.0 * rng.float() }]
  for _ in 0..rng.below(4) {
    delay = rng.between(1, 15)
    paths.push(Path { delay, gain: 0.55 * gain * rng.float(), phase: 360.0 * rng.float() })
  }

  Wire(paths, noise: gain * F64(10).pow(-0.8 - rng.float()), seed: seed)
}

// Up to 32 samples of any loudness, which are added to the signal or take its place.
fn add_click(edit rng: random.Rng, edit burst: [Sample]) {
  size = rng.between(1, 32)
  at = rng.between(0, burst.size - size)
  peak = 1 << rng.between(0, 16)
  kept = rng.below(2)
  for edit sample in burst[at..at + size] {
    sample.i = i16((kept * sample.i + rng.between(-peak, peak)).clamp(-32_768, 32_767))
    sample.q = i16((kept * sample.q + rng.between(-peak, peak)).clamp(-32_768, 32_767))
  }
}

fn survives(seed: Int) -> Bool {
  var rng = random.new(seed), link = any_wire(edit rng, seed)
  line = trellis.measure(link.carry(trellis.training_burst())) else panic("the burst was heard")
  rate = line.best_rate() else panic("16 dB is enough for the sparsest grid")

  var sender = Sender(rate), receiver = Receiver(rate)
  message = rng.bytes(150 * rate.bits)
  sender.send(message)
  var heard = link.carry(sender.transmit())
  add_click(edit rng, edit heard[..trellis.training_burst().size])
  receiver.push(heard) == [:message(message)]
}

fn main() -> u8 {
  var failures = 0
  for seed in 0..wire_count {
    if not survives(seed) { failures += 1 }
  }

  Console.print("A click in the burst cost a block on {failures} of {wire_count} wires")
  if failures == 0 { 0 } else { 1 }
}
