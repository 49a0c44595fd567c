// A simulated intercar wire, with loss, delay, echoes and noise, for trying the modem out.
//
// It stands for the physical world, so it uses floats, and shares no arithmetic with the modem.

pub module

must not panic

import random
import ./modem/signal
import ./trellis { Sample }

// An amplitude, as a multiple of the amplitude that's sent. So 0.1 is 20 dB down. The limit keeps
// the wire's sums far from overflowing.
pub type Gain = F64 where 0.0 <= it <= 1_000_000.0
pub type Degrees = F64 where it.is_finite()

// One way that the signal reaches the far end: directly, or after bouncing off a coupling. Its
// delay is in samples.
pub data Path { delay: Size = 0, gain: Gain = 1.0, phase: Degrees = 0.0 }

data Tap { delay: Size, re: F64, im: F64 }

pub type Wire {
  taps: List<Tap>,
  longest_delay: Size,
  in_flight: List<Sample>,  // What was sent lately, oldest first.
  deviation: F64,           // That of the noise on each axis.
  rng: random.Rng,
}

// `noise` is the root mean square of the white Gaussian noise that's added at the far end. The same
// seed gives the same noise.
pub fn Wire.new(paths: [Path], noise: Gain = 0.0, seed: Int = 0) -> Wire {
  var taps = List<Tap>(), longest_delay: Size = 0
  for path in paths {
    angle = (path.phase % 360.0).to_radians()  // A huge angle has no sine.
    taps.push(Tap { delay: path.delay, re: path.gain * angle.cos(), im: path.gain * angle.sin() })
    longest_delay = max(longest_delay, path.delay)
  }

  deviation = noise * F64(signal.level) / F64(2).sqrt()
  Wire { taps, longest_delay, in_flight: [], deviation, rng: random.new(seed) }
}

// A wire that changes nothing.
pub fn Wire.clean() -> Wire { Wire([Path {}]) }

// Returns what the far end hears while these samples are sent. What's still on its way comes out in
// the next call. A sample that's too loud is clipped, as a converter would clip it.
pub fn Wire.carry(edit self, samples: [Sample]) -> List<Sample> {
  claim result.size == samples.size

  var heard = List<Sample>()
  for at in 0..samples.size {
    var i = @deviation * @rng.normal(), q = @deviation * @rng.normal()
    for tap in @taps {
      sent = sent_at(at - tap.delay, @in_flight, samples)
      i += F64(sent.i) * tap.re - F64(sent.q) * tap.im
      q += F64(sent.i) * tap.im + F64(sent.q) * tap.re
    }

    heard.push(Sample { i: digitize(i), q: digitize(q) })
  }

  @in_flight.extend(samples.last_items(@longest_delay))
  @in_flight.remove_range(0, max(@in_flight.size - @longest_delay, 0))
  heard
}

// A negative position is one before this call. Before its first call, the wire was silent.
fn sent_at(at: Int, earlier: [Sample], samples: [Sample]) -> Sample {
  require at < samples.size

  if at >= 0 { samples[at] } else { earlier.get(earlier.size + at) else signal.silence }
}

fn digitize(value: F64) -> i16 { i16(value.round().to_int_clamped(-32_768, 32_767)) }
