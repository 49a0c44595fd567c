fn sample(i: i16, q: i16) -> Sample { Sample { i, q } }

test "a clean wire changes nothing" (samples: List<Sample>) {
  var wire = Wire.clean()
  expect wire.carry(samples) == samples
}

test "each path delays, weakens and turns the signal" {
  var wire = Wire([Path { delay: 1, gain: 0.5 }, Path { delay: 3, gain: 0.25, phase: 90.0 }])
  expect wire.carry([sample(400, 40), sample(0, 0)]) == [sample(0, 0), sample(200, 20)]
  expect wire.carry([sample(0, 0), sample(0, 0)]) == [sample(0, 0), sample(-10, 100)]
}

test "a loud signal is clipped" {
  var wire = Wire([Path { gain: 10.0 }])
  expect wire.carry([sample(4000, -4000)]) == [sample(32_767, -32_768)]
}

// Returns what a path with a phase of 30 makes of (4096, 4096), or none if its gain is refused.
fn amplified(gain: F64) -> Sample? {
  var wire = Wire([Path { gain: try Gain.of(gain), phase: 30.0 }])
  wire.carry([sample(4096, 4096)])[0]
}

test amplified {
  1_000_000.0 => sample(32_767, 32_767)
  1_000_001.0 => none
  1e308       => none
  -1.0        => none
}

// Returns whether a wire can have this much noise.
fn accepts_noise(noise: F64) -> Bool {
  var wire = Wire([], noise: Gain.of(noise) else return false)
  wire.carry([signal.silence]) != [signal.silence]
}

test accepts_noise {
  1_000_000.0 => true
  1_000_001.0 => false
}

test "a huge phase only turns the signal" {
  // That's a whole number of turns.
  var wire = Wire([Path { phase: 360.0 * F64(2).powi(1015) }])
  expect wire.carry([sample(4096, 4096)]) == [sample(4096, 4096)]
}

fn heard_through(path: Path, sent: Sample) -> Sample {
  var wire = Wire([path])
  wire.carry([sent])[0]
}

// It can't clip, however it's turned.
type Quiet = i16 where -23_000 <= it <= 23_000

test "no phase changes the signal's strength" (phase: Degrees, i: Quiet, q: Quiet) {
  heard = heard_through(Path { phase }, sample(i, q))
  expect (F64(heard.i).hypot(F64(heard.q)) - F64(i).hypot(F64(q))).abs() <= 1.0
}

// Whether `heard` is `plain` times the gain, and then clipped. Both have been rounded.
fn is_scaled(heard: i16, plain: i16, gain: Gain) -> Bool {
  low = (gain * (F64(plain) - 0.51)).clamp(-32_768.0, 32_767.0)
  high = (gain * (F64(plain) + 0.51)).clamp(-32_768.0, 32_767.0)
  low - 0.5 <= F64(heard) <= high + 0.5
}

test "any gain scales the signal, and clips it to its own sign" (gain: Gain, i: Quiet, q: Quiet) {
  for degrees in 0..360 by 15 {
    phase = F64(degrees)
    plain = heard_through(Path { phase }, sample(i, q))
    heard = heard_through(Path { gain, phase }, sample(i, q))
    expect is_scaled(heard.i, plain.i, gain) and is_scaled(heard.q, plain.q, gain)
  }
}

test "it doesn't matter where the stream is cut" (pieces: List<List<Sample>>, delay: u8) {
  var whole = Wire([Path {}, Path { delay: delay % 32, gain: 0.5 }], noise: 0.1)
  var cut = copy whole, heard = List<Sample>()
  for piece in pieces { heard.append(cut.carry(piece)) }
  expect heard == whole.carry(pieces.flat_map(piece => piece))
}

test "the noise is as loud as was asked" {
  var wire = Wire([], noise: 0.25)
  heard = wire.carry(List.filled(20_000, signal.silence))
  power = heard.sum(noise => Int(noise.i).pow(2) + Int(noise.q).pow(2)) / heard.size
  expect (power.isqrt() - 1024).abs() <= 10
}
