import ./wire { Path, Wire }

const echoing = [
  Path { delay: 2, gain: 0.5, phase: 40.0 },
  Path { delay: 5, gain: 0.25, phase: 160.0 },
  Path { delay: 17, gain: 0.1, phase: -75.0 },
]

// The rate that's selected on the echoing wire, when its noise is this far below the direct signal.
fn rate_at(snr: F64) -> Rate? {
  var link = Wire(echoing, noise: 0.5 * F64(10).pow(-snr / 20.0))
  line = measure(link.carry(training_burst())) else panic("the burst was heard")
  line.best_rate()
}

test rate_at {
  60.0 => :qam256
  29.0 => :qam128
  25.5 => :qam64
  22.5 => :qam32
  19.0 => :qam16
  16.0 => :qam8
  12.0 => none
}

test "a cut wire can't be measured" {
  var link = Wire([], noise: 0.01)
  expect measure(link.carry(training_burst())) is none
}
