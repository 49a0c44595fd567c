import ./tests/helpers { silence, two_echoes }
import ./wire { Path, Wire }

// The rate that's selected when a wire's noise is this far below its direct signal.
fn rate_at(snr: F64) -> Rate? {
  var link = Wire(two_echoes, noise: 0.5 * F64(10).pow(-snr / 20.0))
  line = measure(link.carry(training_burst())) else panic("the burst was heard")
  line.best_rate()
}

test rate_at {
  60.0 => :qam256
  29.0 => :qam128
  25.5 => :qam64
  22.5 => :qam32
  19.0 => :qam16
  16.0 => :qam8
  12.0 => none
}

test "a cut wire can't be measured" {
  var link = Wire([], noise: 0.01)
  expect measure(link.carry(training_burst())) is none
}

test "the first burst is the one that's measured, however long it takes to come" {
  var quiet = Wire([Path {}], noise: 0.01), noisy = Wire([Path {}], noise: 0.1)
  first = noisy.carry(training_burst())
  wait = silence(10_000)
  expect measure(first) is not none
  expect measure(wait + first + quiet.carry(training_burst())) == measure(first)
}

// These are the figures in README.md.
test required_snr {
  :qam8   => 11.0
  :qam16  => 14.5
  :qam32  => 17.5
  :qam64  => 21.0
  :qam128 => 24.0
  :qam256 => 27.0
}
