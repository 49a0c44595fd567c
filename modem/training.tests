import ./channel { Echo, Inverse }
import ./training/probe { stretch_count, stretch_size }
import /tests/helpers { silence }
import /wire { Path, Wire }

fn line_of(heard: [Sample]) -> Line? { estimate_with_lead(heard, 0, :receiving)?.line(tail: []) }

// The line that `measure` gives, or the one that a receiver gets.
fn line_for(purpose: Purpose, heard: [Sample]) -> Line? {
  match purpose {
    :measuring => measure(heard)
    :receiving => find(heard, :receiving)?.estimate.line(tail: [])
  }
}

fn train(paths: [Path], noise: F64 = 0.0, seed: Int = 0) -> Line {
  var link = Wire(paths, noise, seed)
  line_of(link.carry(burst.samples)[..heard_size]) else panic("the burst was heard")
}

test "a clean wire has no loss and no echoes" {
  line = train([Path {}])
  expect line.channel.inverse == Inverse { re: channel.inverse_unity, im: 0 }
  expect line.channel.echoes.all(echo => echo == Echo { re: 0, im: 0 })
  expect line.snr > 100.0
}

// The proof that every message returns on a clean wire rests on this.
expect examine_the_burst_itself() == (0, channel.clean)

// With refreshes, it rests on this too.
expect not probe.is_noticed_early(each(1..=heard_size))

test "an echo is found at its delay, relative to the direct signal" {
  delay = each(1..=max_echo_delay)
  line = train([Path { gain: 0.5, phase: 90.0 }, Path { delay, gain: 0.125, phase: 180.0 }])
  expect line.channel.inverse == Inverse { re: 0, im: -2 * channel.inverse_unity }
  for k, echo in line.channel.echoes {
    expect echo == Echo { re: 0, im: if k + 1 == delay { 1024 } else { 0 } }
  }
}

// The errors in the echoes' gains add a sixteenth to the noise, which is 0.26 dB.
test "the noise is measured to within a decibel, whatever the echoes" {
  snr = each(5, 15, 25, 35, 45)
  paths = [
    Path { gain: 0.3, phase: 33.0 },
    Path { delay: 2, gain: 0.2 },
    Path { delay: 15, gain: 0.1 },
  ]
  line = train(paths, noise: 0.3 * F64(10).pow(F64(-snr) / 20.0), seed: each(0..4))
  expect (line.snr.units - (10 * snr - 3)).abs() <= 10
}

// It's there in the probe, and the Frank sequence takes it for an earlier echo, which isn't there.
test "an echo that's too late to cancel counts as noise, twice over" {
  line = train([Path {}, Path { delay: each(17, 24, 40), gain: 0.1 }])
  expect 16.0 <= line.snr <= 18.0
}

test "silence is no line" { expect line_of([signal.silence; heard_size]) is none }

fn start_found(paths: [Path], noise: F64, purpose: Purpose = :measuring) -> Int? {
  var link = Wire(paths, noise)
  find(link.carry(burst.samples[..] + silence(300)), purpose)?.start()
}

test "a burst is found wherever it starts, in silence or in noise as loud as itself" {
  delay = each(0, 1, 16, 300)
  paths = [Path { delay, gain: 0.1, phase: 200.0 }, Path { delay: delay + 3, gain: 0.05 }]
  expect start_found(paths, each(0.0, 0.1), each(Purpose.all)) == delay
}

test "the direct signal is the first path, unless it's very faint, even if an echo is stronger" {
  expect start_found([Path { delay: 5, gain: 0.5 }, Path { delay: 7 }], noise: 0.0) == 5
  expect start_found([Path { delay: 5, gain: 0.1 }, Path { delay: 7 }], noise: 0.0) == 7
}

// Where the burst is found if a path at 7 is this many times as strong as one at 5.
fn start_with_echo(purpose: Purpose, ratio: F64) -> Int? {
  start_found([Path { delay: 5, gain: 1.0 / ratio }, Path { delay: 7 }], 0.0, purpose)
}

test start_with_echo {
  :measuring, 2.3 => 5
  :measuring, 3.2 => 5
  :measuring, 5.9 => 5
  :measuring, 7.4 => 5
  :measuring, 7.6 => 7
  :receiving, 7.9 => 5
  :receiving, 8.1 => 7
}

test "a weak first path is left as noise where that's clearer" {
  paths = [Path { delay: 5, gain: 0.2 }, Path { delay: 7 }]
  expect start_found(paths, noise: 0.04) == 5
  expect start_found(paths, noise: 0.1) == 7
}

test "the direct signal is found from its echo, even if its first samples were missed" {
  var link = Wire([Path { gain: 0.3 }, Path { delay: 15 }])
  missed = each(0, 1, 15)
  expect find(link.carry(burst.samples)[missed..], each(Purpose.all))?.start() == -missed
}

// Drowns the probe in a signal that's this many times as strong, and isn't like it at all: each
// pair of its points, swapped and mirrored.
fn drowned_burst(power: F64) -> List<Sample> {
  var heard = copy burst.samples[..]
  for at in probe_start..heard_size {
    other = burst.samples[at ^ 1]
    gain = if at % 2 == 0 { power.sqrt() } else { -power.sqrt() }
    heard[at].i += i16((gain * F64(other.i)).to_int_clamped(-20_000, 20_000))
    heard[at].q -= i16((gain * F64(other.q)).to_int_clamped(-20_000, 20_000))
  }

  heard
}

fn is_found_under(purpose: Purpose, power: F64) -> Bool {
  find(drowned_burst(power), purpose)?.start() == 0
}

// A path needs an eighth of the power to be measured, and a ninth to be trained on.
test is_found_under {
  :measuring, 6.98 => true
  :measuring, 7.02 => false
  :receiving, 7.98 => true
  :receiving, 8.02 => false
}

// The same on a faint wire, with clicks over the first half of the probe.
fn is_half_found_under(power: F64) -> Bool {
  var link = Wire([Path { gain: 0.01 }]), heard = link.carry(drowned_burst(power))
  for n in 0..stretch_count / 2 {
    click = Sample { i: i16(250 << n), q: 0 }
    heard[probe_start + n * stretch_size..][..stretch_size].fill(click)
  }

  find(heard, :receiving)?.start() == 0
}

// Noise is likelier to resemble a short piece of the probe, so that has to stand out more.
test is_half_found_under {
  4.0 => true
  5.0 => false
}

test "noise counts toward the power that a path needs an eighth of" {
  expect start_found([Path { gain: 0.1 }], noise: 0.2) == 0
  expect start_found([Path { gain: 0.1 }], noise: 0.4) is none
}

test "the margin is 3 dB unless the caller chooses another" {
  rate = each(Rate.all)
  clean = train([Path {}])
  enough = selection.required_snr(rate) + 3.0
  expect Line { ..clean, snr: enough }.best_rate() == rate
  expect Line { ..clean, snr: enough - 0.1 }.best_rate() == Rate.all.get(Int(rate) - 1)
  expect Line { ..clean, snr: enough - 0.1 }.best_rate(margin: 2.9) == rate
}

test "noise isn't a burst, and nor is a burst that's cut short" {
  purpose = each(Purpose.all)
  expect start_found([], each(0.0, 0.0001, 1.0, 100.0), purpose) is none
  expect find(burst.samples[..each(0, heard_size - 1)], purpose) is none
  expect find(burst.samples[1..], purpose) is none
}

test "a click in the Frank sequence changes nothing that's measured on a quiet wire" {
  var link = Wire([Path { gain: 0.5, phase: 40.0 }, Path { delay: 9, gain: 0.25 }])
  var heard = link.carry(burst.samples[..heard_size])
  line = line_of(heard) else panic("the burst was heard")
  size = each(1, 12, 100)
  at = each(0, 15, 16, 100, probe_start - size)
  heard[at..at + size].fill(Sample { i: each(i16(0), 2000, 32_767), q: -2000 })
  expect line_of(heard) == line
}

test "clicks in the probe don't hide the burst, or change its echoes, but they count as noise" {
  var link = Wire([Path { gain: 0.1 }, Path { delay: 3, gain: 0.2, phase: 70.0 }], noise: 0.001)
  var heard = link.carry(burst.samples)
  purpose = each(Purpose.all)
  quiet = line_for(purpose, heard) else panic("the burst was heard")
  strength = each(i16(1500), 3000, 32_767)
  for at in 300..each(301, 500) by 90 {
    heard[at..at + 12].fill(Sample { i: strength, q: strength })
  }

  expect find(heard, purpose)?.start() == 0
  expect line_for(purpose, heard) is some(line)
    and line.channel == quiet.channel
    and line.snr < quiet.snr
}

test "clicks aren't a burst, in silence or in noise" (
  clicks: List<(u8, u8, Sample)>,
  is_noisy: Bool,
  purpose: Purpose,
) {
  var link = Wire([], noise: if is_noisy { 0.01 } else { 0.0 })
  var heard = link.carry(silence(800))
  for (at, size, sample) in clicks { heard[probe_start + Int(at)..][..size].fill(sample) }
  expect find(heard, purpose) is none
}

test "a burst is judged the same, whatever was heard before it" (
  lead: u8,
  click_at: u8,
  purpose: Purpose,
  seed: u32,
) {
  noise = 0.1 * F64(purpose.power_parts - 1).sqrt()  // A close call.
  var link = Wire([Path { delay: lead, gain: 0.1 }], noise, seed)
  var heard = link.carry(burst.samples[..] + List.filled(Size(lead), signal.silence))
  heard[probe_start + Int(lead) + Int(click_at)].i = 32_767
  expect line_for(purpose, heard) == line_for(purpose, heard[lead..])
}
