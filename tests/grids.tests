// The grid that's selected has to work on the wire that was measured.
import random
import ../trellis { Line, Rate, Sample, Sender }
import ../wire { Path, Wire }
import ./helpers {
  Kind, blocks_lost, carry_all, delivered, one_echo, one_per_block, plain_stream, receive, silence,
}

fn measure(edit link: Wire) -> Line {
  trellis.measure(carry_all(edit link, trellis.training_burst())) else panic("the burst was heard")
}

// Whether all of this many messages, which each fill a block, arrive on both kinds of link.
fn works(edit link: Wire, rate: Rate, count: Size) -> Bool {
  Kind.all.all(kind => blocks_lost(edit link, kind, rate, count, seed: count) == 0)
}

test "messages get through any echoes, at the rate that's selected" (seed: u32) {
  var rng = random.new(seed)
  gain = 0.02 + rng.float()
  var paths: List<Path> = [Path { gain, phase: 360.0 * rng.float() }]
  for _ in 0..rng.below(5) {
    delay = rng.between(1, 15)
    paths.push(Path { delay, gain: 0.6 * gain * rng.float(), phase: 360.0 * rng.float() })
  }

  var link = Wire(paths, noise: gain * F64(10).pow(-0.8 - rng.float()), seed: seed)
  line = trellis.measure(link.carry(trellis.training_burst())) else panic("the burst was heard")
  rate = line.best_rate() else panic("16 dB is enough for the sparsest grid")
  messages = one_per_block(rate, 8, seed)
  expect receive(rate, link.carry(plain_stream(rate, messages))) == delivered(messages)
}

test "messages get through at the selected rate when the direct signal is weaker than its echo" {
  var link = Wire([Path { gain: 0.3375 }, Path { delay: 3, gain: 0.8 }], 0.01, seed: 3)
  line = trellis.measure(link.carry(trellis.training_burst())) else panic("the burst was heard")
  rate = line.best_rate() else panic("30 dB is enough for a grid")
  messages = one_per_block(rate, 2)
  expect receive(rate, link.carry(plain_stream(rate, messages))) == delivered(messages)
}

test "a quiet wire gets the densest grid, though its echoes have most of the power" {
  var paths: List<Path> = [Path { gain: 0.2 }]
  for delay in 1..=9 {
    paths.push(Path { delay, gain: 0.18, phase: F64(37 * delay * delay) })
  }

  var link = Wire(paths)
  expect trellis.measure(link.carry(trellis.training_burst()))?.best_rate() == :qam256

  messages = one_per_block(:qam256, 2)
  expect receive(:qam256, link.carry(plain_stream(:qam256, messages))) == delivered(messages)
}

test "a weak path that comes 240 samples before the strong one gets a grid that works" {
  var link = Wire([Path { gain: 0.09 }, Path { delay: 240, gain: 0.5 }], noise: 0.005)
  line = measure(edit link)
  expect 12.0 <= line.snr <= 18.0
  expect line.best_rate() == :qam8 and works(edit link, :qam8, 100)
}

test "a weak path that has ended before the strong one's probe gets a grid that works" {
  var link = Wire([Path { gain: 0.05 }, Path { delay: 256, gain: 0.5 }], noise: 0.005)
  line = measure(edit link)
  expect 17.0 <= line.snr <= 23.0
  expect line.best_rate() is some(rate) and works(edit link, rate, 100)
}

test "two late echoes get a grid that works, even if their Frank sequences cancel" {
  set_time_limit(120s)
  (delay, periods) = (each(60, 130, 200, 238), each(1, 2))
  paths = [
    Path { gain: 0.5 },
    Path { delay, gain: 0.04 },
    Path { delay: delay + 16 * periods, gain: 0.04, phase: 180.0 },
  ]
  var link = Wire(paths, noise: 0.002)
  line = measure(edit link)
  expect 17.5 <= line.snr <= 20.5
  expect line.best_rate() is some(rate) and works(edit link, rate, 20)
}

test "whatever is sent after the burst doesn't count as noise, however soon it starts" (
  rate: Rate,
  message: List<u8>,
  pause: Place,
  end: Place,
  is_from_a_burst: Bool,
) {
  var near = Sender(rate), link = Wire([Path { gain: 0.5 }, Path { delay: 3, gain: 0.2 }], 0.005)
  near.send(message)
  next = near.transmit()[if is_from_a_burst { 0 } else { 543 }..].first_items(end)
  heard = link.carry(trellis.training_burst() + silence(pause) + next)
  expect trellis.measure(heard) == trellis.measure(heard[..543])
}

test "the silence after the burst doesn't change the ratio of a wire with no far path" {
  var link = Wire(one_echo, noise: 0.02, seed: each(0..100))
  heard = carry_all(edit link, trellis.training_burst())
  line = trellis.measure(heard) else panic("the burst was heard")
  expect heard.size == 843 and line.snr == trellis.measure(heard[..543])?.snr
}

test "a click after the burst doesn't count as noise" (at: Place, click: Sample, is_soft: Bool) {
  var link = Wire([Path { gain: 0.5 }, Path { delay: 3, gain: 0.2 }], noise: 0.005)
  var heard = carry_all(edit link, trellis.training_burst())
  heard[543 + at] = if is_soft { Sample { i: click.i % 2000, q: 1000 } } else { click }
  expect trellis.measure(heard) == trellis.measure(heard[..543])
}

// A weak path's place, from the first to the last, and its gain in thousandths.
type Place = Int where 0 <= it <= 270
type Weakness = Int where 5 <= it <= 40
type WeakPaths = List<(Place, Weakness)> where 1 <= it.size <= 4

test "paths up to 270 samples apart count as noise in any order, and the grid works" (
  strong_at: Place,
  weak: WeakPaths,
  seed: u32,
) {
  set_time_limit(120s)
  strong = each(0, strong_at, 270)
  var rng = random.new(seed), paths: List<Path> = [Path { delay: strong, gain: 0.5 }]
  for (delay, size) in weak {
    // Those that are nearer can be canceled.
    if (delay - strong).abs() > 15 and paths.all(path => path.delay != delay) {
      paths.push(Path { delay, gain: F64(size) / 1000.0, phase: 360.0 * rng.float() })
    }
  }

  noise = 0.001 + 0.02 * rng.float()
  var link = Wire(paths, noise, seed), unwanted = noise * noise
  for path in paths[1..] { unwanted += path.gain * path.gain }
  line = measure(edit link)
  expect F64(line.snr.units) / 10.0 <= 10.0 * (0.25 / unwanted).log10() + 3.0
  if line.best_rate() is some(rate) { expect works(edit link, rate, 4) }
}

// A path of 0.5, and a weaker one that's `lead` samples before it.
fn with_a_first_path(gain: F64, lead: Size, noise: F64) -> Wire {
  Wire([Path { gain }, Path { delay: lead, gain: 0.5 }], noise)
}

test "a quiet wire gets a grid that works, though its first path is about a sixth of its next" {
  set_time_limit(120s)
  var link = with_a_first_path(F64(2 * each(30..=50)) / 1000.0, lead: 5, noise: 0.0005)
  expect measure(edit link).best_rate() is some(rate) and works(edit link, rate, 100)
}

test "a wire with no noise gets a grid that works, though its first path is a sixth of its next" {
  var link = with_a_first_path(0.0833, lead: 5, noise: 0.0)
  expect measure(edit link).best_rate() is some(rate) and works(edit link, rate, 100)
}

type Lead = Int where 1 <= it <= 15

test "a quiet wire gets a grid that works, however weak a path comes just before the strong one" (
  lead: Lead,
  is_turned: Bool,
  seed: u32,
) {
  set_time_limit(120s)
  var rng = random.new(seed)
  strong = 0.05 + rng.float()
  weak = strong / (1.0 + each(0.0, 4.0, 8.0) + 4.0 * rng.float())
  phase = if is_turned { 360.0 * rng.float() } else { 0.0 }
  noise = strong * F64(10).pow(-35.0 / 20.0) * rng.float()
  var link = Wire([Path { gain: weak, phase }, Path { delay: lead, gain: strong }], noise, seed)
  expect measure(edit link).best_rate() is some(rate) and works(edit link, rate, 4)
}
