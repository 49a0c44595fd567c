import random
import ./forgery
import ./sender { Sender }
import /tests/helpers { silence }
import /wire { Path, Wire }

const sample_header = Header { rate: :qam64, block_number: 0x0102, digest: 0x0304, interval: 8 }

expect size <= 1092

test "the header's format, worked by hand" {
  var one: List<u8> = [3, 2, 1, 0, 0, 4, 3, 0, 0, 8, 0, 0, 0, 0, 0, 0, 0]
  one.put_le32(crc.crc32(0, one))
  expect encode(sample_header)[..64] == concat([one, one, one, [0]])
}

test "a header is read from any copy that's whole" (header: Header) {
  for kept in 0..=copy_count {
    var bytes = encode(header)
    for n in 0..copy_count {
      if n != kept { bytes[n * copy_size + 7 * n] ^= 1 }
    }

    expect decode(bytes) == if kept < copy_count { some(header) } else { none }
  }
}

test "a header with a good checksum and no such rate or interval is refused" {
  (at, byte) = each((0, u8(6)), (9, 0), (16, 0x80))
  var one = copy encode(sample_header)[..fields_size]
  one[at] = byte
  one.put_le32(crc.crc32(0, one))
  expect decode_copy(one) is none
}

test "a refresh is found where it is, and measures the wire as a burst does" (
  header: Header,
  delay: u8,
) {
  paths = [Path { delay, gain: 0.5 }, Path { delay: Size(delay) + 3, gain: 0.2, phase: 120.0 }]
  var link = Wire(paths, noise: 0.02)
  heard = link.carry(modulate(header)[..] + silence(delay))
  line = training.measure(heard) else panic("the burst was heard")
  expect find(heard) == Found { header, line, end: heard_size + delay }
}

test "a refresh is found by its echo, even if its first samples were missed" {
  var link = Wire([Path { gain: 0.3 }, Path { delay: 15 }])
  missed = each(0, 1, 15)
  found = find(link.carry(modulate(sample_header))[missed..])
  expect found?.header == sample_header and found?.end == heard_size - missed
}

test "a burst alone isn't a refresh, and doesn't hide one that follows" {
  expect find(burst.samples[..] + silence(size)) is none
  expect find(burst.samples[..] + modulate(sample_header)[..])?.end == 543 + heard_size
}

test "a refresh that's cut short isn't taken" {
  expect find(modulate(sample_header)[..each(0, 543, heard_size - 1)]) is none
}

// A plain qam256 stream, whose blocks are made to look like these samples.
fn imitation(target: [Sample]) -> List<Sample> {
  var near = Sender(:qam256)
  for message in forgery.imitate(target) { near.send(message) }
  near.transmit()
}

// Whether a burst is noticed, and a header can be read where a refresh would have one.
fn looks_like_a_refresh(heard: [Sample]) -> Bool {
  found = training.find(heard, :receiving) else return false
  symbols = heard.slice(found.start() + header_start, found.start() + seal_start) else return false
  decode(viterbi.decode(header_rate, found.estimate.channel, symbols)) is not none
}

// Up to three echoes, each of up to this gain.
fn any_wire(seed: Int, strongest: F64, noise: F64 = 0.003) -> Wire {
  var rng = random.new(seed), paths: List<Path> = [Path { gain: 0.3, phase: 360.0 * rng.float() }]
  for _ in 0..rng.below(4) {
    delay = rng.between(1, 15)
    paths.push(Path { delay, gain: strongest * rng.float(), phase: 360.0 * rng.float() })
  }

  Wire(paths, noise, seed)
}

test "messages that imitate a refresh aren't taken for one, wherever in a block they start" {
  set_time_limit(120s)
  var near_misses = 0
  for shift in 0..block.size {
    var link = any_wire(shift, strongest: 0.3)
    heard = link.carry(imitation(silence(shift) + modulate(sample_header)[..] + silence(15)))[543..]
    expect find(heard) is none
    if looks_like_a_refresh(heard) { near_misses += 1 }
  }

  expect near_misses > 200
}

test "a plain Sender's burst isn't a refresh, even with a message that imitates the rest" (
  header: Header,
  seed: u32,
) {
  var link = any_wire(seed, strongest: 0.1)
  heard = link.carry(imitation(modulate(header)[header_start..]))
  expect looks_like_a_refresh(heard) and find(heard) is none
}

test "a refresh with a dropout or a long, loud click in it isn't taken" {
  var heard = modulate(sample_header)
  at = 15 + 22 * each(0..38)
  heard[at..at + 15].fill(each(signal.silence, Sample { i: 20_000, q: 20_000 }))
  expect find(heard) is none
}

test "a refresh with two loud samples that are under 15 apart isn't taken" {
  var heard = modulate(sample_header)
  distance = each(1..=15)
  for at in [100, 100 + distance] { heard[at].i = 20_000 }
  expect (find(heard) is none) == (distance < 15)
}

type ClickPlace = Int where 0 <= it < heard_size
type ClickSpacing = Int where 400 <= it <= heard_size

test "one-sample clicks that are 400 or more apart don't cost a refresh, whatever the echoes" (
  header: Header,
  seed: u32,
  place: ClickPlace,
  spacing: ClickSpacing,
  click: Sample,
) {
  var link = any_wire(seed, strongest: each(0.15, 1.2), noise: 0.01)
  var heard = link.carry(modulate(header))
  for at in place % spacing..heard.size by spacing { heard[at] = click }
  expect find(heard)?.header == header
}

test "every window of the burst and the seal would be missed if it were silent" {
  sent = modulate(sample_header)
  for at in 0..=heard_size - window_size {
    if burst.heard_size - window_size < at < seal_start { continue }
    energy = sent[at..at + window_size].sum(point => Int(point.i).pow(2) + Int(point.q).pow(2))
    expect 2 * energy > 3 * max_error
  }
}

test "a refresh gets through noise that qam8 can barely bear" (header: Header, seed: u32) {
  var link = any_wire(seed, strongest: 0.15, noise: 0.3 * F64(10).pow(-11.0 / 20.0))
  expect find(link.carry(modulate(header)))?.header == header
}
