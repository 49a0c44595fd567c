// A RefreshingSender and a FollowingReceiver together, as a user sees them.
import random
import ../trellis { Event, FollowingReceiver, Interval, Rate, RefreshingSender, Sample }
import ../wire { Path, Wire }
import ./helpers { damaged, delivered, no_links, numbered, one_echo, refreshing_stream, silence }
import ./sizes { block_size, refresh_size }

// Where a block starts, in a stream with an interval of 8.
fn start_of(block: Size) -> Size { (block / 8 + 1) * refresh_size + block * block_size }

fn forty_blocks() -> List<Sample> { refreshing_stream(:qam64, 8, numbered(:qam64, 40)) }

fn carry(samples: [Sample], noise: F64 = 0.02) -> List<Sample> {
  var link = Wire(one_echo, noise)
  link.carry(samples)
}

// What a new FollowingReceiver makes of these samples, with each run of damaged blocks as one.
fn outline(heard: [Sample]) -> List<Event> {
  var far = FollowingReceiver()
  squeeze(far.push(heard))
}

fn squeeze(events: [Event]) -> List<Event> {
  var kept = List<Event>()
  for event in events {
    if event != :damaged or kept.last() != :damaged { kept.push(event) }
  }

  kept
}

// Those of the forty messages.
fn messages(from: Size, to: Size) -> List<Event> { delivered(numbered(:qam64, 40)[from..to]) }

test "a clean stream gives its messages and nothing else, whole or one sample at a time" {
  interval = each(8, 1)
  stream = refreshing_stream(:qam64, interval, numbered(:qam64, 40))
  expect stream.size == 40 / interval * refresh_size + 40 * block_size
  expect interval == 1 or stream.size <= 16_380

  var far = FollowingReceiver(), events = List<Event>()
  for piece in stream.chunks(each(stream.size, 1)) { events.append(far.push(piece)) }
  expect events == messages(0, 40)
}

expect forty_blocks().size == 15_240

test "a sample that's lost or doubled costs only the blocks up to the next refresh" {
  var heard = carry(forty_blocks())
  at = start_of(10) + block_size / 2
  if each(true, false) { heard.remove(at) } else { heard.insert(at, heard[at]) }
  expect outline(heard) == messages(0, 10) + damaged(1) + messages(16, 40)
}

test "two slips that cancel within a refresh cost no more than that" {
  stream = forty_blocks()
  (start, end) = (start_of(8) - refresh_size, start_of(8))
  heard = stream[..start] + stream[start + 16..end] + silence(16) + stream[end..]
  expect outline(heard) == messages(0, 8) + damaged(1) + messages(16, 40)
}

test "a whole interval that's cut out is reported, though no block fails" {
  stream = refreshing_stream(:qam64, 8, [List.filled(1848, u8(1)), List.filled(1848, u8(2)), [3]])
  heard = stream[..start_of(8) - refresh_size] + stream[start_of(16) - refresh_size..]
  expect outline(heard) == [:damaged, :message([3])]
}

test "a receiver that's switched on late joins at the next refresh, and says that it was late" {
  expect outline(carry(forty_blocks())[start_of(6) + block_size / 2..])
    == damaged(1) + messages(8, 40)
}

test "the burst for measuring isn't a refresh" {
  var far = FollowingReceiver()
  expect far.push(trellis.training_burst() + silence(1505)) == [:no_link]
  expect far.line is none and far.rate is none
  expect far.push(forty_blocks()) == messages(0, 40)
}

test "a refresh that's silent, or has a long click anywhere in it, costs nothing" {
  set_time_limit(120s)
  stream = carry(forty_blocks())
  start = start_of(16) - refresh_size
  expect outline(stream[..start] + silence(refresh_size) + stream[start_of(16)..])
    == messages(0, 40)

  var joined = FollowingReceiver()
  expect joined.push(stream[..start]) == messages(0, 16)
  for at in 0..=refresh_size - 128 {
    var far = copy joined, rest = copy stream[start..start_of(25)]
    rest[at..at + 128].fill(Sample { i: 20_000, q: 20_000 })
    expect far.push(rest) == messages(16, 25)
  }
}

test "a click every 800 samples costs only the blocks that it falls in" {
  set_time_limit(120s)
  sent = List.filled_by(1000, k => u16(k).le_bytes()[..] + List.filled(56, u8(7)))
  var heard = carry(refreshing_stream(:qam8, 8, sent)), far = FollowingReceiver()
  loudness = each(5000, 30_000)
  for at in 400..heard.size by 800 { heard[at].i = i16(min(Int(heard[at].i) + loudness, 32_767)) }

  expect far.push(heard[..start_of(0)]) == [] and far.rate == :qam8
  events = far.push(heard[start_of(0)..])
  expect events.size == 1000

  var untouched = 0
  for k, event in events {
    has_click = (start_of(k) + block_size + 399) / 800 > (start_of(k) + 399) / 800
    if not has_click { untouched += 1 }
    expect event == :message(sent[k]) or (has_click and event == :damaged)
  }

  expect untouched == 660
}

test "the last rate that's asked for takes effect at the next refresh, in mid-message" {
  var near = RefreshingSender(:qam256, interval: 8), far = FollowingReceiver()
  message = List.filled_by(3000, at => u8(at % 251))
  near.send(message)
  var stream = near.transmit(max_blocks: 3)
  near.request_rate(:qam32)
  near.request_rate(:qam8)
  stream.append(near.transmit())
  expect stream.size == 4 * refresh_size + 30 * block_size

  expect far.push(stream[..start_of(8) - refresh_size]) == [] and far.rate == :qam256
  expect far.push(stream[start_of(8) - refresh_size..]) == [:message(message)]
  expect far.rate == :qam8
}

test "a new sender is followed, and the change is reported" {
  heard = forty_blocks()[..start_of(20)] + refreshing_stream(:qam16, 3, [[7]])
  expect outline(heard) == messages(0, 20) + [:damaged, :message([7])]
}

test "a refresh shows when to step down, though no block gets through" {
  var near = RefreshingSender(:qam256, interval: 8), far = FollowingReceiver()
  var link = Wire(one_echo, noise: 0.08), events = List<Event>()
  for _ in 0..16 { events.append(far.push(link.carry(near.transmit()))) }
  expect squeeze(events) == damaged(1)
  expect far.rate == :qam256 and far.line?.best_rate(margin: 3.0) == :qam8

  near.request_rate(:qam8)
  near.send([7])
  expect far.push(link.carry(near.transmit())) == [:message([7])]
}

test "a phase that turns slowly costs nothing" {
  set_time_limit(120s)
  sent = numbered(:qam256, 1000)
  var heard = carry(refreshing_stream(:qam256, 8, sent), noise: 0.005)
  for at, edit sample in heard {
    var turned = Wire([Path { phase: F64(at) / 3000.0 }])
    sample = turned.carry([sample])[0]
  }

  expect outline(heard) == delivered(sent)
}

// Passes the refreshes before these blocks through one more wire, and leaves the rest alone.
fn distort(take heard: List<Sample>, blocks: [Size], take link: Wire) -> List<Sample> {
  for block in blocks {
    edit refresh = heard[start_of(block) - refresh_size..start_of(block)]
    refresh.copy_from(link.carry(refresh))
  }

  heard
}

test "refreshes that are taken, but give a wrong measure of the wire, cost nothing" {
  sent = numbered(:qam256, 40)
  link = each(
    Wire([Path {}], noise: 0.12),
    Wire([Path { gain: 0.8 }]),
    Wire([Path { phase: 20.0 }]),
    Wire([Path {}, Path { delay: 5, gain: 0.2 }]),
    Wire([Path { delay: 15 }]),
  )
  heard = distort(carry(refreshing_stream(:qam256, 8, sent), noise: 0.018), [8, 16, 24, 32], link)
  var far = FollowingReceiver()
  expect far.push(heard[..start_of(8) - refresh_size]) == delivered(sent[..8])
  first = far.line
  expect far.push(heard[start_of(8) - refresh_size..]) == delivered(sent[8..]) and far.line != first
}

test "noise in a refresh costs nothing, though it hides a weak direct signal behind its echo" {
  var link = Wire([Path { gain: 0.2 }, Path { delay: 2 }], noise: 0.001)
  heard = distort(link.carry(forty_blocks()), [16], Wire([Path {}], noise: 0.1))
  expect outline(heard) == messages(0, 40)
}

test "the refresh that showed a change in the wire is still trusted after a distorted one" {
  var heard = forty_blocks(), turned = Wire([Path { phase: 90.0 }])
  edit rest = heard[start_of(8) - refresh_size..]
  rest.copy_from(turned.carry(rest))
  var far = FollowingReceiver()
  expect far.push(distort(heard, [24], Wire([Path { phase: 20.0 }]))) == messages(0, 40)
}

test "a click in a refresh lowers the line until the next one, and costs no message" {
  var heard = forty_blocks(), far = FollowingReceiver()
  heard[400] = Sample { i: 30_000, q: 0 }
  expect far.push(heard[..refresh_size]) == []
  expect far.rate == :qam64 and far.line is some(line) and line.best_rate() is none
  expect far.push(heard[refresh_size..]) == messages(0, 40)
  expect far.line?.best_rate() == :qam256
}

// What comes of the forty blocks if two in a row are replaced by those that are eight later.
fn with_a_false_gap(first: Size) -> List<Event> {
  stream = forty_blocks()
  var heard = copy stream, far = FollowingReceiver()
  heard[start_of(first)..][..2 * block_size].copy_from(
    stream[start_of(first + 8)..][..2 * block_size]
  )
  far.push(heard)
}

test "two blocks that look like a gap cost one more, unless a refresh ends the doubt first" {
  expect with_a_false_gap(4) == messages(0, 4) + damaged(3) + messages(7, 40)
  expect with_a_false_gap(6) == messages(0, 6) + damaged(2) + messages(8, 40)
}

test "a wire that changes at a refresh costs nothing, even if its delay does" {
  stream = forty_blocks() + silence(60)
  (before, after) = (20, each(0, 4, 5, 19, 20, 21, 35, 36, 60))
  var first = Wire([Path { delay: before }])
  var second = Wire([Path { delay: after, gain: 0.3 }, Path { delay: after + 9, gain: 0.2 }])
  change = start_of(16) - refresh_size + min(before, after)
  expect outline(first.carry(stream)[..change + 5] + second.carry(stream)[change + 5..])
    == messages(0, 40)
}

test "a new sender is reported wherever it starts, even if it's a recording of the old one" {
  cut = each(start_of(0), start_of(3) - 16, start_of(3) + 100, start_of(8) - refresh_size)
  old_part = forty_blocks()[..cut]
  events = outline(old_part + forty_blocks()[..start_of(2)])
  whole = outline(old_part + silence(1))
  expect events == whole + damaged(1) + messages(0, 2)
}

test "two senders' messages aren't joined, even if the second is heard from just the right block" {
  first = refreshing_stream(:qam64, 8, [List.filled(1848, u8(1))])
  second = refreshing_stream(:qam64, 8, [[2] + List.filled(1847, u8(1)), [3]])
  cut = start_of(8) - refresh_size
  expect outline(first[..cut] + second[cut..]) == [:damaged, :message([3])]
}

test "a sender with the same blocks and another interval is a new one" {
  second = refreshing_stream(:qam64, 4, numbered(:qam64, 12))
  expect outline(forty_blocks()[..start_of(8) - refresh_size] + second[start_of(8)..])
    == messages(0, 8) + damaged(1) + messages(8, 12)
}

test "a block that fails is reported once, and not again at the next refresh" {
  var heard = forty_blocks(), far = FollowingReceiver()
  heard[start_of(3)..start_of(4)].fill(Sample { i: 0, q: 0 })
  expect far.push(heard) == messages(0, 3) + damaged(1) + messages(4, 40)
}

test "a damaged refresh that changes the rate costs the blocks up to the next" {
  var near = RefreshingSender(:qam64, interval: 8)
  for message in numbered(:qam64, 8) + numbered(:qam16, 10) { near.send(message) }
  first = near.transmit(max_blocks: 8)
  near.request_rate(:qam16)
  expect outline(first + silence(refresh_size) + near.transmit()[refresh_size..])
    == messages(0, 8) + damaged(1) + delivered(numbered(:qam16, 10)[8..])
}

test "a plain Sender's stream gives no link" {
  var near = trellis.Sender(each(Rate.all)), far = FollowingReceiver()
  near.send(List.filled(4000, u8(7)))
  stream = near.transmit()
  expect far.push(stream) == no_links(stream.size / 2048) and far.line is none
}

test "a plain Receiver and measure take a refresh's burst for an ordinary one" {
  var far = trellis.Receiver(:qam64)
  expect far.push(forty_blocks()) == damaged(53) and far.line is not none

  line = trellis.measure(forty_blocks()) else panic("the burst was heard")
  expect line.snr == trellis.measure(trellis.training_burst())?.snr
}

test "the sample that ends the first refresh's seal never reports that there's no link" {
  stream = refreshing_stream(:qam8, 1, [[7]])
  expect outline(silence(2048 - 849) + stream) == [:message([7])]
  expect outline(silence(2048 - 848) + stream) == [:no_link, :message([7])]
}

test "once it has joined, a dead wire shows as damage and not as no link" {
  var far = FollowingReceiver()
  expect far.push(forty_blocks()[..start_of(0)] + silence(start_of(16) - start_of(0)))
    == damaged(16)
}

test "a message that's over the limit is reported once, though it spans refreshes" {
  var far = FollowingReceiver(max_message_size: 100)
  sent = [List.filled(100, u8(1)), List.filled(101, u8(2)), List.filled(500, u8(3)), [4]]
  expect far.push(refreshing_stream(:qam8, 1, sent))
    == [:message(sent[0]), :too_long, :too_long, :message([4])]
}

type SmallInterval = Int where 1 <= it <= 5
type Length = Int where 0 <= it <= 600
type Step = send(Length) | request(Rate) | transmit(u8)
type Steps = List<Step> where it.size <= 16

data Run { stream: List<Sample>, sent: List<List<u8>> }

// Each message starts with its own number, so no two are alike.
fn run(rate: Rate, interval: Interval, steps: [Step]) -> Run {
  var near = RefreshingSender(rate, interval), rng = random.new(steps.size)
  var stream = List<Sample>(), sent = List<List<u8>>()
  for step in steps {
    match step {
      :send(size) => {
        message = [u8(sent.size)] + rng.bytes(size)
        near.send(message)
        sent.push(message)
      }
      :request(next) => near.request_rate(next)
      :transmit(limit) => stream.append(near.transmit(max_blocks: 1 + limit % 3))
    }
  }

  Run { stream: stream + near.transmit(), sent }
}

fn receive_in_pieces(heard: [Sample], cuts: [Length]) -> List<Event> {
  var far = FollowingReceiver(), events = List<Event>(), at: Size = 0
  while at < heard.size {
    for size in cuts + [cuts.size + 1] {
      piece = heard[at..].first_items(size)
      events.append(far.push(piece))
      at += piece.size
    }
  }

  events
}

test "on a clean wire every message returns exactly, through any changes of rate" (
  rate: Rate,
  interval: Interval,
  steps: Steps,
  cuts: List<Length>,
) {
  set_time_limit(120s)
  Run { stream, sent } = run(rate, interval, steps)
  expect receive_in_pieces(stream, cuts) == delivered(sent)
}

// `at` is how far through the stream it starts, in 65,536ths.
data Fault { kind: FaultKind, at: u16, size: FaultSize }
type FaultKind = lost | noise_added | silenced | drowned
type FaultSize = Int where 1 <= it <= 3000
type Faults = List<Fault> where it.size <= 4

fn spoil(take heard: List<Sample>, faults: [Fault]) -> List<Sample> {
  for fault in faults {
    at = heard.size * fault.at / 65_536
    hit = heard[at..].first_items(fault.size)
    var hiss = Wire([], noise: 1.0, seed: at)
    middle = match fault.kind {
      :lost => List<Sample>()
      :noise_added => hiss.carry(silence(fault.size)) + hit
      :silenced => silence(hit.size)
      :drowned => hiss.carry(hit)
    }

    heard = heard[..at] + middle + heard[at + hit.size..]
  }

  heard
}

// Whole messages that were sent, in order and none twice, with a report before any that's missing.
fn is_faithful(events: [Event], sent: [List<u8>]) -> Bool {
  var next = 0, was_told = false
  for event in events {
    if event is :damaged { was_told = true }
    if event is :message(bytes) {
      number = sent.find(bytes) else return false
      if number < next or (number > next and not was_told) { return false }
      (next, was_told) = (number + 1, false)
    }
  }

  true
}

test "whatever is lost, damaged or added, what arrives is true, however it's cut into pushes" (
  rate: Rate,
  interval: SmallInterval,
  steps: Steps,
  faults: Faults,
  cuts: List<Length>,
) {
  set_time_limit(120s)
  Run { stream, sent } = run(rate, interval, steps)
  heard = spoil(carry(stream, noise: 0.005), faults)
  var far = FollowingReceiver()
  events = far.push(heard)
  expect is_faithful(events, sent) and receive_in_pieces(heard, cuts) == events
}

type Boundary = Int where 0 <= it <= 4

test "after any faults, every message that begins after the next undamaged refresh arrives" (
  faults: Faults,
  boundary: Boundary,
  is_new_wire: Bool,
) {
  set_time_limit(120s)
  stream = refreshing_stream(:qam64, 2, numbered(:qam64, 12))
  cut = boundary * (refresh_size + 2 * block_size)
  rest = if is_new_wire { copy stream[cut..] } else { carry(stream)[cut..] }
  events = outline(spoil(carry(stream[..cut]), faults) + rest)
  expect is_faithful(events, numbered(:qam64, 12))
  expect events.last_items(12 - 2 * boundary) == messages(2 * boundary, 12)
}
