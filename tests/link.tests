// A RefreshingSender and a FollowingReceiver together, as a user sees them.
import ../trellis { Event, FollowingReceiver, Interval, Rate, RefreshingSender, Sample }
import ../wire { Path, Wire }

const block_size = 273
const refresh_size = 864

// Where a block starts, in a stream with an interval of 8.
fn start_of(block: Size) -> Size { (block / 8 + 1) * refresh_size + block * block_size }

fn silence(size: Size) -> List<Sample> { List.filled(size, Sample { i: 0, q: 0 }) }

// Message k is the value k, as many times as fill one block.
fn numbered(count: Size, rate: Rate = :qam64) -> List<List<u8>> {
  List.filled_by(count, k => List.filled(32 * rate.bits - 6, u8.wrap(k)))
}

fn transmit(rate: Rate, interval: Interval, messages: [List<u8>]) -> List<Sample> {
  var near = RefreshingSender(rate, interval)
  for message in messages { near.send(message) }
  near.transmit()
}

fn forty_blocks() -> List<Sample> { transmit(:qam64, 8, numbered(40)) }

const echoing = [Path { gain: 0.5 }, Path { delay: 3, gain: 0.2, phase: 120.0 }]

fn carry(samples: [Sample], noise: F64 = 0.02) -> List<Sample> {
  var link = Wire(echoing, noise)
  link.carry(samples)
}

// The events, with each run of damaged blocks as one.
fn receive(heard: [Sample]) -> List<Event> {
  var far = FollowingReceiver()
  squeeze(far.push(heard))
}

fn squeeze(events: [Event]) -> List<Event> {
  var kept = List<Event>()
  for event in events {
    if event != :damaged or kept.last() != :damaged { kept.push(event) }
  }

  kept
}

const damage: List<Event> = [:damaged]

fn delivered(messages: [List<u8>]) -> List<Event> {
  messages.map(message => Event.message(message))
}

// Those of the forty messages.
fn messages(from: Size, to: Size) -> List<Event> { delivered(numbered(40)[from..to]) }

test "a clean stream gives its messages and nothing else, whole or one sample at a time" {
  interval = each(8, 1)
  stream = transmit(:qam64, interval, numbered(40))
  expect stream.size == 40 / interval * refresh_size + 40 * block_size
  expect interval == 1 or stream.size <= 16_380

  var far = FollowingReceiver(), events = List<Event>()
  for piece in stream.chunks(each(stream.size, 1)) { events.append(far.push(piece)) }
  expect events == messages(0, 40)
}

test "a sample that's lost or doubled costs only the blocks up to the next refresh" {
  var heard = carry(forty_blocks())
  at = start_of(10) + block_size / 2
  if each(true, false) { heard.remove(at) } else { heard.insert(at, heard[at]) }
  expect receive(heard) == messages(0, 10) + damage + messages(16, 40)
}

test "a whole interval that's cut out is reported, though no block fails" {
  stream = transmit(:qam64, 8, [List.filled(1848, u8(1)), List.filled(1848, u8(2)), [3]])
  heard = stream[..start_of(8) - refresh_size] + stream[start_of(16) - refresh_size..]
  expect receive(heard) == [:damaged, :message([3])]
}

test "a receiver that's switched on late joins at the next refresh, and says that it was late" {
  expect receive(carry(forty_blocks())[start_of(6) + block_size / 2..]) == damage + messages(8, 40)
}

test "the burst for measuring isn't a refresh" {
  var far = FollowingReceiver()
  expect far.push(trellis.training_burst() + silence(1505)) == [:no_link]
  expect far.line is none and far.rate is none
  expect far.push(forty_blocks()) == messages(0, 40)
}

test "a refresh that's silent, or has a long click anywhere in it, costs nothing" {
  set_time_limit(120s)
  stream = carry(forty_blocks())
  start = start_of(16) - refresh_size
  expect receive(stream[..start] + silence(refresh_size) + stream[start_of(16)..])
    == messages(0, 40)

  var joined = FollowingReceiver()
  expect joined.push(stream[..start]) == messages(0, 16)
  for at in 0..=refresh_size - 128 {
    var far = copy joined, rest = copy stream[start..start_of(25)]
    rest[at..at + 128].fill(Sample { i: 20_000, q: 20_000 })
    expect far.push(rest) == messages(16, 25)
  }
}

test "the last rate that's asked for takes effect at the next refresh, in mid-message" {
  var near = RefreshingSender(:qam256, interval: 8), far = FollowingReceiver()
  message = List.filled_by(3000, at => u8(at % 251))
  near.send(message)
  var stream = near.transmit(max_blocks: 3)
  near.request_rate(:qam32)
  near.request_rate(:qam8)
  stream.append(near.transmit())
  expect stream.size == 4 * refresh_size + 30 * block_size

  expect far.push(stream[..start_of(8) - refresh_size]) == [] and far.rate == :qam256
  expect far.push(stream[start_of(8) - refresh_size..]) == [:message(message)]
  expect far.rate == :qam8
}

test "a new sender is followed, and the change is reported" {
  heard = forty_blocks()[..start_of(20)] + transmit(:qam16, 3, [[7]])
  expect receive(heard) == messages(0, 20) + [:damaged, :message([7])]
}

test "a refresh shows when to step down, though no block gets through" {
  var near = RefreshingSender(:qam256, interval: 8), far = FollowingReceiver()
  var link = Wire(echoing, noise: 0.08), events = List<Event>()
  for _ in 0..16 { events.append(far.push(link.carry(near.transmit()))) }
  expect squeeze(events) == damage
  expect far.rate == :qam256 and far.line?.best_rate(margin: 3.0) == :qam8

  near.request_rate(:qam8)
  near.send([7])
  expect far.push(link.carry(near.transmit())) == [:message([7])]
}

test "a phase that turns slowly costs nothing" {
  set_time_limit(120s)
  sent = numbered(1000, :qam256)
  var heard = carry(transmit(:qam256, 8, sent), noise: 0.005)
  for at, edit sample in heard {
    var turned = Wire([Path { phase: F64(at) / 3000.0 }])
    sample = turned.carry([sample])[0]
  }

  expect receive(heard) == delivered(sent)
}

// Passes the refreshes before these blocks through one more wire, and leaves the rest alone.
fn distort(take heard: List<Sample>, blocks: [Size], take link: Wire) -> List<Sample> {
  for block in blocks {
    edit refresh = heard[start_of(block) - refresh_size..start_of(block)]
    refresh.copy_from(link.carry(refresh))
  }

  heard
}

test "refreshes that are taken, but give a wrong measure of the wire, cost nothing" {
  sent = numbered(40, :qam256)
  link = each(
    Wire([Path {}], noise: 0.12),
    Wire([Path { gain: 0.8 }]),
    Wire([Path { phase: 20.0 }]),
    Wire([Path {}, Path { delay: 5, gain: 0.2 }]),
    Wire([Path { delay: 15 }]),
  )
  heard = distort(carry(transmit(:qam256, 8, sent), noise: 0.018), [8, 16, 24, 32], link)
  var far = FollowingReceiver()
  expect far.push(heard[..start_of(8) - refresh_size]) == delivered(sent[..8])
  first = far.line
  expect far.push(heard[start_of(8) - refresh_size..]) == delivered(sent[8..]) and far.line != first
}

test "nor does noise in a refresh that hides a weak direct signal behind its echo" {
  var link = Wire([Path { gain: 0.2 }, Path { delay: 2 }], noise: 0.001)
  heard = distort(link.carry(forty_blocks()), [16], Wire([Path {}], noise: 0.1))
  expect receive(heard) == messages(0, 40)
}

test "a wire that changes at a refresh costs nothing, even if its delay does" {
  stream = forty_blocks() + silence(60)
  (before, after) = (20, each(0, 4, 5, 19, 20, 21, 35, 36, 60))
  var first = Wire([Path { delay: before }])
  var second = Wire([Path { delay: after, gain: 0.3 }, Path { delay: after + 9, gain: 0.2 }])
  change = start_of(16) - refresh_size + min(before, after)
  expect receive(first.carry(stream)[..change + 5] + second.carry(stream)[change + 5..])
    == messages(0, 40)
}
