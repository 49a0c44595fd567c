// Urgent messages, from both kinds of sender, as a user sees them.
import ../trellis { Event, FollowingReceiver, Rate, Receiver, RefreshingSender, Sample, Sender }

const burst_size = 543
const block_size = 273
const refresh_size = 864

type Kind = plain | refreshing

// A sender of either kind, with its receiver on a clean wire.
type Link = plain(Sender, Receiver) | refreshing(RefreshingSender, FollowingReceiver)

fn Link.new(kind: Kind, rate: Rate) -> Link {
  match kind {
    :plain => :plain(Sender(rate), Receiver(rate))
    :refreshing => :refreshing(RefreshingSender(rate, interval: 8), FollowingReceiver())
  }
}

fn Link.send(edit self, message: [u8]) {
  match edit self {
    :plain(near, _) => near.send(message)
    :refreshing(near, _) => near.send(message)
  }
}

fn Link.send_urgent(edit self, message: [u8]) {
  match edit self {
    :plain(near, _) => near.send_urgent(message)
    :refreshing(near, _) => near.send_urgent(message)
  }
}

fn Link.is_idle(self) -> Bool {
  match self {
    :plain(near, _) => near.is_idle()
    :refreshing(near, _) => near.is_idle()
  }
}

// Carries one block, and returns what came of it.
fn Link.next_block(edit self) -> List<Event> {
  match edit self {
    :plain(near, far) => far.push(near.transmit(max_blocks: 1))
    :refreshing(near, far) => far.push(near.transmit(max_blocks: 1))
  }
}

fn arrival(message: [u8]) -> Event { :message(copy message) }

fn delivered(messages: [List<u8>]) -> List<Event> { messages.map(message => arrival(message)) }

// The value k, as many times as fill one block.
fn filling(rate: Rate, k: Int) -> List<u8> { List.filled(32 * rate.bits - 6, u8.wrap(k)) }

fn numbered(count: Size, rate: Rate) -> List<List<u8>> {
  List.filled_by(count, k => filling(rate, k))
}

test "an urgent call goes ahead of 1,000 heating logs" {
  set_time_limit(120s)
  var near = Sender(:qam64), far = Receiver(:qam64)
  logs = List.filled_by(1000, k => List.filled(152, u8(2)) + u16(k).le_bytes())
  for log in logs { near.send(log) }
  near.send_urgent([1, 3, 7, 1])

  stream = near.transmit()
  expect far.push(stream[..burst_size + block_size]) == [arrival([1, 3, 7, 1])]
  expect far.push(stream[burst_size + block_size..]) == delivered(logs)
}

test "an urgent message takes the next block, and isn't sent again if that's damaged" {
  var near = RefreshingSender(:qam64, interval: 8), far = FollowingReceiver()
  messages = numbered(40, :qam64)
  for message in messages { near.send(message) }
  var stream = near.transmit(max_blocks: 8)
  near.send_urgent(filling(:qam64, 255))
  stream.append(near.transmit())
  expect stream.size == 16_377 and stream.size == 41 * block_size + 6 * refresh_size

  var ninth = arrival(filling(:qam64, 255))
  if each(false, true) {
    stream[2 * refresh_size + 8 * block_size..][..block_size].fill(Sample { i: 0, q: 0 })
    ninth = :damaged
  }

  expect far.push(stream) == delivered(messages[..8]) + [ninth] + delivered(messages[8..])
}

test "urgent messages keep their order, and share a block with ordinary ones" {
  var link = Link(each(Kind.all), :qam8)
  link.send("a")
  link.send_urgent("X")
  link.send("b")
  link.send_urgent("")
  link.send_urgent("Y")
  expect link.next_block() == ["X", "", "Y", "a", "b"].map(text => arrival(text))
  expect link.is_idle()
}

test "an urgent message waits for an earlier one that's half sent" {
  var link = Link(each(Kind.all), :qam8)
  long = List.filled_by(200, k => u8(k))
  link.send("a")
  link.send_urgent(long)
  expect link.next_block() == []
  link.send_urgent("Y")
  for _ in 0..2 { expect link.next_block() == [] }
  expect link.next_block() == [arrival(long), arrival("Y"), arrival("a")] and link.is_idle()
}

test "and for an ordinary one that's half sent, which isn't lost" {
  var link = Link(each(Kind.all), :qam8)
  long = List.filled_by(200, k => u8(k))
  link.send(long)
  link.send("a")
  expect link.next_block() == []
  link.send_urgent("Y")
  for _ in 0..2 { expect link.next_block() == [] }
  expect link.next_block() == [arrival(long), arrival("Y"), arrival("a")] and link.is_idle()
}

test "an urgent message doesn't bring a refresh or a change of rate forward" {
  var near = RefreshingSender(:qam256, interval: 8), far = FollowingReceiver()
  messages = numbered(10, :qam256)
  for message in messages { near.send(message) }
  expect far.push(near.transmit(max_blocks: 3)) == delivered(messages[..3])
  near.request_rate(:qam8)
  near.send_urgent(filling(:qam256, 255))

  next = near.transmit(max_blocks: 1)
  expect next.size == block_size
  expect far.push(next) == [arrival(filling(:qam256, 255))] and far.rate == :qam256
  expect far.push(near.transmit()) == delivered(messages[3..]) and far.rate == :qam8
}

test "a sender with only an empty urgent message isn't idle" {
  var link = Link(each(Kind.all), each(Rate.all))
  link.send_urgent([])
  expect not link.is_idle()
  expect link.next_block() == [arrival([])] and link.is_idle()
}

test "an ordinary message waits for as long as urgent ones keep coming" {
  var link = Link(each(Kind.all), :qam8)
  link.send("a")
  for message in numbered(50, :qam8) {
    link.send_urgent(message)
    expect link.next_block() == [arrival(message)] and not link.is_idle()
  }

  expect link.next_block() == [arrival("a")] and link.is_idle()
}
