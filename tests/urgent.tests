// Urgent messages, from both kinds of sender, as a user sees them.
import ../trellis { Event, FollowingReceiver, Rate, Receiver, RefreshingSender, Sample, Sender }
import ./helpers { Kind, delivered, filling, numbered }
import ./sizes { block_size, burst_size, full_message_size, refresh_size }

// A sender of either kind, with its receiver on a clean wire.
type Link = plain(Sender, Receiver) | refreshing(RefreshingSender, FollowingReceiver)

fn Link.new(kind: Kind, rate: Rate) -> Link {
  match kind {
    :plain => :plain(Sender(rate), Receiver(rate))
    :refreshing => :refreshing(RefreshingSender(rate, interval: 8), FollowingReceiver())
  }
}

fn Link.send(edit self, message: [u8]) {
  match edit self {
    :plain(near, _) => near.send(message)
    :refreshing(near, _) => near.send(message)
  }
}

fn Link.send_urgent(edit self, message: [u8]) {
  match edit self {
    :plain(near, _) => near.send_urgent(message)
    :refreshing(near, _) => near.send_urgent(message)
  }
}

fn Link.is_idle(self) -> Bool {
  match self {
    :plain(near, _) => near.is_idle()
    :refreshing(near, _) => near.is_idle()
  }
}

// Carries one block, and returns what came of it.
fn Link.next_block(edit self) -> List<Event> {
  match edit self {
    :plain(near, far) => far.push(near.transmit(max_blocks: 1))
    :refreshing(near, far) => far.push(near.transmit(max_blocks: 1))
  }
}

fn arrival(message: [u8]) -> Event { :message(copy message) }

test "an urgent call goes ahead of 1,000 heating logs" {
  set_time_limit(120s)
  var near = Sender(:qam64), far = Receiver(:qam64)
  logs = List.filled_by(1000, k => List.filled(152, u8(2)) + u16(k).le_bytes())
  for log in logs { near.send(log) }
  near.send_urgent([1, 3, 7, 1])

  stream = near.transmit()
  expect far.push(stream[..burst_size + block_size]) == [arrival([1, 3, 7, 1])]
  expect far.push(stream[burst_size + block_size..]) == delivered(logs)
}

test "an urgent message takes the next block, and isn't sent again if that's damaged" {
  var near = RefreshingSender(:qam64, interval: 8), far = FollowingReceiver()
  messages = numbered(:qam64, 40)
  for message in messages { near.send(message) }
  var stream = near.transmit(max_blocks: 8)
  near.send_urgent(filling(:qam64, 255))
  stream.append(near.transmit())
  expect stream.size == 16_377 and stream.size == 41 * block_size + 6 * refresh_size

  var ninth = arrival(filling(:qam64, 255))
  if each(false, true) {
    stream[2 * refresh_size + 8 * block_size..][..block_size].fill(Sample { i: 0, q: 0 })
    ninth = :damaged
  }

  expect far.push(stream) == delivered(messages[..8]) + [ninth] + delivered(messages[8..])
}

test "urgent messages keep their order, and share a block with ordinary ones" {
  var link = Link(each(Kind.all), :qam8)
  link.send("a")
  link.send_urgent("X")
  link.send("b")
  link.send_urgent("")
  link.send_urgent("Y")
  expect link.next_block() == ["X", "", "Y", "a", "b"].map(text => arrival(text))
  expect link.is_idle()
}

test "an urgent message waits for an earlier one that's half sent" {
  var link = Link(each(Kind.all), :qam8)
  long = List.filled_by(200, k => u8(k))
  link.send("a")
  link.send_urgent(long)
  expect link.next_block() == []
  link.send_urgent("Y")
  for _ in 0..2 { expect link.next_block() == [] }
  expect link.next_block() == [arrival(long), arrival("Y"), arrival("a")] and link.is_idle()
}

test "an urgent message waits for an ordinary one that's half sent, which isn't lost" {
  var link = Link(each(Kind.all), :qam8)
  long = List.filled_by(200, k => u8(k))
  link.send(long)
  link.send("a")
  expect link.next_block() == []
  link.send_urgent("Y")
  for _ in 0..2 { expect link.next_block() == [] }
  expect link.next_block() == [arrival(long), arrival("Y"), arrival("a")] and link.is_idle()
}

test "an urgent message doesn't bring a refresh or a change of rate forward" {
  var near = RefreshingSender(:qam256, interval: 8), far = FollowingReceiver()
  messages = numbered(:qam256, 10)
  for message in messages { near.send(message) }
  expect far.push(near.transmit(max_blocks: 3)) == delivered(messages[..3])
  near.request_rate(:qam8)
  near.send_urgent(filling(:qam256, 255))

  next = near.transmit(max_blocks: 1)
  expect next.size == block_size
  expect far.push(next) == [arrival(filling(:qam256, 255))] and far.rate == :qam256
  expect far.push(near.transmit()) == delivered(messages[3..]) and far.rate == :qam8
}

test "a sender with only an empty urgent message isn't idle" {
  var link = Link(each(Kind.all), each(Rate.all))
  link.send_urgent([])
  expect not link.is_idle()
  expect link.next_block() == [arrival([])] and link.is_idle()
}

test "a receiver whose limit is 0 takes empty messages, and reports the others in their turn" {
  var link: Link = each(
    Link.plain(Sender(:qam8), Receiver(:qam8, max_message_size: 0)),
    Link.refreshing(RefreshingSender(:qam8, interval: 8), FollowingReceiver(max_message_size: 0)),
  )
  link.send([])
  link.send([1])
  link.send([])
  link.send_urgent(List.filled(200, u8(0)))

  var events = List<Event>()
  while not link.is_idle() { events.append(link.next_block()) }
  expect events == [:too_long, arrival([]), :too_long, arrival([])]
}

test "an ordinary message waits for as long as urgent ones keep coming" {
  var link = Link(each(Kind.all), :qam8)
  link.send("a")
  for message in numbered(:qam8, 50) {
    link.send_urgent(message)
    expect link.next_block() == [arrival(message)] and not link.is_idle()
  }

  expect link.next_block() == [arrival("a")] and link.is_idle()
}

type Length = Int where 0 <= it <= 500
type Step = send(Length) | send_urgent(Length) | request(Rate) | block
type Steps = List<Step> where it.size <= 24

// A slow sender, from what README.md says of urgent messages. Its list is in the order that
// messages were queued.
type Model { waiting: List<Waiting> = [] }
data Waiting { bytes: List<u8>, is_urgent: Bool, sent: Int = 0 }

// Returns the messages that end in the next block.
fn Model.next_block(edit self, rate: Rate) -> List<Event> {
  var events = List<Event>(), room = 32 * rate.bits - 4
  while room > 2 and not @waiting.is_empty() {
    at = @waiting.find_where(message => message.sent > 0)
      else @waiting.find_where(message => message.is_urgent)
      else 0
    size = min(@waiting[at].bytes.size - @waiting[at].sent, room - 2)
    @waiting[at].sent += size
    room -= 2 + size
    if @waiting[at].sent == @waiting[at].bytes.size {
      events.push(:message(@waiting.remove(at).bytes))
    }
  }

  events
}

// The rate of the block that has just been carried.
fn Link.rate(self) -> Rate {
  match self {
    :plain(_, far) => far.rate
    :refreshing(_, far) => far.rate else panic("it has joined")
  }
}

test "each message ends in the block that a slow model says, whenever it's queued" (
  kind: Kind,
  rate: Rate,
  steps: Steps,
) {
  set_time_limit(120s)
  var link = Link(kind, rate), model = Model {}
  for number, step in steps {
    match step {
      :send(size) => {
        link.send(List.filled(size, u8(number)))
        model.waiting.push(Waiting { bytes: List.filled(size, u8(number)), is_urgent: false })
      }
      :send_urgent(size) => {
        link.send_urgent(List.filled(size, u8(number)))
        model.waiting.push(Waiting { bytes: List.filled(size, u8(number)), is_urgent: true })
      }
      :request(next) => if edit link is :refreshing(near, _) { near.request_rate(next) }
      :block => expect link.next_block() == model.next_block(link.rate())
    }

    expect link.is_idle() == model.waiting.is_empty()
  }

  while not link.is_idle() { expect link.next_block() == model.next_block(link.rate()) }
  expect model.waiting.is_empty()
}

type Lengths = List<Length> where it.size <= 8

// This is the bound in README.md. An empty message ends in the block that it starts in.
test "an urgent message waits at most one block for each block's worth that's ahead of it" (
  rate: Rate,
  half_sent_left: Length,
  earlier: Lengths,
) {
  var link = Link(:plain, rate)
  per_block = full_message_size(rate)
  link.send(List.filled(per_block + half_sent_left, u8(1)))
  link.send(List.filled(5000, u8(2)))
  _ = link.next_block()
  for size in earlier { link.send_urgent(List.filled(size + 1, u8(3))) }
  link.send_urgent([])

  ahead = (if half_sent_left > 0 { half_sent_left + 2 } else { 0 }) + earlier.sum(size => size + 3)
  var waited = 0
  while not link.next_block().has(arrival([])) {
    waited += 1
    expect waited <= ahead / per_block
  }
}

test "nothing on the wire shows that a message was urgent, so an old build can receive it" (
  rate: Rate,
  ordinary: Lengths,
  urgent: Lengths,
) {
  var near = Sender(rate), in_order = Sender(rate)
  for size in ordinary { near.send(List.filled(size, u8(1))) }
  for size in urgent {
    near.send_urgent(List.filled(size, u8(2)))
    in_order.send(List.filled(size, u8(2)))
  }

  for size in ordinary { in_order.send(List.filled(size, u8(1))) }
  expect near.transmit() == in_order.transmit()
}
