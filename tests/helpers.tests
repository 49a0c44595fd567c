// Helpers that several files of tests share.
import random
import ../trellis {
  Event, FollowingReceiver, Interval, Rate, Receiver, RefreshingSender, Sample, Sender,
}
import ../wire { Path, Wire }
import ./sizes { full_message_size }

pub const one_echo = [Path { gain: 0.5 }, Path { delay: 3, gain: 0.2, phase: 120.0 }]

pub const two_echoes = [
  Path { delay: 2, gain: 0.5, phase: 40.0 },
  Path { delay: 5, gain: 0.25, phase: 160.0 },
  Path { delay: 17, gain: 0.1, phase: -75.0 },
]

pub fn silence(size: Size) -> List<Sample> { List.filled(size, Sample { i: 0, q: 0 }) }

// The value k, as many times as fill one block.
pub fn filling(rate: Rate, k: Int) -> List<u8> { List.filled(full_message_size(rate), u8.wrap(k)) }

// Messages that each fill one block, of which message k is made of the value k.
pub fn numbered(rate: Rate, count: Size) -> List<List<u8>> {
  List.filled_by(count, k => filling(rate, k))
}

// Random messages that each fill one block.
pub fn one_per_block(rate: Rate, count: Size, seed: Int = 0) -> List<List<u8>> {
  var rng = random.new(seed), messages = List<List<u8>>()
  for _ in 0..count { messages.push(rng.bytes(full_message_size(rate))) }
  messages
}

pub fn plain_stream(rate: Rate, messages: [List<u8>]) -> List<Sample> {
  var near = Sender(rate)
  for message in messages { near.send(message) }
  near.transmit()
}

pub fn refreshing_stream(rate: Rate, interval: Interval, messages: [List<u8>]) -> List<Sample> {
  var near = RefreshingSender(rate, interval)
  for message in messages { near.send(message) }
  near.transmit()
}

pub const tea: List<u8> = copy "Tea for cabin 7, please".bytes

// A qam64 Sender's burst, a block with one call in it, and 20 idle blocks.
pub fn tea_stream() -> List<Sample> {
  var near = Sender(:qam64), stream = List<Sample>()
  near.send(tea)
  for _ in 0..21 { stream.append(near.transmit()) }
  stream
}

// What a new plain Receiver makes of these samples.
pub fn receive(rate: Rate, heard: [Sample]) -> List<Event> {
  var far = Receiver(rate)
  far.push(heard)
}

pub fn delivered(messages: [List<u8>]) -> List<Event> {
  messages.map(message => Event.message(message))
}

pub fn damaged(count: Size) -> List<Event> { List.filled(count, Event.damaged) }

pub fn no_links(count: Size) -> List<Event> { List.filled(count, Event.no_link) }

// The silence lets every path finish.
pub fn carry_all(edit link: Wire, samples: [Sample]) -> List<Sample> {
  link.carry(samples + silence(300))
}

pub type Kind = plain | refreshing

// Sends this many random messages, which each fill a block, and returns how many don't arrive.
// Those that do have to be exact, and in their places among the events.
pub fn blocks_lost(edit link: Wire, kind: Kind, rate: Rate, count: Size, seed: Int = 0) -> Int {
  messages = one_per_block(rate, count, seed)
  events = match kind {
    :plain => receive(rate, carry_all(edit link, plain_stream(rate, messages)))
    :refreshing => {
      var far = FollowingReceiver()
      far.push(carry_all(edit link, refreshing_stream(rate, 8, messages)))
    }
  }

  for at, event in events {
    if event is :message(bytes) { expect messages.get(at) == bytes }
  }

  count - events.count(event => event is :message(_))
}
