// Runs long streams through one receiver, and prints how fast each end is.
import random
import ../trellis { FollowingReceiver, Rate, Receiver, RefreshingSender, Sample, Sender }
import ../wire { Wire }

fn check(is_true: Bool, what: Str) {
  if not is_true { panic("expected that {what}") }
}

fn speed(samples: Int, time: Duration) -> Text {
  "{(F64(samples) / time.float_seconds() / 1e6).to_fixed(1)} million samples a second"
}

// One message of 8 MB, on a clean wire.
fn large_message(rate: Rate) {
  var rng = random.new(1), sender = Sender(rate), receiver = Receiver(rate), link = Wire.clean()
  message = rng.bytes(8_000_000)
  sender.send(message)

  var events = List<trellis.Event>(), count = 0, sending = 0s, receiving = 0s
  while not sender.is_idle() {
    start = Clock.monotonic()
    samples = sender.transmit(max_blocks: 100)
    sending += Clock.monotonic() - start

    heard = link.carry(samples)
    arrival = Clock.monotonic()
    events.append(receiver.push(heard))
    receiving += Clock.monotonic() - arrival
    count += samples.size
  }

  check(events == [:message(message)], "the message came back exactly")
  Console.print("{rate.name}: sent {speed(count, sending)}, received {speed(count, receiving)}")
}

// 27 million samples of full-scale garbage, which cost every path as much as they can, and then a
// message.
fn long_outage() {
  var rng = random.new(2), sender = Sender(:qam256), receiver = Receiver(:qam256)
  check(receiver.push(sender.transmit()).is_empty(), "an idle wire has no events")
  for _ in 0..100_000 {
    var samples = sender.transmit()
    scramble(edit samples, edit rng)
    check(receiver.push(samples) == [:damaged], "garbage is reported as damage")
  }

  sender.send("still here")
  check(receiver.push(sender.transmit()) == [:message(copy "still here".bytes)], "it recovered")
}

// One message of 2 MB on a clean wire, with a change of rate asked for after every 100 blocks.
fn refreshed_message(interval: trellis.Interval) {
  var rng = random.new(3), sender = RefreshingSender(:qam256, interval)
  var receiver = FollowingReceiver()
  message = rng.bytes(2_000_000)
  sender.send(message)

  var events = List<trellis.Event>(), count = 0, receiving = 0s
  while not sender.is_idle() {
    samples = sender.transmit(max_blocks: 100)
    sender.request_rate(Rate.all[rng.below(Rate.all.size)])
    arrival = Clock.monotonic()
    events.append(receiver.push(samples))
    receiving += Clock.monotonic() - arrival
    count += samples.size
  }

  check(events == [:message(message)], "the message came back exactly")
  Console.print("An interval of {interval}: received {speed(count, receiving)}")
}

// 27 million samples of garbage that come between two blocks, and then a message.
fn long_interruption() {
  var rng = random.new(4), sender = RefreshingSender(:qam256, interval: 1)
  var receiver = FollowingReceiver(), garbage = List.filled(27_000, Sample { i: 0, q: 0 })
  check(receiver.push(sender.transmit()).is_empty(), "an idle wire has no events")
  var receiving = 0s
  for _ in 0..1000 {
    scramble(edit garbage, edit rng)
    arrival = Clock.monotonic()
    check(receiver.push(garbage).all(event => event is :damaged), "garbage is only damage")
    receiving += Clock.monotonic() - arrival
  }

  sender.send("still here")
  events = receiver.push(sender.transmit()).filter(event => event is not :damaged)
  check(events == [:message(copy "still here".bytes)], "it recovered")
  Console.print("Out of step: received {speed(27_000_000, receiving)}")
}

fn scramble(edit samples: [Sample], edit rng: random.Rng) {
  for edit sample in samples {
    bits = rng.next()
    sample = Sample { i: i16.wrap(bits), q: i16.wrap(bits >> 16) }
  }
}

fn main() {
  for rate in Rate.all { large_message(rate) }
  long_outage()
  for interval in [1, 8, 64, Int.max_value()] { refreshed_message(interval) }
  long_interruption()
}
