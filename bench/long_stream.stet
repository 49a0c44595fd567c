// Runs long streams through one receiver, and prints how fast each end is.
import random
import ../trellis { Rate, Receiver, Sample, Sender }
import ../wire { Wire }

fn check(is_true: Bool, what: Str) {
  if not is_true { panic("expected that {what}") }
}

fn speed(samples: Int, time: Duration) -> Text {
  "{(F64(samples) / time.float_seconds() / 1e6).to_fixed(1)} million samples a second"
}

// One message of 8 MB, on a clean wire.
fn large_message(rate: Rate) {
  var rng = random.new(1), sender = Sender(rate), receiver = Receiver(rate), link = Wire.clean()
  message = rng.bytes(8_000_000)
  sender.send(message)

  var events = List<trellis.Event>(), count = 0, sending = 0s, receiving = 0s
  while not sender.is_idle() {
    start = Clock.monotonic()
    samples = sender.transmit(max_blocks: 100)
    sending += Clock.monotonic() - start

    heard = link.carry(samples)
    arrival = Clock.monotonic()
    events.append(receiver.push(heard))
    receiving += Clock.monotonic() - arrival
    count += samples.size
  }

  check(events == [:message(message)], "the message came back exactly")
  Console.print("{rate.name}: sent {speed(count, sending)}, received {speed(count, receiving)}")
}

// 27 million samples of full-scale garbage, which cost every path as much as they can, and then a
// message.
fn long_outage() {
  var rng = random.new(2), sender = Sender(:qam256), receiver = Receiver(:qam256)
  check(receiver.push(sender.transmit()).is_empty(), "an idle wire has no events")
  for _ in 0..100_000 {
    var samples = sender.transmit()
    for edit sample in samples {
      bits = rng.next()
      sample = Sample { i: i16.wrap(bits), q: i16.wrap(bits >> 16) }
    }

    check(receiver.push(samples) == [:damaged], "garbage is reported as damage")
  }

  sender.send("still here")
  check(receiver.push(sender.transmit()) == [:message(copy "still here".bytes)], "it recovered")
}

fn main() {
  for rate in Rate.all { large_message(rate) }
  long_outage()
}
