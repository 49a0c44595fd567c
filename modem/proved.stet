// The spec's first promise, proved of the calls that a user makes. For any other order of calls,
// and any cutting of the stream, see `a_clean_wire_returns_every_message` in receiver.stet.
import ./framing { Event }
import ./grid { Rate }
import ./receiver { Receiver }
import ./sender { Sender }
import ./training

// On a clean wire every message returns exactly, once and in order, at every rate.
// - It supposes one fact about training, which a test runs. See `knows_a_clean_wire`.
pub fn every_message_returns(rate: Rate, messages: [List<u8>]) -> Bool {
  claim if training.knows_a_clean_wire() { result }

  var near = Sender(rate), far = Receiver(rate)
  for at, message in messages {
    invariant near.rate == rate and near.sent == [] and near.packer.messages == messages[..at]

    near.send(message)
  }

  events = far.push(near.transmit())
  prove if training.knows_a_clean_wire() {
    framing.reports_of(events) == framing.delivered(messages)
  } by {
    receiver.a_clean_wire_returns_every_message(near, far)
  }

  events == messages.map(message => Event.message(message))
}
