// Queues many messages of both kinds, and checks that it's quick and that they arrive in order.
import ../trellis { Event, FollowingReceiver, Receiver, RefreshingSender, Sender }

const count = 200_000

fn message_for(number: Int) -> List<u8> { copy u32(number).le_bytes()[..] }

// The odd messages were urgent, so they should all have come before the even ones.
fn check(name: Str, queuing: Duration, events: [Event]) {
  var expected = List<Event>()
  for first in [1, 0] {
    for number in first..count by 2 { expected.push(:message(message_for(number))) }
  }

  Console.print("{name}: queued {count.with_commas()} messages in {queuing}")
  if events != expected {
    panic("expected the odd messages in order, and then the even ones")
  }

  if queuing > 500ms { panic("expected queuing to take well under a second") }
}

fn plain() {
  var sender = Sender(:qam256), receiver = Receiver(:qam256)
  start = Clock.monotonic()
  for number in 0..count {
    message = message_for(number)
    if number % 2 == 1 { sender.send_urgent(message) } else { sender.send(message) }
  }

  queuing = Clock.monotonic() - start
  check("Sender", queuing, receiver.push(sender.transmit()))
}

fn refreshing() {
  var sender = RefreshingSender(:qam256, interval: 8), receiver = FollowingReceiver()
  start = Clock.monotonic()
  for number in 0..count {
    message = message_for(number)
    if number % 2 == 1 { sender.send_urgent(message) } else { sender.send(message) }
  }

  queuing = Clock.monotonic() - start
  check("RefreshingSender", queuing, receiver.push(sender.transmit()))
}

fn main() {
  plain()
  refreshing()
}
