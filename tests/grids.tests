// The grid that's selected has to work on the wire that was measured.
import random
import ../trellis {
  Event, FollowingReceiver, Line, Rate, Receiver, RefreshingSender, Sample, Sender,
}
import ../wire { Path, Wire }

// The silence lets every path finish.
fn Wire.carry_all(edit self, samples: [Sample]) -> List<Sample> {
  @carry(samples + List.filled(300, Sample { i: 0, q: 0 }))
}

fn measure(edit link: Wire) -> Line {
  trellis.measure(link.carry_all(trellis.training_burst())) else panic("the burst was heard")
}

// Whether all of this many messages, which each fill a block, arrive on both kinds of link.
fn works(edit link: Wire, rate: Rate, count: Size) -> Bool {
  var rng = random.new(count), sent = List<Event>()
  var near = Sender(rate), refreshing = RefreshingSender(rate, interval: 8)
  for _ in 0..count {
    message = rng.bytes(32 * rate.bits - 6)
    near.send(message)
    refreshing.send(message)
    sent.push(:message(message))
  }

  // The silence at the end may be read as one more block.
  var far = Receiver(rate), following = FollowingReceiver()
  far.push(link.carry_all(near.transmit())).first_items(count) == sent
    and following.push(link.carry_all(refreshing.transmit())).first_items(count) == sent
}

test "a weak path that comes 240 samples before the strong one gets a grid that works" {
  var link = Wire([Path { gain: 0.09 }, Path { delay: 240, gain: 0.5 }], noise: 0.005)
  line = measure(edit link)
  expect 12.0 <= line.snr <= 18.0
  expect line.best_rate() == :qam8 and works(edit link, :qam8, 100)
}

test "and so does one that has ended before the strong one's probe" {
  var link = Wire([Path { gain: 0.05 }, Path { delay: 256, gain: 0.5 }], noise: 0.005)
  line = measure(edit link)
  expect 17.0 <= line.snr <= 23.0
  expect line.best_rate() is some(rate) and works(edit link, rate, 100)
}
