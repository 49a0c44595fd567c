// What both kinds of receiver do after whole blocks have gone missing.
import random
import ../trellis { Event, FollowingReceiver, Receiver, RefreshingSender, Sample, Sender }

const call: List<u8> = [1, 5, 2, 1]

fn damage(count: Size) -> List<Event> { List.filled(count, Event.damaged) }

// Of 521 blocks, 1 to 512 go missing, and block 515 is changed so that it passes for block 3.
fn after_a_gap(take blocks: List<List<Sample>>) -> List<Sample> {
  expect blocks[515][1] == Sample { i: -3454, q: 2826 }
  blocks[515][1] = Sample { i: -4710, q: 4082 }
  blocks[0] + blocks[513..].join([])
}

test "after a gap, one wrong sample doesn't get a changed call from a plain receiver" {
  var near = Sender(:qam256), far = Receiver(:qam256), blocks = List<List<Sample>>()
  for number in 0..521 {
    if number is 515 | 520 { near.send(call) }
    blocks.push(near.transmit())
  }

  expect far.push(after_a_gap(blocks)) == damage(8)
}

test "nor from a following one, which is back at the next refresh" {
  var near = RefreshingSender(:qam256, interval: 8), far = FollowingReceiver()
  var blocks = List<List<Sample>>()
  for number in 0..521 {
    if number is 515 | 520 { near.send(call) }
    blocks.push(near.transmit())
  }

  expect far.push(after_a_gap(blocks)) == damage(8) + [:message(call)]
}

test "a plain receiver delivers nothing after a gap, however many blocks are damaged singly" {
  set_time_limit(120s)
  var near = Sender(:qam256), far = Receiver(:qam256), rng = random.new(1)
  expect far.push(near.transmit()) == []
  for _ in 0..each(512, 1024, 65_536) { _ = near.transmit() }
  expect far.push(near.transmit() + near.transmit()) == damage(2)

  for _ in 0..3000 {
    near.send(call)
    var heard = near.transmit()
    edit sample = heard[rng.below(5)]
    sample.i += i16(rng.between(-2000, 2000))
    sample.q += i16(rng.between(-2000, 2000))
    expect far.push(heard + near.transmit()) == damage(2)
  }
}

test "damage to two blocks that looks like a gap costs at most one more" {
  messages = List.filled_by(8, k => List.filled(218, u8(k)))
  var near = Sender(:qam256), far = Receiver(:qam256)
  for message in messages { near.send(message) }
  var heard = near.transmit()
  for number in [2, 3] { heard[543 + 273 * number + 1].i += 5000 }

  all = messages.map(message => Event.message(message))
  events = far.push(heard)
  expect events == all[..2] + damage(2) + all[4..] or events == all[..2] + damage(3) + all[5..]
}
