// What both kinds of receiver do after whole blocks have gone missing.
import random
import ../trellis { Event, FollowingReceiver, Rate, Receiver, RefreshingSender, Sample, Sender }
import ../wire { Path, Wire }
import ./helpers { damaged, delivered, numbered, plain_stream, receive, silence }
import ./sizes { block_size, burst_size, refresh_size }

const call: List<u8> = [1, 5, 2, 1]

// Of 521 blocks, 1 to 512 go missing, and block 515 is changed so that it passes for block 3.
fn after_a_gap(take blocks: List<List<Sample>>) -> List<Sample> {
  expect blocks[515][1] == Sample { i: -3454, q: 2826 }
  blocks[515][1] = Sample { i: -4710, q: 4082 }
  blocks[0] + blocks[513..].join([])
}

test "after a gap, one wrong sample doesn't get a changed call from a plain receiver" {
  var near = Sender(:qam256), far = Receiver(:qam256), blocks = List<List<Sample>>()
  for number in 0..521 {
    if number is 515 | 520 { near.send(call) }
    blocks.push(near.transmit())
  }

  expect far.push(after_a_gap(blocks)) == damaged(8)
}

test "after a gap, a following receiver gives no changed call, and is back at the next refresh" {
  var near = RefreshingSender(:qam256, interval: 8), far = FollowingReceiver()
  var blocks = List<List<Sample>>()
  for number in 0..521 {
    if number is 515 | 520 { near.send(call) }
    blocks.push(near.transmit())
  }

  expect far.push(after_a_gap(blocks)) == damaged(8) + [:message(call)]
}

test "a plain receiver delivers nothing after a gap, however many blocks are damaged singly" {
  set_time_limit(120s)
  var near = Sender(:qam256), far = Receiver(:qam256), rng = random.new(1)
  expect far.push(near.transmit()) == []
  for _ in 0..each(512, 1024, 65_536) { _ = near.transmit() }
  expect far.push(near.transmit() + near.transmit()) == damaged(2)

  for _ in 0..3000 {
    near.send(call)
    var heard = near.transmit()
    edit sample = heard[rng.below(5)]
    sample.i += i16(rng.between(-2000, 2000))
    sample.q += i16(rng.between(-2000, 2000))
    expect far.push(heard + near.transmit()) == damaged(2)
  }
}

test "damage to two blocks that looks like a gap costs at most one more" {
  messages = numbered(:qam256, 8)
  var heard = plain_stream(:qam256, messages)
  for number in [2, 3] { heard[burst_size + block_size * number + 1].i += 5000 }

  all = delivered(messages)
  events = receive(:qam256, heard)
  expect events == all[..2] + damaged(2) + all[4..] or events == all[..2] + damaged(3) + all[5..]
}

// A following receiver has two measures of the wire after its second refresh, and in the last two
// of these only one of them can read a block.
type Listener = plain | following | misled_by_a_refresh | on_a_new_wire

// The tests below start here, just after the second refresh if there are any.
const first = 32

const garbled_block = silence(block_size)

// The samples of the block with this number, if it holds just this message.
fn block_of(rate: Rate, number: Size, message: [u8]) -> List<Sample> {
  var near = Sender(rate)
  for _ in 0..number { _ = near.transmit() }
  near.send(message)
  copy near.transmit().last_items(block_size)
}

// What comes of these samples, if they're heard where the block numbered `first` is due.
fn hear(listener: Listener, rate: Rate, heard: [Sample]) -> List<Event> {
  if listener is :plain {
    var near = Sender(rate), far = Receiver(rate)
    for _ in 0..first { expect far.push(near.transmit()) == [] }
    return far.push(heard)
  }

  var near = RefreshingSender(rate, interval: first), far = FollowingReceiver()
  for _ in 0..first { expect far.push(near.transmit()) == [] }

  var turned = Wire([Path { phase: 90.0 }]), refresh = copy near.transmit()[..refresh_size]
  if listener is not :following { refresh = turned.carry(refresh) }
  expect far.push(refresh) == []
  if listener is :on_a_new_wire { far.push(turned.carry(heard)) } else { far.push(heard) }
}

// The worst that damage can do is to make a block the very one that the receiver expects.
type Damage = garbled | passes_for_the_next
type Gap = Int where -first <= it <= 1100 and it != 0
type Few = Int where 1 <= it <= 2
type Hits = List<(Damage, Few)> where it.size <= 8

test "once two blocks have shown a gap, no damage to one block gets anything delivered" (
  listener: Listener,
  rate: Rate,
  gap: Gap,
  hits: Hits,
) {
  set_time_limit(120s)
  var blocks = List.filled_by(2, n => block_of(rate, first + gap + n, call))
  for (hit, untouched) in hits {
    blocks.push(match hit {
      :garbled => garbled_block
      :passes_for_the_next => block_of(rate, first + blocks.size, "never sent")
    })

    for _ in 0..untouched { blocks.push(block_of(rate, first + gap + blocks.size, call)) }
  }

  expect hear(listener, rate, blocks.join([])) == damaged(blocks.size)
}

type Garbling = List<Bool> where it.size <= 12

test "whatever follows damage that looks like a gap, at most one good block is lost" (
  listener: Listener,
  rate: Rate,
  gap: Gap,
  is_long_enough: Bool,
  garbling: Garbling,
) {
  set_time_limit(120s)
  misplaced = if is_long_enough { 2 } else { 1 }
  var blocks = List.filled_by(misplaced, n => block_of(rate, first + gap + n, call))
  var expected = damaged(misplaced)
  for is_garbled in garbling + [false, false] {
    message = [u8(blocks.size)]
    blocks.push(
      if is_garbled { garbled_block } else { block_of(rate, first + blocks.size, message) }
    )
    expected.push(if is_garbled { :damaged } else { :message(message) })
  }

  events = hear(listener, rate, blocks.join([]))
  if is_long_enough and events != expected {
    expected[expected.find_where(event => event is :message(_)) else panic("one is good")] =
      :damaged
  }

  expect events == expected
}
