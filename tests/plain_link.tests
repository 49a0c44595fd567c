// A plain Sender and Receiver together, as a user sees them.
import random
import ../trellis { Event, Rate, Receiver, Sample, Sender }
import ../wire { Path, Wire }
import ./helpers {
  damaged, delivered, no_links, one_per_block, plain_stream, receive, silence, tea, tea_stream,
  two_echoes,
}

test "on a clean wire every message returns exactly, at every rate" (messages: List<List<u8>>) {
  for rate in Rate.all {
    var link = Wire.clean()
    expect receive(rate, link.carry(plain_stream(rate, messages))) == delivered(messages)
  }
}

test "empty, long and repetitive messages return exactly" {
  rate = each(Rate.all)
  messages: List<List<u8>> = [[], List.filled(3000, u8(0)), [], List.filled(1000, u8(0xff))]
  expect receive(rate, plain_stream(rate, messages)) == delivered(messages)
}

type Step = send(List<u8>) | transmit(u8) | hear(u16)

test "it doesn't matter when messages are sent, or how the stream is cut" (
  rate: Rate,
  steps: List<Step>,
) {
  var near = Sender(rate), far = Receiver(rate), link = Wire(two_echoes)
  var sent = List<List<u8>>(), on_the_wire = List<Sample>(), events = List<Event>()
  for step in steps {
    match step {
      :send(message) => {
        near.send(message)
        sent.push(message)
      }
      :transmit(blocks) => on_the_wire.append(near.transmit(max_blocks: 1 + blocks % 3))
      :hear(count) => {
        rest = on_the_wire.split_off(min(Int(count), on_the_wire.size))
        events.append(far.push(link.carry(on_the_wire)))
        on_the_wire = rest
      }
    }
  }

  events.append(far.push(link.carry(on_the_wire + near.transmit())))
  expect near.is_idle() and events == delivered(sent)
}

test "a receiver can be given one sample at a time, after a long wait" {
  messages = one_per_block(:qam64, 2)
  var link = Wire(two_echoes, noise: 0.005), far = Receiver(:qam64), events = List<Event>()
  expect far.push(link.carry(silence(5000))) == no_links(2) and far.line is none
  for sample in link.carry(plain_stream(:qam64, messages)) { events.append(far.push([sample])) }
  expect events == delivered(messages) and far.line is not none
}

type Wait = Int where 0 <= it <= 5000

test "a burst is found after any wait, wherever a push ends in it" (wait: Wait, cut: Place) {
  // It's noticed by the echo, so training has to look back for the direct signal.
  var link = Wire([Path { gain: 0.2 }, Path { delay: 15, gain: 0.8 }], noise: 0.001)
  heard = link.carry(silence(wait) + plain_stream(:qam256, [[7]]))

  // The line comes with the last sample of the echo's probe.
  without_line = wait + 15 + 527
  early = min(wait + cut, without_line) / 2048
  var far = Receiver(:qam256)
  expect far.push(heard[..wait + cut]) == no_links(early)
  expect far.push(heard[wait + cut..]) == no_links(without_line / 2048 - early) + [:message([7])]
}

expect tea_stream().size == 6276

test "a receiver says that there's no link if the wire dropped out during the burst" {
  var heard = tea_stream(), far = Receiver(:qam64)
  heard[272..400].fill(Sample { i: 0, q: 0 })
  expect far.push(heard) == no_links(3) and far.line is none
}

test "a receiver says that there's no link if it's switched on after the burst" {
  expect receive(:qam64, tea_stream()[600..]) == no_links(2)
}

test "the 2,048th sample reports that there's no link, and only once" {
  var far = Receiver(:qam64)
  expect far.push(silence(2047)) == []
  expect far.push(silence(1)) == [:no_link]
  expect far.push([]) == []
}

test "the 2,048th sample doesn't report that there's no link if it gives the receiver its line" {
  expect receive(:qam64, silence(1520) + tea_stream()) == [:message(tea)]
  expect receive(:qam64, silence(1521) + tea_stream()) == [:no_link, :message(tea)]
}

test "a receiver goes on listening after it has said that there's no link" {
  heard = silence(5000) + tea_stream()
  var far = Receiver(:qam64), events = List<Event>()
  for piece in heard.chunks(each(heard.size, 1000, 1)) { events.append(far.push(piece)) }
  expect events == [:no_link, :no_link, :message(tea)]
}

test "once it has a line, a dead wire shows as damage and not as no link" {
  expect receive(:qam64, tea_stream() + silence(4095)) == [Event.message(tea)] + damaged(15)
}

// Pushes one sample at a time, and checks each one's events against the rule for `:no_link`.
fn receive_singly(heard: [Sample]) -> List<Event> {
  var far = Receiver(:qam64), events = List<Event>()
  for at, sample in heard {
    latest = far.push([sample])
    if far.line is none {
      expect latest == no_links(if (at + 1) % 2048 == 0 { 1 } else { 0 })
    } else {
      expect not latest.has(:no_link)
    }

    events.append(latest)
  }

  events
}

type Start = whole | late(Place) | dropout(Place)

test "a receiver says that there's no link just when that's due, however the samples are cut" (
  wait: Wait,
  start: Start,
  cuts: List<Wait>,
) {
  var stream = tea_stream()
  match start {
    :whole => {}
    :late(missed) => stream.remove_range(0, missed)
    :dropout(at) => stream[at..at + 128].fill(Sample { i: 0, q: 0 })
  }

  // Another Sender starts afterward, so even a receiver that missed the first gets its line.
  var link = Wire(two_echoes, noise: 0.005)
  heard = link.carry(silence(wait) + stream[..2500] + plain_stream(:qam64, [tea]) + silence(15))

  var far = Receiver(:qam64), events = List<Event>(), at: Size = 0
  for size in cuts {
    piece = heard[at..].first_items(size)
    events.append(far.push(piece))
    at += piece.size
  }

  events.append(far.push(heard[at..]))
  expect events == receive_singly(heard) and far.line is not none
}

test "a plain receiver trains only once, so a second Sender's stream shows as damage" {
  var far = Receiver(:qam16)
  expect far.push(plain_stream(:qam16, [[1]])) == [:message([1])]
  line = far.line
  var link = Wire(two_echoes)

  // A burst is about as long as two blocks.
  expect far.push(link.carry(plain_stream(:qam16, [[2]]))) == [:damaged, :damaged, :damaged]
  expect far.line == line
}

test "a sender stops at max_blocks, and fills an idle wire" {
  var near = Sender(:qam8)
  for message in one_per_block(:qam8, 3) { near.send(message) }
  expect near.transmit(max_blocks: 2).size == 543 + 2 * 273 and not near.is_idle()
  expect near.transmit().size == 273 and near.is_idle()
  expect near.transmit().size == 273
}

test "a click loses the block that it's in, and the next one is fine" {
  rate = each(Rate.all)
  messages = one_per_block(rate, 3)
  var link = Wire(two_echoes, noise: 0.005)
  var heard = link.carry(plain_stream(rate, messages))
  click = 543 + 273 + each(2, 240)
  heard[click..click + 12].fill(Sample { i: 32_767, q: -32_768 })
  expect receive(rate, heard) == [:message(messages[0]), :damaged, :message(messages[2])]
}

test "a click in the burst's Frank sequence doesn't damage the blocks after it" {
  rate = each(Rate.qam64, :qam256)
  paths = [
    Path { delay: 4, gain: 0.5, phase: 40.0 },
    Path { delay: 7, gain: 0.25, phase: 160.0 },
    Path { delay: 12, gain: 0.1, phase: -75.0 },
  ]
  messages = one_per_block(rate, 50)
  var link = Wire(paths, noise: 0.005)
  var heard = link.carry(plain_stream(rate, messages))
  heard[100].i += 30_000
  expect receive(rate, heard) == delivered(messages)
}

// Some samples in a row that are all set to one value, which may be loud or may be silence.
data Click { at: Place, size: ClickSize, sample: Sample }
type Place = Int where 0 <= it <= 600
type ClickSize = Int where 1 <= it <= 32

// The stream starts after 40 samples of silence, so a click may come just before it.
fn survives_click(click: Click, loudness: F64, seed: Int = 0) -> Bool {
  paths = two_echoes.map(path => Path { ..path, gain: loudness * path.gain })
  var link = Wire(paths, noise: loudness * 0.01, seed: seed)
  messages = one_per_block(:qam256, 2, seed)
  var heard = link.carry(silence(40) + plain_stream(:qam256, messages))

  // The first block starts at 585, and a click in that is another matter.
  heard[min(click.at, 585)..min(click.at + click.size, 585)].fill(click.sample)
  receive(:qam256, heard) == delivered(messages)
}

test "a loud click costs nothing, wherever in the burst it falls" {
  at = 13 * each(0..45)
  click = Click { at, size: each(1, 32), sample: Sample { i: 32_767, q: -32_768 } }
  expect survives_click(click, loudness: each(1.0, 0.05))
}

test "a click in the burst costs nothing, whatever its loudness" (
  click: Click,
  is_faint_wire: Bool,
  seed: u32,
) {
  expect survives_click(click, loudness: if is_faint_wire { 0.05 } else { 1.0 }, seed: seed)
}

test "a click in the burst doesn't make the receiver take an echo for the direct signal" {
  var link = Wire([Path { gain: 0.1 }, Path { delay: 3, gain: 0.22 }], noise: 0.001)
  messages = one_per_block(:qam256, 2)
  var heard = link.carry(plain_stream(:qam256, messages))
  at = 280 + 16 * each(0..14)
  heard[at..at + 32].fill(Sample { i: each(i16(0), 1000), q: 0 })
  expect receive(:qam256, heard) == delivered(messages)
}

// A direct signal with a gain of 0.1, and up to three echoes that are up to five times as strong.
fn any_strong_echoes(edit rng: random.Rng) -> List<Path> {
  var paths: List<Path> = [Path { gain: 0.1, phase: 360.0 * rng.float() }]
  for _ in 0..rng.between(1, 3) {
    delay = rng.between(1, 15)
    if paths.all(path => path.delay != delay) {
      paths.push(Path { delay, gain: 0.5 * rng.float(), phase: 360.0 * rng.float() })
    }
  }

  paths
}

test "echoes that can be canceled don't count as noise, however strong" (seed: u32) {
  var rng = random.new(seed), link = Wire(any_strong_echoes(edit rng), noise: 0.001, seed: seed)
  line = trellis.measure(link.carry(trellis.training_burst())) else panic("the burst was heard")
  expect 38.0 <= line.snr <= 41.5
}

test "strong echoes and a click in the burst cost nothing together" (click: Click, seed: u32) {
  var rng = random.new(seed), link = Wire(any_strong_echoes(edit rng), noise: 0.001, seed: seed)
  messages = one_per_block(:qam256, 2, seed)
  var heard = link.carry(plain_stream(:qam256, messages))
  heard[min(click.at, 543)..min(click.at + click.size, 543)].fill(click.sample)
  expect receive(:qam256, heard) == delivered(messages)
}

test "on a wire that's too noisy, each message arrives exactly or is reported lost" {
  rate = each(Rate.all)
  snr = F64(trellis.required_snr(rate).units - each(20, 30, 150)) / 10.0
  var link = Wire([Path {}], noise: F64(10).pow(-snr / 20.0))
  messages = one_per_block(rate, 20)
  events = receive(rate, link.carry(plain_stream(rate, messages)))
  expect events.size == messages.size
  for at, event in events { expect event == :damaged or event == :message(messages[at]) }
}

test "the wrong rate, a lost sample or a dead wire shows as damage" {
  var heard = plain_stream(:qam16, one_per_block(:qam16, 2))
  expect receive(:qam32, heard) == [:damaged, :damaged]
  heard.remove(600)
  expect receive(:qam16, heard) == [:damaged, :damaged]
  heard[543..].fill(Sample { i: 0, q: 0 })
  expect receive(:qam16, heard) == [:damaged, :damaged]
}

test "a receiver can limit a message's size" {
  var far = Receiver(:qam8, max_message_size: 2)
  expect far.push(plain_stream(:qam8, [[1, 2, 3], [4, 5]])) == [:too_long, :message([4, 5])]
}
