import crc
import random
import ./tests/helpers {
  damaged, delivered, no_links, one_per_block, plain_stream, receive, silence, two_echoes,
}
import ./wire { Path, Wire }

// The rate that's selected when a wire's noise is this far below its direct signal.
fn rate_at(snr: F64) -> Rate? {
  var link = Wire(two_echoes, noise: 0.5 * F64(10).pow(-snr / 20.0))
  line = measure(link.carry(training_burst())) else panic("the burst was heard")
  line.best_rate()
}

test rate_at {
  60.0 => :qam256
  29.0 => :qam128
  25.5 => :qam64
  22.5 => :qam32
  19.0 => :qam16
  16.0 => :qam8
  12.0 => none
}

test "a cut wire can't be measured" {
  var link = Wire([], noise: 0.01)
  expect measure(link.carry(training_burst())) is none
}

test "the first burst is the one that's measured, however long it takes to come" {
  var quiet = Wire([Path {}], noise: 0.01), noisy = Wire([Path {}], noise: 0.1)
  first = noisy.carry(training_burst())
  wait = silence(10_000)
  expect measure(first) is not none
  expect measure(wait + first + quiet.carry(training_burst())) == measure(first)
}

// These are the figures in README.md.
test required_snr {
  :qam8   => 11.0
  :qam16  => 14.5
  :qam32  => 17.5
  :qam64  => 21.0
  :qam128 => 24.0
  :qam256 => 27.0
}

test "on a clean wire every message returns exactly, at every rate" (messages: List<List<u8>>) {
  for rate in Rate.all {
    var link = Wire.clean()
    expect receive(rate, link.carry(plain_stream(rate, messages))) == delivered(messages)
  }
}

test "empty, long and repetitive messages return exactly" {
  rate = each(Rate.all)
  messages: List<List<u8>> = [[], List.filled(3000, u8(0)), [], List.filled(1000, u8(0xff))]
  expect receive(rate, plain_stream(rate, messages)) == delivered(messages)
}

type Step = send(List<u8>) | transmit(u8) | hear(u16)

test "it doesn't matter when messages are sent, or how the stream is cut" (
  rate: Rate,
  steps: List<Step>,
) {
  var near = Sender(rate), far = Receiver(rate), link = Wire(two_echoes)
  var sent = List<List<u8>>(), on_the_wire = List<Sample>(), events = List<Event>()
  for step in steps {
    match step {
      :send(message) => {
        near.send(message)
        sent.push(message)
      }
      :transmit(blocks) => on_the_wire.append(near.transmit(max_blocks: 1 + blocks % 3))
      :hear(count) => {
        rest = on_the_wire.split_off(min(Int(count), on_the_wire.size))
        events.append(far.push(link.carry(on_the_wire)))
        on_the_wire = rest
      }
    }
  }

  events.append(far.push(link.carry(on_the_wire + near.transmit())))
  expect near.is_idle() and events == delivered(sent)
}

test "a receiver can be given one sample at a time, after a long wait" {
  messages = one_per_block(:qam64, 2)
  var link = Wire(two_echoes, noise: 0.005), far = Receiver(:qam64), events = List<Event>()
  expect far.push(link.carry(silence(5000))) == no_links(2) and far.line is none
  for sample in link.carry(plain_stream(:qam64, messages)) { events.append(far.push([sample])) }
  expect events == delivered(messages) and far.line is not none
}

type Wait = Int where 0 <= it <= 5000

test "a burst is found after any wait, wherever a push ends in it" (wait: Wait, cut: Place) {
  // It's noticed by the echo, so training has to look back for the direct signal.
  var link = Wire([Path { gain: 0.2 }, Path { delay: 15, gain: 0.8 }], noise: 0.001)
  heard = link.carry(silence(wait) + plain_stream(:qam256, [[7]]))

  // The line comes with the last sample of the echo's probe.
  without_line = wait + 15 + 527
  early = min(wait + cut, without_line) / 2048
  var far = Receiver(:qam256)
  expect far.push(heard[..wait + cut]) == no_links(early)
  expect far.push(heard[wait + cut..]) == no_links(without_line / 2048 - early) + [:message([7])]
}

const tea: List<u8> = copy "Tea for cabin 7, please".bytes

// A qam64 Sender's burst, a block with one call in it, and 20 idle blocks.
fn tea_stream() -> List<Sample> {
  var near = Sender(:qam64), stream = List<Sample>()
  near.send(tea)
  for _ in 0..21 { stream.append(near.transmit()) }
  stream
}

expect tea_stream().size == 6276

test "a receiver says that there's no link if the wire dropped out during the burst" {
  var heard = tea_stream(), far = Receiver(:qam64)
  heard[272..400].fill(signal.silence)
  expect far.push(heard) == no_links(3) and far.line is none
}

test "and if it's switched on after the burst" {
  expect receive(:qam64, tea_stream()[600..]) == no_links(2)
}

test "the 2,048th sample reports that there's no link, and only once" {
  var far = Receiver(:qam64)
  expect far.push(silence(2047)) == []
  expect far.push(silence(1)) == [:no_link]
  expect far.push([]) == []
}

test "but not if that very sample gives the receiver its line" {
  expect receive(:qam64, silence(1520) + tea_stream()) == [:message(tea)]
  expect receive(:qam64, silence(1521) + tea_stream()) == [:no_link, :message(tea)]
}

test "a receiver goes on listening after it has said that there's no link" {
  heard = silence(5000) + tea_stream()
  var far = Receiver(:qam64), events = List<Event>()
  for piece in heard.chunks(each(heard.size, 1000, 1)) { events.append(far.push(piece)) }
  expect events == [:no_link, :no_link, :message(tea)]
}

test "once it has a line, a dead wire shows as damage and not as no link" {
  expect receive(:qam64, tea_stream() + silence(4095)) == [Event.message(tea)] + damaged(15)
}

// Pushes one sample at a time, and checks each one's events against the rule for `:no_link`.
fn receive_singly(heard: [Sample]) -> List<Event> {
  var far = Receiver(:qam64), events = List<Event>()
  for at, sample in heard {
    latest = far.push([sample])
    if far.line is none {
      expect latest == no_links(if (at + 1) % 2048 == 0 { 1 } else { 0 })
    } else {
      expect not latest.has(:no_link)
    }

    events.append(latest)
  }

  events
}

type Start = whole | late(Place) | dropout(Place)

test "a receiver says that there's no link just when that's due, however the samples are cut" (
  wait: Wait,
  start: Start,
  cuts: List<Wait>,
) {
  var stream = tea_stream()
  match start {
    :whole => {}
    :late(missed) => stream.remove_range(0, missed)
    :dropout(at) => stream[at..at + 128].fill(signal.silence)
  }

  // Another Sender starts afterward, so even a receiver that missed the first gets its line.
  var link = Wire(two_echoes, noise: 0.005)
  heard = link.carry(silence(wait) + stream[..2500] + plain_stream(:qam64, [tea]) + silence(15))

  var far = Receiver(:qam64), events = List<Event>(), at: Size = 0
  for size in cuts {
    piece = heard[at..].first_items(size)
    events.append(far.push(piece))
    at += piece.size
  }

  events.append(far.push(heard[at..]))
  expect events == receive_singly(heard) and far.line is not none
}

test "a plain receiver trains only once, so a second Sender's stream shows as damage" {
  var far = Receiver(:qam16)
  expect far.push(plain_stream(:qam16, [[1]])) == [:message([1])]
  line = far.line
  var link = Wire(two_echoes)

  // A burst is about as long as two blocks.
  expect far.push(link.carry(plain_stream(:qam16, [[2]]))) == [:damaged, :damaged, :damaged]
  expect far.line == line
}

test "a sender stops at max_blocks, and fills an idle wire" {
  var near = Sender(:qam8)
  for message in one_per_block(:qam8, 3) { near.send(message) }
  expect near.transmit(max_blocks: 2).size == 543 + 2 * 273 and not near.is_idle()
  expect near.transmit().size == 273 and near.is_idle()
  expect near.transmit().size == 273
}

test "messages get through any echoes, at the rate that's selected" (seed: u32) {
  var rng = random.new(seed)
  gain = 0.02 + rng.float()
  var paths: List<Path> = [Path { gain, phase: 360.0 * rng.float() }]
  for _ in 0..rng.below(5) {
    delay = rng.between(1, 15)
    paths.push(Path { delay, gain: 0.6 * gain * rng.float(), phase: 360.0 * rng.float() })
  }

  var link = Wire(paths, noise: gain * F64(10).pow(-0.8 - rng.float()), seed: seed)
  line = measure(link.carry(training_burst())) else panic("the burst was heard")
  rate = line.best_rate() else panic("16 dB is enough for the sparsest grid")
  messages = one_per_block(rate, 8, seed)
  expect receive(rate, link.carry(plain_stream(rate, messages))) == delivered(messages)
}

test "messages get through at the selected rate when the direct signal is weaker than its echo" {
  var link = Wire([Path { gain: 0.3375 }, Path { delay: 3, gain: 0.8 }], 0.01, seed: 3)
  line = measure(link.carry(training_burst())) else panic("the burst was heard")
  rate = line.best_rate() else panic("30 dB is enough for a grid")
  messages = one_per_block(rate, 2)
  expect receive(rate, link.carry(plain_stream(rate, messages))) == delivered(messages)
}

test "a quiet wire gets the densest grid, though its echoes have most of the power" {
  var paths: List<Path> = [Path { gain: 0.2 }]
  for delay in 1..=9 {
    paths.push(Path { delay, gain: 0.18, phase: F64(37 * delay * delay) })
  }

  var link = Wire(paths)
  expect measure(link.carry(training_burst()))?.best_rate() == :qam256

  messages = one_per_block(:qam256, 2)
  expect receive(:qam256, link.carry(plain_stream(:qam256, messages))) == delivered(messages)
}

test "a click loses the block that it's in, and the next one is fine" {
  rate = each(Rate.all)
  messages = one_per_block(rate, 3)
  var link = Wire(two_echoes, noise: 0.005)
  var heard = link.carry(plain_stream(rate, messages))
  click = 543 + 273 + each(2, 240)
  heard[click..click + 12].fill(Sample { i: 32_767, q: -32_768 })
  expect receive(rate, heard) == [:message(messages[0]), :damaged, :message(messages[2])]
}

test "a click in the burst's Frank sequence doesn't damage the blocks after it" {
  rate = each(Rate.qam64, :qam256)
  paths = [
    Path { delay: 4, gain: 0.5, phase: 40.0 },
    Path { delay: 7, gain: 0.25, phase: 160.0 },
    Path { delay: 12, gain: 0.1, phase: -75.0 },
  ]
  messages = one_per_block(rate, 50)
  var link = Wire(paths, noise: 0.005)
  var heard = link.carry(plain_stream(rate, messages))
  heard[100].i += 30_000
  expect receive(rate, heard) == delivered(messages)
}

// Some samples in a row that are all set to one value, which may be loud or may be silence.
data Click { at: Place, size: ClickSize, sample: Sample }
type Place = Int where 0 <= it <= 600
type ClickSize = Int where 1 <= it <= 32

// The stream starts after 40 samples of silence, so a click may come just before it.
fn survives_click(click: Click, loudness: F64, seed: Int = 0) -> Bool {
  paths = two_echoes.map(path => Path { ..path, gain: loudness * path.gain })
  var link = Wire(paths, noise: loudness * 0.01, seed: seed)
  messages = one_per_block(:qam256, 2, seed)
  var heard = link.carry(silence(40) + plain_stream(:qam256, messages))

  // The first block starts at 585, and a click in that is another matter.
  heard[min(click.at, 585)..min(click.at + click.size, 585)].fill(click.sample)
  receive(:qam256, heard) == delivered(messages)
}

test "a loud click costs nothing, wherever in the burst it falls" {
  at = 13 * each(0..45)
  click = Click { at, size: each(1, 32), sample: Sample { i: 32_767, q: -32_768 } }
  expect survives_click(click, loudness: each(1.0, 0.05))
}

test "nor does a click of any other loudness" (click: Click, is_faint_wire: Bool, seed: u32) {
  expect survives_click(click, loudness: if is_faint_wire { 0.05 } else { 1.0 }, seed: seed)
}

test "a click in the burst doesn't make the receiver take an echo for the direct signal" {
  var link = Wire([Path { gain: 0.1 }, Path { delay: 3, gain: 0.22 }], noise: 0.001)
  messages = one_per_block(:qam256, 2)
  var heard = link.carry(plain_stream(:qam256, messages))
  at = 280 + 16 * each(0..14)
  heard[at..at + 32].fill(Sample { i: each(i16(0), 1000), q: 0 })
  expect receive(:qam256, heard) == delivered(messages)
}

// A direct signal with a gain of 0.1, and up to three echoes that are up to five times as strong.
fn any_strong_echoes(edit rng: random.Rng) -> List<Path> {
  var paths: List<Path> = [Path { gain: 0.1, phase: 360.0 * rng.float() }]
  for _ in 0..rng.between(1, 3) {
    delay = rng.between(1, 15)
    if paths.all(path => path.delay != delay) {
      paths.push(Path { delay, gain: 0.5 * rng.float(), phase: 360.0 * rng.float() })
    }
  }

  paths
}

test "echoes that can be canceled don't count as noise, however strong" (seed: u32) {
  var rng = random.new(seed), link = Wire(any_strong_echoes(edit rng), noise: 0.001, seed: seed)
  line = measure(link.carry(training_burst())) else panic("the burst was heard")
  expect 38.0 <= line.snr <= 41.5
}

test "strong echoes and a click in the burst cost nothing together" (click: Click, seed: u32) {
  var rng = random.new(seed), link = Wire(any_strong_echoes(edit rng), noise: 0.001, seed: seed)
  messages = one_per_block(:qam256, 2, seed)
  var heard = link.carry(plain_stream(:qam256, messages))
  heard[min(click.at, 543)..min(click.at + click.size, 543)].fill(click.sample)
  expect receive(:qam256, heard) == delivered(messages)
}

test "on a wire that's too noisy, each message arrives exactly or is reported lost" {
  rate = each(Rate.all)
  snr = F64(required_snr(rate).units - each(20, 30, 150)) / 10.0
  var link = Wire([Path {}], noise: F64(10).pow(-snr / 20.0))
  messages = one_per_block(rate, 20)
  events = receive(rate, link.carry(plain_stream(rate, messages)))
  expect events.size == messages.size
  for at, event in events { expect event == :damaged or event == :message(messages[at]) }
}

test "the wrong rate, a lost sample or a dead wire shows as damage" {
  var heard = plain_stream(:qam16, one_per_block(:qam16, 2))
  expect receive(:qam32, heard) == [:damaged, :damaged]
  heard.remove(600)
  expect receive(:qam16, heard) == [:damaged, :damaged]
  heard[543..].fill(signal.silence)
  expect receive(:qam16, heard) == [:damaged, :damaged]
}

// Measures a wire, and returns the rate that's selected and how many of 20 blocks are lost at it.
fn try_out(edit link: Wire, margin: Decibels = 3.0) -> (Rate, Int)? {
  rate = try measure(link.carry(training_burst()))?.best_rate(margin)
  events = receive(rate, link.carry(plain_stream(rate, one_per_block(rate, 20))))
  (rate, 20 - events.count(event => event is :message(_)))
}

// The next five are the wire's limits in README.md.
test "a click in the burst for measure can cost the rate, and measuring again mends that" {
  var link = Wire([Path { gain: 0.5 }], noise: 0.005), heard = link.carry(training_burst())
  heard[400] = Sample { i: 32_767, q: 32_767 }
  expect measure(heard) is some(line) and line.best_rate() is none
  expect try_out(edit link) == (:qam256, 0)
}

test "a very late echo gets too dense a grid every time, unless the margin is wider" {
  var link = Wire([Path {}, Path { delay: 500, gain: 0.1 }], noise: 0.005)
  for _ in 0..2 {
    expect try_out(edit link) == (:qam128, 20)
    _ = link.carry(silence(500))
  }

  expect try_out(edit link, margin: 10.0) == (:qam32, 0)
}

test "a very early path is taken for the direct signal, and nothing arrives until it's removed" {
  var leaky = Wire([Path { gain: 0.1 }, Path { delay: 600 }], noise: 0.005)
  expect try_out(edit leaky) == (:qam64, 20)

  var link = Wire([Path { delay: 600 }], noise: 0.005)
  expect measure(link.carry(training_burst() + silence(600)))?.best_rate() == :qam256
  expect receive(:qam256, link.carry(plain_stream(:qam256, [tea]) + silence(600)))
    == [:message(tea)]
}

test "a wire that's too loud gets too dense a grid every time, until it's turned down" {
  var loud = Wire([Path { gain: 3.6, phase: 45.0 }, Path { delay: 3, gain: 2.4, phase: 45.0 }])
  for _ in 0..2 {
    expect try_out(edit loud) is some((:qam256, lost)) and lost >= 4
  }

  var link = Wire([Path { gain: 2.9, phase: 45.0 }, Path { delay: 3, gain: 2.0, phase: 45.0 }])
  expect try_out(edit link) == (:qam256, 0)
}

test "a dozen equal paths give no burst and no link, until the echoes are weakened" {
  var paths = List.filled_by(12, delay => Path { delay, gain: 0.2, phase: F64(71 * delay * delay) })
  var crowded = Wire(paths)
  expect measure(crowded.carry(training_burst())) is none
  expect receive(:qam64, crowded.carry(tea_stream())) == no_links(3)

  for edit echo in paths[1..] { echo.gain = 0.1 }
  var link = Wire(paths)
  expect try_out(edit link) == (:qam256, 0)
}

test "a receiver can limit a message's size" {
  var far = Receiver(:qam8, max_message_size: 2)
  expect far.push(plain_stream(:qam8, [[1, 2, 3], [4, 5]])) == [:too_long, :message([4, 5])]
}

fn fingerprint(samples: [Sample]) -> u32 {
  var bytes = List<u8>()
  for sample in samples {
    bytes.put_le16(u16.wrap(sample.i))
    bytes.put_le16(u16.wrap(sample.q))
  }

  crc.crc32c(0, bytes)
}

// The stream has short, empty and split messages, over 256 blocks, and an idle block at its end.
fn stream_fingerprint(rate: Rate) -> u32 {
  var near = Sender(rate)
  near.send("Tea for cabin 7, please")
  near.send([])
  near.send(List.filled_by(9000 * rate.bits, at => u8(at % 251)))
  fingerprint(near.transmit() + near.transmit())
}

// Cars aren't all updated on one night. These are the samples that the first version sent, so if
// either test fails, this build can't talk to that one. Mend the code, and not the numbers.
expect fingerprint(training_burst()) == 0x181a_9eea

test stream_fingerprint {
  :qam8   => 0x747d_c959
  :qam16  => 0x92a9_7e81
  :qam32  => 0x0b95_3d46
  :qam64  => 0x0bc8_8cd6
  :qam128 => 0x2d5c_7325
  :qam256 => 0xb074_3f7c
}

// The same for a stream with refreshes, as the first version that had them sent it.
test "a refreshing sender's samples never change" {
  var near = RefreshingSender(:qam64, interval: 3), stream = List<Sample>()
  near.send(List.filled_by(9000, at => u8(at % 251)))
  for rate in Rate.all {
    stream.append(near.transmit(max_blocks: 4))
    near.request_rate(rate)
  }

  expect fingerprint(stream) == 0x477d_95fa
}
