// A night on a sleeper train. The same cabin messages cross the same echoing wire as its noise
// grows, and the modem falls back to sparser grids. Then one link mends itself, with no restart,
// and an emergency call jumps the queue.
import ../cabin { Call, Heating, Message }
import ../trellis { Event, FollowingReceiver, Receiver, RefreshingSender, Sample, Sender }
import ../wire { Gain, Path, Wire }

// The signal loses half its strength between the cars, and bounces off three couplings.
const paths = [
  Path { delay: 4, gain: 0.5, phase: 40.0 },
  Path { delay: 7, gain: 0.25, phase: 160.0 },
  Path { delay: 12, gain: 0.1, phase: -75.0 },
  Path { delay: 18, gain: 0.05, phase: 10.0 },
]

const messages: List<Message> = [
  :heating(Heating { car: 3, cabin: 7, is_on: true, tenths_celsius: 185 }),
  :call(Call { car: 5, cabin: 2, reason: :attendant }),
]

fn describe(message: Message) -> Text {
  match message {
    :call(call) => "car {call.car}, cabin {call.cabin}: call ({call.reason.name})"
    :heating(report) => {
      celsius = (F64(report.tenths_celsius) / 10.0).to_fixed(1)
      heater = if report.is_on { "on" } else { "off" }
      "car {report.car}, cabin {report.cabin}: {celsius} C, heater {heater}"
    }
  }
}

fn run(scene: Str, noise: Gain) {
  var link = Wire(paths, noise)

  // The silence after the burst lets every path finish.
  silence = List.filled(300, Sample { i: 0, q: 0 })
  line = trellis.measure(link.carry(trellis.training_burst() + silence)) else {
    Console.print("{scene}: no training burst was heard")
    return
  }

  rate = line.best_rate() else {
    Console.print("{scene}: {line.snr} dB, too noisy for any grid")
    return
  }

  Console.print("{scene}: {line.snr} dB, so {rate.name} at {rate.bits} bits a symbol")
  var sender = Sender(rate), receiver = Receiver(rate)
  for message in messages { sender.send(cabin.encode(message)) }
  show(receiver.push(link.carry(sender.transmit())))
}

fn show(events: [Event]) {
  for event in events {
    Console.print(match event {
      :message(bytes) => "  {cabin.decode(bytes).map(describe) else "not a cabin message"}"
      :damaged | :too_long => "  something was lost"
      :no_link => "  no link yet"
    })
  }
}

// One link that stays up all night, with a refresh before every second block.
type Night { sender: RefreshingSender, receiver: FollowingReceiver }

// Sends each message in a block of its own, so a scene lasts from one refresh to the next.
fn Night.run(edit self, scene: Str, noise: Gain, loses_a_sample: Bool = false) {
  var link = Wire(paths, noise), heard = List<Sample>()
  for message in messages {
    @sender.send(cabin.encode(message))
    heard.append(link.carry(@sender.transmit()))
  }

  if loses_a_sample { heard.remove(heard.size - 100) }
  events = @receiver.push(heard)
  if @receiver.rate is some(rate) and @receiver.line is some(line) {
    Console.print("{scene}: {rate.name} at {line.snr} dB")
  }

  show(events)
}

fn run_all_night() {
  Console.print("\nOne link, all night")
  sender = RefreshingSender(:qam256, interval: 2)
  var night = Night { sender, receiver: FollowingReceiver() }
  night.run("Leaving the platform", noise: 0.005)
  night.run("A sample slips", noise: 0.005, loses_a_sample: true)
  night.run("At the next refresh", noise: 0.005)
  night.run("Climbing the pass", noise: 0.08)

  // There's no return channel, so someone has to carry this to the sending car.
  rate = night.receiver.line?.best_rate() else return
  night.sender.request_rate(rate)
  night.run("Stepping down", noise: 0.08)
}

// The call is queued last, and arrives first. If it were canceled, that would have to be urgent
// too.
fn run_emergency() {
  Console.print("\nAn emergency call, queued after three heating reports")
  var link = Wire(paths, noise: 0.025), sender = Sender(:qam64), receiver = Receiver(:qam64)
  for number in 1..=3 {
    report = Heating { car: 3, cabin: u8(number), is_on: true, tenths_celsius: 185 }
    sender.send(cabin.encode(:heating(report)))
  }

  sender.send_urgent(cabin.encode(:call(Call { car: 3, cabin: 7, reason: :emergency })))
  show(receiver.push(link.carry(sender.transmit(max_blocks: 1))))
}

fn main() {
  run("At the platform", noise: 0.005)
  run("On the open line", noise: 0.025)
  run("Climbing the pass", noise: 0.08)
  run("Under icy overhead lines", noise: 0.2)
  run_all_night()
  run_emergency()
}
