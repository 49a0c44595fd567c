// Cabin calls and heating reports, as bytes for the modem, which carries any others just as well.
//
//   a call            1, car, cabin, reason
//   a heating report  2, car, cabin, 1 if the heater is on or else 0, and the temperature as a
//                     little-endian i16

pub module

must not panic

// Send all of a cabin's calls and cancellations as one kind, urgent or ordinary. An urgent call can
// pass an ordinary cancellation that was made earlier, which then seems to cancel it.
pub type Reason = attendant | emergency | canceled

pub data Call { car: u8, cabin: u8, reason: Reason }
pub data Heating { car: u8, cabin: u8, is_on: Bool, tenths_celsius: i16 }

pub type Message = call(Call) | heating(Heating)

pub fn encode(message: Message) -> List<u8> {
  match message {
    :call(call) => [1, call.car, call.cabin, u8(Int(call.reason))]
    :heating(report) => {
      [low, high] = u16.wrap(report.tenths_celsius).le_bytes()
      [2, report.car, report.cabin, u8(Int(report.is_on)), low, high]
    }
  }
}

// Returns none for bytes that aren't a cabin message.
pub fn decode(bytes: [u8]) -> Message? {
  // No other bytes are taken for a message, so nothing stray can raise or cancel a call.
  claim if result is some(message) { encode(message) == bytes }

  match bytes {
    [1, car, cabin, reason] => :call(Call { car, cabin, reason: try Reason.all.get(reason) })
    [2, car, cabin, heater, _, _] if heater <= 1 => {
      tenths_celsius = i16.wrap(bytes.load_le16(4))
      :heating(Heating { car, cabin, is_on: heater == 1, tenths_celsius })
    }
    else => none
  }
}

pub proof fn messages_read_back(message: Message) { claim decode(encode(message)) == message }
