// The format as two plain functions, which the Packer and the Unpacker are proved to follow, and
// why one undoes the other.
part of framing

// A block's body, how many messages it finished, and how much of the next has now been packed.
pub spec data Packing { body: List<u8>, finished: Int, packed_size: Int }

pub spec fn packing(waiting: [List<u8>], packed_size: Int, room: Int) -> Packing {
  require 0 <= room < 256, 0 <= packed_size <= (waiting.first()?.size else 0)
  decreases room
  claim result.body.size == room and 0 <= result.finished <= waiting.size
  claim 0 <= result.packed_size <= (waiting.get(result.finished)?.size else 0)

  if room <= 2 or waiting.size == 0 {
    return Packing { body: repeated_byte(0, room), finished: 0, packed_size }
  }

  left = waiting[0][packed_size..]
  if left.size > room - 2 {
    body = fragment_of(packed_size == 0, false, left[..room - 2])
    return Packing { body, finished: 0, packed_size: packed_size + room - 2 }
  }

  later = packing(waiting[1..], 0, room - 2 - left.size)
  Packing {
    body: fragment_of(packed_size == 0, true, left) + later.body,
    finished: 1 + later.finished,
    packed_size: later.packed_size,
  }
}

spec fn fragment_of(starts: Bool, ends: Bool, bytes: [u8]) -> [u8] {
  require bytes.size < 256

  [u8(0x80 + Int(starts) + 2 * Int(ends)), u8(bytes.size)] + bytes
}

// An Event, but with no limit on a message's size.
pub spec type Report = message(List<u8>) | damaged | too_long | no_link

pub spec fn reports_of(events: [Event]) -> [Report] { events.map(event => report_of(event)) }

pub spec fn report_of(event: Event) -> Report {
  match event {
    :message(bytes) => :message(bytes)
    :damaged => :damaged
    :too_long => :too_long
    :no_link => :no_link
  }
}

// What comes of some bytes, and the unfinished message that's left over.
pub spec data Outcome { reports: List<Report>, partial: List<u8>? }

spec fn lost() -> Outcome { Outcome { reports: [:damaged], partial: none } }

pub spec fn read_body(body: [u8], limit: Int, partial: [u8]?) -> Outcome {
  decreases body.size

  if body.size < 2 or body[0] == 0 { return Outcome { reports: [], partial } }
  end = 2 + body[1]
  starts = body[0] == 0x81 or body[0] == 0x83
  if not 0x80 <= body[0] <= 0x83 or end > body.size or (starts and partial is not none) {
    return lost()
  }

  first =
    read_fragment(if starts { some([]) } else { partial }, body[2..end], body[0] >= 0x82, limit)
  later = read_body(body[end..], limit, first.partial)
  Outcome { reports: first.reports + later.reports, partial: later.partial }
}

pub spec fn read_fragment(partial: [u8]?, bytes: [u8], ends: Bool, limit: Int) -> Outcome {
  held = partial else return Outcome { reports: [], partial: none }
  if held.size + bytes.size > limit { return Outcome { reports: [:too_long], partial: none } }
  if ends {
    return Outcome { reports: [:message(held + bytes)], partial: none }
  }

  Outcome { reports: [], partial: held + bytes }
}

pub spec fn delivered(messages: [List<u8>]) -> [Report] {
  messages.map(message => Report.message(message))
}

pub spec fn all_fit(messages: [List<u8>], limit: Int) -> Bool {
  every message in messages { message.size <= limit }
}

// What a receiver should hold, once this much of the first message has been packed.
spec fn part_packed(waiting: [List<u8>], packed_size: Int) -> [u8]? {
  require 0 <= packed_size <= (waiting.first()?.size else 0)

  if packed_size == 0 { none } else { waiting[0][..packed_size] }
}

// Reading a body gives the messages that it finished, and keeps the start of the next.
proof fn a_body_reads_back(waiting: [List<u8>], packed_size: Int, room: Int, limit: Int) {
  require 0 <= room < 256,
    0 <= packed_size <= (waiting.first()?.size else 0),
    all_fit(waiting, limit)
  decreases room

  spec plan = packing(waiting, packed_size, room)
  spec outcome = read_body(plan.body, limit, part_packed(waiting, packed_size))
  claim outcome.reports == delivered(waiting[..plan.finished])
  claim outcome.partial == part_packed(waiting[plan.finished..], plan.packed_size)

  if room > 2 and waiting.size > 0 {
    spec left = waiting[0][packed_size..]
    if left.size <= room - 2 {
      a_body_reads_back(waiting[1..], 0, room - 2 - left.size, limit)
    }
  }
}
