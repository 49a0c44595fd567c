// The order that messages go out in, compared with the order that they were queued in.
part of packing

pub spec data Given { bytes: List<u8>, is_urgent: Bool }

// `given` is in the order that they were queued. `order` is their places in that list, in the order
// that they go out.
pub spec data History { given: List<Given> = [], order: List<Int> = [] }

// `messages` is those that were given, each exactly once.
spec fn History.sends_each_once(self, messages: [List<u8>]) -> Bool {
  @order.size == @given.size
    and messages.size == @given.size
    and every at in 0..@order.size {
      0 <= @order[at] < @given.size and messages[at] == @given[@order[at]].bytes
    }
    and every number in 0..@given.size { @order.has(number) }
}

// Whether the message that goes out at this place is urgent.
pub spec fn History.is_urgent(self, at: Int) -> Bool {
  @order.get(at) is some(number) and @given.get(number) is some(message) and message.is_urgent
}

// A message only ever passes an earlier one if it's urgent and the other is ordinary.
spec fn History.is_fair(self) -> Bool {
  every second in 0..@order.size {
    every first in 0..second {
      @order[first] < @order[second] or (@is_urgent(first) and not @is_urgent(second))
    }
  }
}

// One more message is given, and goes out at this place.
spec fn History.adding(self, message: Given, at: Int) -> History {
  require 0 <= at <= @order.size

  History { given: @given + [message], order: @order[..at] + [@given.size] + @order[at..] }
}
