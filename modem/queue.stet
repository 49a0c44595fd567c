// The messages that are waiting to go out. It's two deques, so that joining it in the middle is as
// quick as joining at the end.

pub type Queue {
  // The urgent messages, behind any that was half sent when the first of them came.
  pub readonly ahead: Deque<List<u8>> = Deque(),
  pub readonly ordinary: Deque<List<u8>> = Deque(),
}

// The messages, in the order that they'll go out.
pub spec fn Queue.items(self) -> [List<u8>] { @ahead.items() + @ordinary.items() }

pub spec fn Queue.size(self) -> Int { @ahead.size + @ordinary.size }

pub fn Queue.new() -> Queue { Queue {} }

pub fn Queue.is_empty(self) -> Bool { @ahead.is_empty() and @ordinary.is_empty() }

pub fn Queue.first(self) -> read List<u8>? {
  if @ahead.is_empty() { @ordinary.first() } else { @ahead.first() }
}

pub fn Queue.drop_first(edit self) {
  if @ahead.is_empty() { @ordinary.pop_front() } else { @ahead.pop_front() }
}

pub fn Queue.add(edit self, message: [u8]) { @ordinary.push_back(copy message) }

// Adds a message ahead of the ordinary ones. One that's half sent keeps its place, since a receiver
// holds only one unfinished message, and takes the start of another for damage.
pub fn Queue.add_urgent(edit self, message: [u8], is_first_half_sent: Bool) {
  if is_first_half_sent and @ahead.is_empty() and @ordinary.pop_front() is some(half_sent) {
    @ahead.push_back(half_sent)
  }

  @ahead.push_back(copy message)
}
