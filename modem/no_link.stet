// Tells the user, every so often, that a receiver still has no line.
import ./framing { Event, Report }

// A round of this many samples that ends without a line is reported as `:no_link`.
pub const round_size = 2048

pub type RoundPosition = Int where 0 <= it < round_size

pub type NoLinkTimer {
  pub readonly heard_this_round: RoundPosition = 0,
  pub readonly warnings: ProofOnly<List<Report>> = proof_only([]),  // All that it has reported.
}
  claim every warning in @warnings { warning is :no_link }

pub fn NoLinkTimer.new() -> NoLinkTimer {
  claim result.heard_this_round == 0 and result.warnings == []

  NoLinkTimer {}
}

// How many samples are left in this round.
pub fn NoLinkTimer.room(self) -> Int { round_size - @heard_this_round }

// Counts some more samples, once the receiver has looked for a line in them.
pub fn NoLinkTimer.advance(edit self, count: Size, has_line: Bool, edit events: List<Event>) {
  proved require count >= 1, has_line or count <= @room()
  claim @heard_this_round == (old @heard_this_round + count) % round_size

  spec is_due = not has_line and count == (old self).room()
  claim events == old events + if is_due { [Event.no_link] } else { [] }
  claim @warnings == old @warnings + if is_due { [Report.no_link] } else { [] }

  @heard_this_round = (@heard_this_round + count) % round_size
  if not has_line and @heard_this_round == 0 {
    events.push(:no_link)
    @warnings = proof_only(@warnings + [Report.no_link])
  }
}
