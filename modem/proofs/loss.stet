// Why lost blocks never make up a message, or lose one in silence. Compare an Unpacker that misses
// some with one that doesn't. Either both hold the same unfinished message, or the first holds
// nothing, and the last thing that it reported was damage.
part of delivery

// `reports` is `all`, except that each `:damaged` stands for any that are missing just there.
pub spec fn accounts_for(reports: [Report], all: [Report]) -> Bool {
  decreases reports.size + all.size

  last = reports.last() else return all.size == 0
  if last is :damaged {
    return accounts_for(reports[..reports.size - 1], all)
      or (all.size > 0 and accounts_for(reports, all[..all.size - 1]))
  }

  all.last() == last and accounts_for(reports[..reports.size - 1], all[..all.size - 1])
}

// The blocks in `heard` that were read were sent, and in that order. Any others were refused or
// skipped. `reach[n]` is how much of `sent` had gone by before the entry at n.
pub spec fn is_what_survived(sent: [Entry], heard: [Entry], reach: [Int]) -> Bool {
  reach.size == heard.size + 1
    and reach[0] == 0
    and every n in 0..reach.size { 0 <= reach[n] <= sent.size }
    and every n in 0..heard.size {
      if heard[n] is :block(_, _) {
        // A checksum can't tell a block from the one that's 2^32 later.
        1 <= reach[n + 1] - reach[n] <= 1 << 32 and heard[n] == sent[reach[n + 1] - 1]
      } else {
        reach[n] <= reach[n + 1]
      }
    }
}

spec fn keeps_up_with(lossy: Outcome, clean: Outcome) -> Bool {
  accounts_for(lossy.reports, clean.reports)
    and (lossy.partial == clean.partial or has_just_lost(lossy))
}

spec fn has_just_lost(outcome: Outcome) -> Bool {
  outcome.partial is none and outcome.reports.last() == :damaged
}

spec fn followed_by(earlier: Outcome, later: Outcome) -> Outcome {
  Outcome { reports: earlier.reports + later.reports, partial: later.partial }
}

// What a Packer writes: blocks that are numbered in turn, and read back with no damage.
spec fn is_sound(limit: Int, sent: [Entry]) -> Bool {
  not read_blocks(limit, sent).reports.has(:damaged) and every n in 0..sent.size {
    sent[n] is :block(rate, bytes) and is_intact(rate, bytes, u32.wrap(n))
  }
}

proof fn survivors_keep_up(limit: Int, sent: [Entry], heard: [Entry], reach: [Int]) {
  require is_sound(limit, sent), all_pass(heard), is_what_survived(sent, heard, reach)
  decreases heard.size

  spec gone = reach[heard.size]
  claim keeps_up_with(read_blocks(limit, heard), read_blocks(limit, sent[..gone]))
  claim if heard.size > 0 and heard[heard.size - 1] is not :block(_, _) {
    has_just_lost(read_blocks(limit, heard))
  } else {
    next_number(heard) == u32.wrap(gone)
  }

  if heard.size > 0 {
    spec last = heard.size - 1
    survivors_keep_up(limit, sent, heard[..last], reach[..last + 1])
    spec lossy = read_blocks(limit, heard[..last])
    if heard[last] is :block(rate, bytes) {
      reports_only_grow(limit, sent, gone)
      checksum.a_block_has_one_number(rate, bytes, next_number(heard[..last]), u32.wrap(gone - 1))
      spec clean = read_blocks(limit, sent[..gone - 1])
      if reach[last] < gone - 1 {
        damage_covers_blocks(limit, lossy.reports, sent, reach[last], gone - 1)
      }

      a_body_keeps_up(bytes[..body_size(rate)], limit, lossy, clean)
    } else {
      damage_covers_blocks(limit, lossy.reports + [Report.damaged], sent, reach[last], gone)
    }
  }
}

proof fn damage_covers_blocks(limit: Int, reports: [Report], sent: [Entry], from: Int, to: Int) {
  require 0 <= from <= to <= sent.size, reports.last() == :damaged
  require accounts_for(reports, read_blocks(limit, sent[..from]).reports)

  claim accounts_for(reports, read_blocks(limit, sent[..to]).reports)

  reports_only_grow(limit, sent[..to], from)
  damage_covers(
    reports,
    read_blocks(limit, sent[..to]).reports,
    read_blocks(limit, sent[..from]).reports.size,
  )
}

proof fn damage_covers(reports: [Report], all: [Report], count: Int) {
  require 0 <= count <= all.size, reports.last() == :damaged, accounts_for(reports, all[..count])
  decreases all.size

  claim accounts_for(reports, all)

  if count < all.size { damage_covers(reports, all[..all.size - 1], count) }
}

proof fn a_body_keeps_up(body: [u8], limit: Int, lossy: Outcome, clean: Outcome) {
  require keeps_up_with(lossy, clean)
  require not read_body(body, limit, clean.partial).reports.has(:damaged)
  decreases body.size

  claim keeps_up_with(
    followed_by(lossy, read_body(body, limit, lossy.partial)),
    followed_by(clean, read_body(body, limit, clean.partial)),
  )

  if body.size >= 2 and body[0] != 0 {
    spec end = 2 + body[1]
    spec starts = body[0] == 0x81 or body[0] == 0x83
    spec (fragment, ends) = (body[2..end], body[0] >= 0x82)
    spec lossy_end =
      read_fragment(if starts { some([]) } else { lossy.partial }, fragment, ends, limit)
    spec clean_end =
      read_fragment(if starts { some([]) } else { clean.partial }, fragment, ends, limit)
    a_body_keeps_up(
      body[end..],
      limit,
      followed_by(lossy, lossy_end),
      followed_by(clean, clean_end),
    )
  }
}
