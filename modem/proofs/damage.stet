// Why damage never makes up a message. Compare an Unpacker that hears it with one that doesn't. The
// first always holds either the same unfinished message as the second, or nothing.
part of framing

// Each block was heard as it was sent, or else it was refused or its checksum is wrong.
spec fn all_damage_shows(sent: [Entry], heard: [Entry]) -> Bool {
  heard.size == sent.size
    and every n in 0..heard.size { heard[n] == sent[n] or not passes(heard, n) }
}

// Apart from any `:damaged`, `reports` is `all` with some of them left out.
spec fn is_drawn_from(reports: [Report], all: [Report]) -> Bool {
  decreases reports.size + all.size

  if reports.size == 0 { return true }
  if reports[0] is :damaged { return is_drawn_from(reports[1..], all) }
  all.size > 0
    and (is_drawn_from(reports, all[1..])
      or (reports[0] == all[0] and is_drawn_from(reports[1..], all[1..])))
}

spec fn is_part_of(damaged: Outcome, clean: Outcome) -> Bool {
  is_drawn_from(damaged.reports, clean.reports)
    and (damaged.partial is none or damaged.partial == clean.partial)
}

proof fn damaged_blocks_only_lose(limit: Int, sent: [Entry], heard: [Entry]) {
  require all_damage_shows(sent, heard), not read_blocks(limit, sent).reports.has(:damaged)
  decreases sent.size

  claim is_part_of(read_blocks(limit, heard), read_blocks(limit, sent))
  claim heard == sent or read_blocks(limit, heard).reports.has(:damaged)

  if sent.size > 0 {
    spec last = sent.size - 1
    spec clean = read_blocks(limit, sent[..last])
    spec damaged = read_blocks(limit, heard[..last])
    spec clean_end = read_entry(limit, sent[last], next_number(sent[..last]), clean.partial)
    spec damaged_end = read_entry(limit, heard[last], next_number(heard[..last]), damaged.partial)
    damaged_blocks_only_lose(limit, sent[..last], heard[..last])
    if passes(heard, last) and sent[last] is :block(rate, bytes) {
      a_lost_start_only_loses(bytes[..body_size(rate)], limit, clean.partial, damaged.partial)
    }

    drawn_parts_join(damaged.reports, clean.reports, damaged_end.reports, clean_end.reports)
  }
}

proof fn a_lost_start_only_loses(body: [u8], limit: Int, partial: [u8]?, held: [u8]?) {
  require held is none or held == partial, not read_body(body, limit, partial).reports.has(:damaged)
  decreases body.size

  claim is_part_of(read_body(body, limit, held), read_body(body, limit, partial))

  if body.size >= 2 and body[0] != 0 {
    spec end = 2 + body[1]
    spec starts = body[0] == 0x81 or body[0] == 0x83
    spec clean =
      read_fragment(if starts { some([]) } else { partial }, body[2..end], body[0] >= 0x82, limit)
    spec damaged =
      read_fragment(if starts { some([]) } else { held }, body[2..end], body[0] >= 0x82, limit)
    a_lost_start_only_loses(body[end..], limit, clean.partial, damaged.partial)
  }
}

proof fn drawn_parts_join(a: [Report], all_a: [Report], b: [Report], all_b: [Report]) {
  require is_drawn_from(a, all_a), is_drawn_from(b, all_b)
  decreases a.size + all_a.size

  claim is_drawn_from(a + b, all_a + all_b)

  if a.size > 0 and a[0] is :damaged {
    drawn_parts_join(a[1..], all_a, b, all_b)
  } else if all_a.size > 0 and is_drawn_from(a, all_a[1..]) {
    drawn_parts_join(a, all_a[1..], b, all_b)
    one_more_to_draw_from(a + b, all_a + all_b)
  } else if a.size > 0 {
    drawn_parts_join(a[1..], all_a[1..], b, all_b)
  }
}

proof fn one_more_to_draw_from(reports: [Report], all: [Report]) {
  require all.size > 0, is_drawn_from(reports, all[1..])

  claim is_drawn_from(reports, all)

  if reports.size > 0 and reports[0] is :damaged { one_more_to_draw_from(reports[1..], all) }
}
