// Notices that whole blocks have gone missing, so that damage can't pass one off as the next.
//
// A block's number isn't sent, and only seeds its checksum. So every block passes at just one
// number, and a block that's out of place passes at the wrong one if the right few bits of it are
// wrong too. But each untouched block from beyond a gap is out by the same amount, where a damaged
// one is out by any amount at all.

// How far a block's checksum puts it ahead of the one that's expected. It's 0 if the block passes.
pub type Offset = u32

pub type GapWatch {
  pub readonly latest: Offset,  // That of the last block.
  pub readonly gap: Offset,     // One that two blocks in a row have had, or 0 if none is suspected.

  // Whether a block has passed since the gap last showed.
  pub readonly has_held_back: Bool,
}

pub const calm = GapWatch { latest: 0, gap: 0, has_held_back: false }

// Takes the next block's offset, and returns whether the block can be trusted.
pub fn GapWatch.admits(edit self, offset: Offset) -> Bool {
  claim if result { offset == 0 and self == calm }

  // A block that passes is refused only if a gap is suspected, and then only once.
  claim if offset == 0 { result == (old @gap == 0 or old @has_held_back) }
  claim if offset == 0 and not result { @has_held_back }

  if offset != 0 {
    if offset == @latest or offset == @gap { (@gap, @has_held_back) = (offset, false) }
  } else if @gap != 0 and not @has_held_back {
    // Either this block is damaged, or the ones that looked like a gap were. The next will tell.
    @has_held_back = true
  } else {
    self = calm
  }

  @latest = offset
  self == calm
}

// The rule, proved of any run of calls, whatever the watch had heard before them.
pub fn admits_any(edit watch: GapWatch, offsets: [Offset]) -> Bool {
  claim if is_beyond_a_gap(offsets) { not result }

  for n, offset in offsets {
    invariant if is_beyond_a_gap(offsets) and n >= 2 {
      watch.gap == offsets[0] and (offsets[n - 1] != offsets[0] or not watch.has_held_back)
    }

    if watch.admits(offset) { return true }
  }

  false
}

// The first two blocks are untouched ones from beyond a gap. Any of the rest may be damaged, in any
// way at all, but no two in a row are.
spec fn is_beyond_a_gap(offsets: [Offset]) -> Bool {
  offsets.size >= 2
    and offsets[0] != 0
    and offsets[1] == offsets[0]
    and every n in 2..offsets.size { offsets[n] == offsets[0] or offsets[n - 1] == offsets[0] }
}
