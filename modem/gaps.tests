// Each list has the offsets of some blocks in a row, of which those that are 0 pass.
fn admits_one_of(offsets: List<Offset>) -> Bool {
  var watch = calm
  admits_any(edit watch, offsets)
}

test admits_one_of {
  [7, 0]             => true
  [7, 8, 0]          => true
  [7, 7, 0]          => false
  [7, 7, 0, 7, 0]    => false
  [7, 7, 0, 0]       => true
  [7, 7, 0, 8, 0]    => true
  [7, 7, 0, 8, 8, 0] => false
}
