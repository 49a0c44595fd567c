// A stream that has run for 2^32 blocks is at block 0 again, and only its digest shows that.
test "a first refresh at block 0 is a late start unless its digest is 0" {
  digest = each(u32(0), 1)
  header = refresh.Header { rate: :qam64, block_number: 0, digest, interval: 8 }
  var far = FollowingReceiver()
  expect far.push(refresh.modulate(header)) == List.filled(Size(digest), Event.damaged)
  expect far.rate == :qam64
}
