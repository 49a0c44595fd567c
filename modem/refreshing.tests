import ./sender { Sender }

type SmallInterval = Int where 1 <= it <= 4
type Step = send(List<u8>) | request(Rate) | transmit(u8)

test "refreshes come just when they're due, with the last rate that was asked for" (
  first: Rate,
  interval: SmallInterval,
  steps: List<Step>,
) {
  var near = RefreshingSender(first, interval), requested = first, count = 0
  for step in steps {
    match step {
      :send(message) => near.send(message + message)
      :request(rate) => {
        near.request_rate(rate)
        requested = rate
      }
      :transmit(limit) => {
        (max_blocks, count_before) = (1 + Int(limit) % 5, count)
        samples = near.transmit(max_blocks)
        var at = 0
        while at < samples.size {
          if count % interval == 0 {
            header = refresh.find(samples[at..at + refresh.size])?.header
            expect header?.rate == requested and header?.interval == interval
            expect header?.block_number == u32(count)
            at += refresh.size
          }

          (at, count) = (at + block.size, count + 1)
        }

        expect at == samples.size and 1 <= count - count_before <= max_blocks
        expect near.is_idle() or count - count_before == max_blocks
      }
    }
  }
}

test "a refreshing sender's blocks are a plain Sender's" (
  rate: Rate,
  interval: SmallInterval,
  message: List<u8>,
) {
  var near = RefreshingSender(rate, interval), plain = Sender(rate)
  for _ in 0..9 {
    near.send(message)
    plain.send(message)
    expect near.transmit(max_blocks: 1).last_items(block.size)
      == plain.transmit(max_blocks: 1).last_items(block.size)
  }
}

test "an interval can be as long as an Int allows" {
  var near = RefreshingSender(:qam8, Int.max_value())
  expect refresh.find(near.transmit())?.header.interval == Int.max_value()
  expect near.transmit().size == block.size
}
