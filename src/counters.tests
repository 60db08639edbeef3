test "a counter keeps its tag, and follows the bits that it sees" (bits: List<Bool>, tag: u8) {
  var counter = Counter.unused().claimed_by(tag)
  for bit in bits {
    next = counter.after(bit)
    expect if bit {
      next.log_odds() >= counter.log_odds()
    } else {
      next.log_odds() <= counter.log_odds()
    }

    expect next.state() < state_count and next.state() % 2 == u32(bit)
    counter = next
  }

  expect counter.claimed_by(tag).count() == min(bits.size, 63)
  expect counter.claimed_by(tag +% 1).count() == 0
}

test "a long run reaches the end of the range, and stays in it" {
  bit = each(true, false)
  var counter = Counter.unused().claimed_by(7)
  for _ in 0..1000 { counter = counter.after(bit) }
  expect counter.claimed_by(7).probability() == if bit { one - 1 } else { 0 }
}
