// What has happened before in one context, in 32 bits.
//
//   bits 24 to 31   a tag, to tell the context from others that hash to the same place
//   bits 10 to 23   the probability that the next bit is true
//   bits 4 to 9     how many bits have been seen, up to 63
//   bits 0 to 3     the last four of them

pub type Counter { bits: u32 }

const max_count = 63
const one = 1 << 14

pub fn Counter.unused() -> Counter { Counter.fresh(0) }

inline fn Counter.fresh(tag: u32) -> Counter {
  Counter { bits: (tag <<% 24) | u32((one / 2) << 10) }
}

// Returns this counter if it has the tag, and otherwise a new one to replace it.
pub inline fn Counter.claimed_by(self, tag: u32) -> Counter {
  Counter { bits: if @bits >> 24 == tag { @bits } else { Counter.fresh(tag).bits } }
}

inline fn Counter.probability(self) -> u32 { (@bits >> 10) & (one - 1) }
pub inline fn Counter.count(self) -> u32 { (@bits >> 4) & max_count }

const log_odds_table: [F32; 4096] = tabulate_log_odds()

fn tabulate_log_odds() -> [F32; 4096] {
  var values = [F32(0); 4096]
  for i in 0..4096 { values[i] = F32(((F64(i) + 0.5) / (4095.5 - F64(i))).ln()) }
  values
}

pub inline fn Counter.log_odds(self) -> F32 { log_odds_table[@probability() >> 2] }

pub const state_count = 256

// Sums the counter up as a number below `state_count`: roughly how much it has seen, roughly what
// it predicts, and the last two bits.
pub inline fn Counter.state(self) -> u32 {
  count = @count()
  experience =
    min(count, 3) + u32(count >= 4) + u32(count >= 8) + u32(count >= 16) + u32(count >= 48)
  (experience << 5) | ((@probability() >> 11) << 2) | (@bits & 3)
}

// Each bit moves the probability 1 / (count + 1.2) of the way to certainty, so early bits move it
// most.
pub inline fn Counter.after(self, bit: Bool) -> Counter {
  count = @count()
  before = @probability()
  room = if bit { one - 1 - before } else { before }
  step = u32((F32(room) / (F32(count) + 1.2) + 0.99).to_int_clamped(0, one - 1))
  probability = if bit { before +% step } else { before -% step }
  recent = ((@bits & 7) << 1) | u32(bit)
  Counter {
    bits: (@bits & 0xff00_0000) | (probability <<% 10) | (min(count + 1, max_count) << 4) | recent,
  }
}
