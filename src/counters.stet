// What has happened before in one context, in 32 bits.
//
//   bits 24 to 31   a tag, to tell the context from others that hash to the same place
//   bits 10 to 23   the probability that the next bit is true
//   bits 4 to 9     how many bits have been seen, up to 63
//   bits 0 to 3     the last four of them
pub type Counter { bits: u32 }

const max_count = 63
const one = 1 << 14

pub fn Counter.unused() -> Counter { Counter.fresh(0) }

fn Counter.fresh(tag: u8) -> Counter { Counter { bits: (u32(tag) << 24) | u32((one / 2) << 10) } }

// Returns this counter if it has the tag, and otherwise a new one to replace it.
pub inline fn Counter.claimed_by(self, tag: u8) -> Counter {
  if @bits >> 24 == tag { self } else { Counter.fresh(tag) }
}

inline fn Counter.probability(self) -> Int { Int(@bits >> 10) & (one - 1) }
pub inline fn Counter.count(self) -> Int { Int(@bits >> 4) & max_count }

const log_odds_table: [F32; 4096] = log_odds_by_probability()

fn log_odds_by_probability() -> [F32; 4096] {
  var result_table = [F32(0); 4096]
  for i in 0..4096 {
    result_table[i] = F32(((F64(i) + 0.5) / (4095.5 - F64(i))).ln())
  }

  result_table
}

pub inline fn Counter.log_odds(self) -> F32 { log_odds_table[@probability() >> 2] }

pub const history_count = 256

// Sums up how much has been seen and what came last, as a number below `history_count`.
pub inline fn Counter.history(self) -> Int { (min(@count(), 15) << 4) | Int(@bits & 15) }

// How far each bit moves the probability, out of 65,536. Early bits move it most.
const rates: List<Int> = List.filled_by(max_count + 1, count => 131_072 / (2 * count + 3))

pub inline fn Counter.after(self, bit: Bool) -> Counter {
  count = @count()
  before = @probability()
  probability = if bit {
    before + (((one - 1 - before) * rates[count] + 65_535) >> 16)
  } else {
    before - ((before * rates[count] + 65_535) >> 16)
  }

  recent = (Int(@bits & 7) << 1) | Int(bit)
  state = (probability << 10) | (min(count + 1, max_count) << 4) | recent
  Counter { bits: (@bits & 0xff00_0000) | u32(state) }
}
