// Keeps count of what each part of a program costs.

pub type Part = syntax | names | literals | comments | spacing

// What one part takes up in the source, and what it was coded in.
pub data Cost { source_bytes: Size, bits: F64 }

// `likelihood` is the product of the chances that aren't in `bits` yet, which saves taking a
// logarithm for every bit that's coded.
data Account { source_bytes: Size = 0, bits: F64 = 0.0, likelihood: F64 = 1.0 }

// `totals[n]` is the bits that the source's first n bytes took. `token_bits` is what the tokens
// among them took.
data Meter { totals: List<F64> = [0.0], token_bits: F64 = 0.0 }

pub type Ledger { accounts: [Account; 5] = [Account {}; 5], meter: Meter? = none }

pub fn Ledger.new() -> Ledger { Ledger {} }

// Such a ledger also knows where in the source the bits went, for eight bytes of memory a byte.
pub fn Ledger.metered() -> Ledger { Ledger { meter: Meter {} } }

// Records that something was coded which the model had given this probability.
pub fn Ledger.charge(edit self, part: Part, probability: F64) {
  edit account = @accounts[Int(part)]
  account.likelihood *= probability
  if account.likelihood < 1e-200 {
    account.bits -= account.likelihood.log2()
    account.likelihood = 1.0
  }
}

pub fn Ledger.add_source(edit self, part: Part, size: Size) {
  @accounts[Int(part)].source_bytes += size
  if edit @meter is some(meter) { meter.add(@accounts, part, size) }
}

fn Account.total_bits(self) -> F64 { @bits - @likelihood.log2() }

fn Meter.add(edit self, accounts: [Account], part: Part, size: Size) {
  // A node is coded before the gap that comes before its first token, but it's put down to the
  // token.
  if part is not :comments | :spacing {
    @token_bits = bits_for(accounts, [:syntax, :names, :literals])
  }

  @totals.grow_by(size, @token_bits + bits_for(accounts, [:comments, :spacing]))
}

fn bits_for(accounts: [Account], parts: [Part]) -> F64 {
  parts.sum(part => accounts[Int(part)].total_bits())
}

// Returns the bits that a stretch of the source took.
pub fn Ledger.bits_between(self, start: Size, end: Size) -> F64 {
  meter = @meter else panic("only a metered ledger is asked")
  meter.totals[end] - meter.totals[start]
}

pub fn Ledger.cost(self, part: Part) -> Cost {
  account = @accounts[Int(part)]
  Cost { source_bytes: account.source_bytes, bits: account.total_bits() }
}
