// Keeps count of what each part of a program costs.

pub type Part = syntax | names | literals | comments | spacing

// What one part takes up in the source, and what it was coded in.
pub data Cost { source_bytes: Size, bits: F64 }

// `likelihood` is the product of the chances that aren't in `bits` yet, which saves taking a
// logarithm for every bit that's coded.
data Account { source_bytes: Size = 0, bits: F64 = 0.0, likelihood: F64 = 1.0 }

pub type Ledger { accounts: [Account; 5] = [Account {}; 5] }

pub fn Ledger.new() -> Ledger { Ledger {} }

// Records that something was coded which the model had given this probability.
pub fn Ledger.charge(edit self, part: Part, probability: F64) {
  edit account = @accounts[Int(part)]
  account.likelihood *= probability
  if account.likelihood < 1e-200 {
    account.bits -= account.likelihood.log2()
    account.likelihood = 1.0
  }
}

pub fn Ledger.add_source(edit self, part: Part, size: Size) {
  @accounts[Int(part)].source_bytes += size
}

pub fn Ledger.cost(self, part: Part) -> Cost {
  account = @accounts[Int(part)]
  Cost { source_bytes: account.source_bytes, bits: account.bits - account.likelihood.log2() }
}
