// Says where an archive's bytes went, and whether it fits the contest's limit.
import unicode
import ./archive { Entry }
import ./ledger { Part }

pub type Verdict = no_limit | fits(spare: Size) | too_large(excess: Size)

pub fn verdict(archive_size: Size, limit: Size?) -> Verdict {
  claim match result {
    :no_limit => limit is none
    :fits(spare) => limit == archive_size + spare
    :too_large(excess) => excess > 0 and limit == archive_size - excess
  }

  allowed = limit else return :no_limit
  if archive_size <= allowed {
    :fits(allowed - archive_size)
  } else {
    :too_large(archive_size - allowed)
  }
}

// Splits `total` into whole numbers, in proportion to the weights.
fn apportion(total: Size, weights: [Size]) -> List<Int> {
  require weights.sum() > 0
  claim result.size == weights.size and result.sum() == total

  whole = i128(weights.sum())
  var shares = List<Int>(), carry = i128(0)
  for at, weight in weights {
    invariant shares.size == at and 0 <= carry < whole
    invariant shares.sum() * whole + carry == total * weights[..at].sum()

    due = i128(total) * weight + carry
    shares.push(Int(due / whole))
    carry = due % whole
  }

  shares
}

// Returns the archive's bytes for each Part, and then for the container.
fn packed_sizes(entry: Entry) -> List<Int> {
  claim result.sum() == entry.archive.size

  weights: List<Size> = Part.all.map(part => {
    Size(entry.ledger.cost(part).bits.ceil().to_int() else panic("no bit is coded as impossible"))
  })

  apportion(entry.code_size, weights) + [entry.archive.size - entry.code_size]
}

// The size of an ideal code for the bytes' frequencies, with nothing added for a table of them.
pub fn size_by_byte_frequencies(text: [u8]) -> Int {
  var counts = [0; 256], bits = 0.0
  for byte in text { counts[byte] += 1 }
  for count in counts {
    if count > 0 { bits += F64(count) * (F64(text.size) / F64(count)).log2() }
  }

  (bits / 8.0).ceil().to_int() else panic("it's no larger than the text")
}

fn row(name: Str, source_size: Int, packed_size: Int, entry: Entry) -> List<Text> {
  share = 100.0 * F64(packed_size) / F64(entry.archive.size)
  rate = if source_size == 0 {
    "-"
  } else {
    (8.0 * F64(packed_size) / F64(source_size)).to_fixed(2)
  }

  [name, source_size.with_commas(), packed_size.with_commas(), "{share.to_fixed(1)}%", rate]
}

pub fn in_bytes(size: Int) -> Text {
  if size == 1 { "1 byte" } else { "{size.with_commas()} bytes" }
}

pub fn text(entry: Entry, outcome: Verdict) -> Text {
  sizes = packed_sizes(entry)
  var rows: List<List<Text>> = [["part", "source", "packed", "share", "bits/byte"]]
  for part in Part.all {
    rows.push(row(part.name, entry.ledger.cost(part).source_bytes, sizes[Int(part)], entry))
  }

  rows.push(row("container", 0, sizes[Part.all.size], entry))
  rows.push(row("total", entry.source.size, entry.archive.size, entry))
  columns = unicode.format_table(rows, [:left, :right, :right, :right, :right])
  baseline =
    "Coding by byte frequencies would take {in_bytes(size_by_byte_frequencies(entry.source))}."
  conclusion = match outcome {
    :no_limit => "To see whether the entry fits, give the contest's limit with --limit."
    :fits(spare) => "The entry fits, with {in_bytes(spare)} to spare."
    :too_large(excess) => "The entry doesn't fit: it's {in_bytes(excess)} over the limit."
  }

  "{columns}\n{baseline}\n{conclusion}"
}
