const sample = "// Keep it simple.\nfn f(a) \{\n  say(\"go\", a + 1.5);\n}\n"

test "a source comes back, and one that won't parse is turned away" {
  expect unpack(pack(sample).archive).source == sample.bytes
  expect pack("let a = ;") fails _
}

test "every cut and every changed byte of a real archive is refused" {
  archive = pack(sample).archive
  for at in 0..archive.size {
    var damaged = copy archive
    damaged[at] ^= 0x55
    expect unpack(archive[..at]) fails :truncated
    expect unpack(damaged) fails _
  }
}

// Anyone can work out a checksum, so the decoder mustn't rely on it to stay out of trouble.
test "forged contents are refused, or are a source of the size that they claim" (
  at: u8,
  change: u8,
) {
  var contents = copy container.open(pack(sample).archive)
  contents[1 + Int(at) % (contents.size - 1)] ^= change
  unpacked = unpack(container.seal(contents)) catch :garbled { return }
  expect unpacked.source.size == sample.size
}

test "made-up contents never crash the decoder" (size: u16, code: List<u8>) {
  var contents = List<u8>()
  leb128.put(edit contents, size)
  decoded_size = (unpack(container.seal(contents + code)).source.size) catch :garbled { Int(size) }
  expect decoded_size == size
}

test "a size that the contents can't live up to is refused" {
  var contents = List<u8>()
  leb128.put(edit contents, each(u64(1) << 40, u64.max_value()))
  expect unpack(container.seal(contents + [1, 2, 3])) fails :garbled
}
