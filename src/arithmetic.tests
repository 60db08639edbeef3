fn encode(bits: [(Bool, Chance)]) -> List<u8> {
  var coder = Coder.encoder()
  for (bit, chance) in bits { _ = coder.code(bit, chance) }
  coder.finish()
}

fn decode(bytes: [u8], like: [(Bool, Chance)]) -> List<(Bool, Chance)> {
  var coder = Coder.decoder(bytes), bits = List<(Bool, Chance)>()
  for (_, chance) in like { bits.push((coder.code(none, chance), chance)) }
  _ = coder.finish()
  bits
}

test "decoding undoes encoding" (bits: List<(Bool, Chance)>) {
  expect decode(encode(bits), bits) == bits
}

test "a bit costs what its chance says, even when the model is always wrong" {
  for (bit, chance, size) in [(true, 32_768, 1000), (true, 1, 16_000), (false, 65_535, 16_000)] {
    bits: List<(Bool, Chance)> = List.filled(8000, (bit, chance))
    expect size <= encode(bits).size <= size + 1
    expect decode(encode(bits), bits) == bits
  }

  expect encode(List.filled(8000, (true, 65_535))).size == 1
}

// The start of one message can be the whole of another, so catching every cut is the container's
// job.
test "a decoder accepts only what an encoder writes" (bits: List<(Bool, Chance)>, cut: u8) {
  bytes = encode(bits)
  for altered in [bytes + [cut], copy bytes[..Int(cut) % bytes.size]] {
    other = decode(altered, bits) catch _ { continue }
    expect other != bits and encode(other) == altered
  }
}

test "input that runs out, or goes on too long, is refused" {
  bits: List<(Bool, Chance)> = List.filled_by(200, i => (i % 3 == 0, 20_000))
  bytes = encode(bits)
  expect decode([], bits) fails Garbled {}

  // The last byte can stand for up to 2^16 further bits, but not for an endless run of them.
  expect decode(bytes[..10], List.filled(70_000, (true, 20_000))) fails Garbled {}
  expect decode(bytes + [0], bits) fails Garbled {}
}
