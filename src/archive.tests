import crc

const harbour: [u8] = embed "../examples/harbour.kick"
const harbour_archive: [u8] = embed "../examples/harbour.kpk"
const team_archive: [u8] = embed "../test/archives/team_20k.kpk"
const counting_archive: [u8] = embed "../test/archives/counting.kpk"
const padded_archive: [u8] = embed "../test/archives/padded.kpk"
const sample = "// Keep it simple.\nfn f(a) \{\n  say(\"go\", a + 1.5);\n}\n"

test "a source comes back, and one that won't parse is turned away" {
  expect unpack(pack(sample).archive).source == sample.bytes
  expect pack("let a = ;") fails _
}

test "every cut and every changed byte of a real archive is refused" {
  archive = pack(sample).archive
  for at in 0..archive.size {
    var damaged = copy archive
    damaged[at] ^= 0x55
    expect unpack(archive[..at]) fails :truncated
    expect unpack(damaged) fails _
  }
}

// Anyone can work out a checksum, so the decoder mustn't rely on it to stay out of trouble.
test "forged contents are refused, or are a source of the size that they claim" (
  at: u16,
  change: u8,
) {
  set_time_limit(120s)
  var contents = copy container.open(harbour_archive).contents
  contents[2 + Int(at) % (contents.size - 2)] ^= change
  unpacked = unpack(container.seal(contents)) catch :garbled { return }
  expect unpacked.source.size == harbour.size
}

test "made-up contents never crash the decoder" (size: u16, code: List<u8>) {
  set_time_limit(120s)
  var contents = List<u8>()
  leb128.put(edit contents, size)
  decoded_size = (unpack(container.seal(contents + code)).source.size) catch :garbled { Int(size) }
  expect decoded_size == size
}

test "a size that the contents can't live up to is refused" {
  var contents = List<u8>()
  leb128.put(edit contents, each(u64(1) << 40, u64(Size.largest())))
  expect unpack(container.seal(contents + [1, 2, 3])) fails :garbled
}

// This was forged. Each of its ten empty comments is spelled with 40,000 marks that change case.
test "an archive that's padded with symbols that spell nothing is refused" {
  expect unpack(padded_archive) fails :garbled
}

test "an archive opens up to the bound exactly" {
  expect unpack(harbour_archive, harbour.size).source == harbour
  expect unpack(harbour_archive, harbour.size - 1) fails TooLarge {}
}

// These contents are garbled, so it would say so if it had tried to decode them.
test "a declared size over the bound is refused undecoded, unless the archive is damaged" {
  (size, bound) = each((u64(1), 0), (u64(1) << 40, 1000), (u64.max_value(), Size.largest()))
  var contents = List<u8>()
  leb128.put(edit contents, size)
  var archive = container.seal(contents + [1, 2, 3])
  expect unpack(archive, bound) fails TooLarge {}
  expect unpack(archive[..archive.size - 1], bound) fails :truncated
  archive[archive.size - 1] ^= 1
  expect unpack(archive, bound) fails :bad_checksum
}

// If this fails, the models have changed, and archives that people already have would be misread.
// Add a version to versions.stet, and pack examples/harbour.kpk again. test/format.sh has more.
test "the format hasn't changed" {
  expect pack(harbour).archive == harbour_archive and unpack(harbour_archive).source == harbour
}

test "an archive of a larger team, from an earlier build, still opens" {
  source = unpack(team_archive).source
  expect source.size == 20_132 and crc.crc32(0, source) == 0xd788_a28d
}

// The versions agree on most short sources, but not on this one.
test "an archive is unpacked by the models of its own version" {
  source = "const A = [{List.filled_by(4000, i => "{i}, ").join("")}];\n"
  expect container.open(counting_archive).version == :v1
  expect unpack(counting_archive).source == source.bytes
  expect unpack(container.seal(container.open(counting_archive).contents)) fails :garbled
}
