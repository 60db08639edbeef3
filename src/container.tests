test "the layout, worked by hand" {
  expect seal("hi") == [0xfb, 2, 2, 'h', 'i', 0xe7, 0xb2, 0x1, 0xc9]
  expect open([0xfb, 1, 2, 'h', 'i', 0x9, 0x1d, 0xb4, 0xdb])
    == Opened { version: :v1, contents: "hi" }
}

test "what's sealed opens" (contents: List<u8>) { expect open(seal(contents)).contents == contents }

test "every cut and every flipped bit is refused" {
  archive = seal(List.filled_by(each(0, 3, 200), i => u8(i)))
  for at in 0..archive.size {
    expect open(archive[..at]) fails :truncated
    for bit in 0..8 {
      var damaged = copy archive
      damaged[at] ^= u8(1) << bit
      expect open(damaged) fails _
    }
  }
}

test "a refusal says what's wrong" {
  archive = seal("hi")
  expect open("team") fails :not_an_archive
  expect open([0xfb, each(0, 3), 0, 0, 0, 0, 0]) fails :unknown_version
  expect open(archive + [0]) fails :trailing_bytes
  expect open([0xfb, 2, 2, 'h', 'o'] + archive[5..]) fails :bad_checksum
}
