import ./archive

test "a generated team parses, and comes back exactly" (seed: u64) {
  source = team(seed, 1500)
  expect source.size >= 1500
  expect archive.unpack(archive.pack(source).archive).source == source.bytes
}

test "a seed always makes the same team" {
  expect team(1, 2000) == team(1, 2000) and team(1, 2000) != team(2, 2000)
}
