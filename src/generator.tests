import ./archive
import ./report

test "a generated team parses, and comes back exactly" (seed: u64) {
  set_time_limit(120s)
  source = team(seed, 1500)
  expect source.size >= 1500
  expect archive.unpack(archive.pack(source).archive).source == source.bytes
}

test "a seed always makes the same team" {
  expect team(1, 2000) == team(1, 2000) and team(1, 2000) != team(2, 2000)
}

test "a team packs into under a quarter of what byte frequencies would take" {
  source = team(u64(each(0..4)), 10_000)
  expect 4 * archive.pack(source).archive.size < report.size_by_byte_frequencies(source)
}
