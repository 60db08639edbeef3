import random
import ./samples

const harbour: [u8] = embed "../examples/harbour.kick"

fn encoded(source: [u8]) -> Coded { encode(parser.parse(source)) }

fn round_trip(source: [u8]) -> List<u8> {
  decode(versions.latest, encoded(source).bytes, source.size).source
}

test "a real team comes back exactly, and each of its bytes is counted once" {
  expect round_trip(harbour) == harbour
  ledger = encoded(harbour).ledger
  expect Part.all.sum(part => ledger.cost(part).source_bytes) == harbour.size
}

test "names that are shadowed, undeclared or declared late come back exactly" {
  source = each(
    "",
    "// no code, and no final newline",
    "let x = x; let x = x + x; const x = x; fn x(x, x) \{ for x in x \{ x(x); } x.x = x; }",
    "fn f() \{ g(); \{ let f = f; fn g() \{ f = g; } } f(); g(); } fn g() \{ nobody(); }",
    "fn f(ball) \{ let min = ball; min(ball); } let a = min(ball); player ball \{ on ball() \{} }",
    "let a = [007, 7, 7.0, 7.00, \"\", \"\\\"\", \"é\"];\r\n\r\n\t/* */",
  )
  expect round_trip(source) == source.bytes
}

test "the wrong size is refused" {
  bytes = encoded(harbour).bytes
  expect decode(versions.latest, bytes, harbour.size + each(-1, 1)) fails Garbled {}
}

// These are part of the format, so each step is tried from both sides.
test "the number of counters doubles with the source's size, from 16 KB to 128 KB" {
  sizes: List<Size> = [0, 16_383, 16_384, 32_767, 32_768, 65_535, 65_536, 131_071, 131_072, 1 << 40]
  expect sizes.map(counter_count) == [20, 20, 21, 21, 22, 22, 23, 23, 24, 24].map(bits => 1 << bits)
}

test "whatever the grammar allows comes back exactly" (seed: u64) {
  set_time_limit(120s)
  source = samples.any_team(seed)
  expect round_trip(source) == source.bytes
}

// With more names than a pool offers, some are coded by their position, among ones that are hidden.
fn crowded_source(seed: u64) -> Text {
  var rng = random.new(seed), source = "fn f() \{", depth = 1
  for _ in 0..600 {
    name = "v{rng.below(60)}"
    match rng.below(20) {
      0..=1 => (source, depth) = (source + "\{", depth + 1)
      2 if depth > 1 => (source, depth) = (source + "}", depth - 1)
      3..=8 => source.add("let {name}=1;")
      9..=10 => source.add("const {name}=1;")
      else => source.add("{name}.v{rng.below(60)};")
    }
  }

  source + "}".repeat(depth)
}

test "crowded scopes come back exactly" (seed: u64) {
  set_time_limit(120s)
  source = crowded_source(seed)
  expect round_trip(source) == source.bytes
}

test "a source with one byte changed comes back exactly, unless it no longer parses" (
  at: u16,
  byte: u8,
) {
  set_time_limit(120s)
  var source =
    copy harbour[..harbour.find_bytes("// Picks the") else panic("it's between two functions")]
  source[Int(at) % source.size] = byte
  _ = parser.parse(source) catch _ { return }
  expect round_trip(source) == source
}

test "a name costs less in scope than out of it" {
  declarations = "let alpha = 1; let bravo = 2; let charlie = 3;"
  uses = "say(bravo, charlie, alpha);"
  inside = encoded("fn f() \{ \{ {declarations} {uses} } }").ledger.cost(:names).bits
  outside = encoded("fn f() \{ \{ {declarations} } {uses} }").ledger.cost(:names).bits
  expect inside + 24.0 < outside
}

test "a metered ledger changes no byte, and puts all the bits down to some part of the source" {
  coded = encode(parser.parse(harbour), Ledger.metered())
  expect coded.bytes == encoded(harbour).bytes
  expect (coded.ledger.bits_between(0, harbour.size) / 8.0 - F64(coded.bytes.size)).abs() < 2.0
}
