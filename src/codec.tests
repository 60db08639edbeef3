const harbour: [u8] = embed "../examples/harbour.kick"

fn encoded(source: [u8]) -> Coded { encode(parser.parse(source)) }
fn round_trip(source: [u8]) -> List<u8> { decode(encoded(source).bytes, source.size).source }

test "a real team comes back exactly, and each of its bytes is counted once" {
  expect round_trip(harbour) == harbour
  ledger = encoded(harbour).ledger
  expect Part.all.sum(part => ledger.cost(part).source_bytes) == harbour.size
}

test "names that are shadowed, undeclared or declared late come back exactly" {
  source = each(
    "",
    "// no code, and no final newline",
    "let x = x; let x = x + x; const x = x; fn x(x, x) \{ for x in x \{ x(x); } x.x = x; }",
    "fn f() \{ g(); \{ let f = f; fn g() \{ f = g; } } f(); g(); } fn g() \{ nobody(); }",
    "fn f(ball) \{ let min = ball; min(ball); } let a = min(ball); player ball \{ on ball() \{} }",
    "let a = [007, 7, 7.0, 7.00, \"\", \"\\\"\", \"é\"];\r\n\r\n\t/* */",
  )
  expect round_trip(source) == source.bytes
}

test "the wrong size is refused" {
  bytes = encoded(harbour).bytes
  expect decode(bytes, harbour.size + each(-1, 1)) fails Garbled {}
}
