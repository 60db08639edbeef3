test "case is marked where it changes" {
  expect fold("Go toBall, MAX_X ok") == "Sgo toSball, Lmax_x LokE".bytes
}

test "folding loses nothing, and has one end mark" (text: List<u8>, letters: List<Bool>) {
  for sample in [text, letters.map(is_capital => if is_capital { u8('E') } else { u8('e') })] {
    symbols = fold(sample)
    expect unfold_case(symbols) == sample
    expect symbols.find(end_mark) == symbols.size - 1 and symbols.size <= 2 * sample.size + 1
  }
}

test "every symbol's nibbles lead back to it" {
  for symbol in 0..256 {
    var code = 1
    while symbol_for(code) is none {
      code = code * 16 + (next_nibble(u8(symbol), code) else panic("the code goes on"))
    }

    expect symbol_for(code) == u8(symbol)
  }
}
