import ./arithmetic { Coder }

// Codes the gaps of `source`, or reads ones for the same tokens, and returns the page's text.
fn lay_out(edit channel: Channel, source: [u8], is_reading: Bool, max_size: Size) -> List<u8> {
  var page = Page.new(max_size), speller = Speller.new(), at = 0
  loop {
    lexeme = lexer.next_lexeme(source, at)
    gap: [u8]? = if is_reading { none } else { source[at..lexeme.start] }
    page.code_gap(edit channel, edit speller, lexeme.token, Setting { broad: 0, narrow: 0 }, gap)
    if lexeme.token == :end_of_file { return page.text }
    page.add_token(edit channel, lexeme.token, :syntax, source[lexeme.start..lexeme.end])
    at = lexeme.end
  }
}

fn written(source: [u8]) -> Channel {
  var channel = Channel.new(Coder.encoder(), 1 << 14)
  _ = lay_out(edit channel, source, false, source.size)
  channel
}

fn read_back(source: [u8], max_size: Size) -> List<u8> {
  var channel = Channel.new(Coder.decoder(written(source).coder.finish()), 1 << 14)
  lay_out(edit channel, source, true, max_size)
}

test "every kind of gap is read back" {
  source = each(
    "",
    "a\n\t b\r\n \tc\t d\n",
    "\u{feff}\n",
    "a \t\r\r\n\n b",
    "a//\r\n// x\r\r\n/**//*/ \n*/b // end\r",
  )
  expect read_back(source, source.size) == source.bytes
}

test "a page that outgrows its size is refused" { expect read_back("a     b", 4) fails Garbled {} }

test "regular indentation costs under a bit a line" {
  source = "a \{\n  b \{\n    c;\n  }\n  d;\n}\n".repeat(100)
  cost = written(source).ledger.cost(:spacing)
  expect cost.source_bytes == 1800 and cost.bits < 600.0
}

test "tabs and CR LF cost little more than spaces and LF" {
  source = "a \{\n    b \{\n        c;\n    }\n}\n".repeat(20)
  other = source.replace("    ", "\t").replace("\n", "\r\n")
  expect written(other).ledger.cost(:spacing).bits
    < written(source).ledger.cost(:spacing).bits + 40.0
}
