import ./arithmetic { Coder }

const anywhere = Setting { broad: 0, narrow: 0 }

fn written(texts: [(Style, List<u8>)]) -> List<u8> {
  var channel = Channel.new(Coder.encoder(), 1 << 14), speller = Speller.new()
  for (style, text) in texts {
    _ = speller.code(edit channel, style, anywhere, text.size, text)
  }

  channel.coder.finish()
}

test "any text is read back" (texts: List<(Style, List<u8>)>) {
  var channel = Channel.new(Coder.decoder(written(texts)), 1 << 14), speller = Speller.new()
  for (style, text) in texts {
    expect speller.code(edit channel, style, anywhere, text.size, none) == text
  }
}

test "a text that goes on past its room is refused" {
  bytes = written([(:comment, "// a long comment".bytes)])
  var channel = Channel.new(Coder.decoder(bytes), 1 << 14), speller = Speller.new()
  expect speller.code(edit channel, :comment, anywhere, 3, none) fails Garbled {}
}

test "a text is refused if it's even one byte longer than its room" (style: Style, text: List<u8>) {
  var channel = Channel.new(Coder.decoder(written([(style, text + ['a'])])), 1 << 14)
  var speller = Speller.new()
  expect speller.code(edit channel, style, anywhere, text.size, none) fails Garbled {}
}

fn cost_of_name_after(comment: Str) -> Int {
  before: List<(Style, List<u8>)> = [(:comment, comment.bytes)]
  written(before + [(Style.identifier, copy "OFFSIDE_MARGIN".bytes)]).size - written(before).size
}

test "a comment's words make a name cheaper" {
  expect cost_of_name_after("// Leave a margin for offside.")
    < cost_of_name_after("// Leave some room behind them.")
}
