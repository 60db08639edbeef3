import ./arithmetic { Coder }

const no_clues = Clues {
  site: 0,
  contexts: [0; clue_count],
  guesses: [Guess {}; 2],
  setting: Setting { broad: 0, narrow: 0 },
}

fn new_channel(take coder: Coder) -> Channel { Channel.new(coder, 1 << 14) }

// There are more of these words than a pool has candidates, so some are coded by position.
test "new, recent and old words are read back" (numbers: List<u8>) {
  texts = (List.filled_by(30, i => u8(i)) + numbers).map(number => "word{number % 40}")
  var writer = new_channel(Coder.encoder()), namer = Namer.new(), speller = Speller.new()
  for text in texts {
    _ = namer.code(edit writer, edit speller, :field, no_clues, 9, text.bytes)
  }

  var reader = new_channel(Coder.decoder(writer.coder.finish()))
  (namer, speller) = (Namer.new(), Speller.new())
  for text in texts {
    word = namer.code(edit reader, edit speller, :field, no_clues, 9, none)
    expect namer.lexicon.text(word) == text.bytes
  }
}

test "names that have left scope aren't offered, so the only one left is free" {
  var channel = new_channel(Coder.encoder()), namer = Namer.new(), speller = Speller.new()
  for name in ["outer", "inner", "innermost"] {
    namer.lexicon.open_scope()
    word = namer.code(edit channel, edit speller, :variable_name, no_clues, 9, name.bytes)
    namer.declare(word, :local)
  }

  namer.lexicon.close_scope()
  namer.lexicon.close_scope()
  before = channel.ledger.cost(:names).bits
  _ = namer.code(edit channel, edit speller, :local, no_clues, 9, "outer".bytes)
  expect channel.ledger.cost(:names).bits == before
}

test "a name from an empty scope is refused" {
  var channel = new_channel(Coder.decoder([1, 2, 3])), namer = Namer.new(), speller = Speller.new()
  expect namer.code(edit channel, edit speller, :local, no_clues, 9, none) fails Garbled {}
}

test "the position of a name that's hidden is refused" {
  var writer = new_channel(Coder.encoder()), namer = Namer.new(), speller = Speller.new()
  for name in ["a", "b"] {
    word = namer.lexicon.intern(name)
    namer.lexicon.declare(word, :local)
    namer.lexicon.declare(word, :constant)
  }

  var forger = copy namer
  _ = forger.code_position(edit writer, :local, no_clues, 1)
  var reader = new_channel(Coder.decoder(writer.coder.finish()))
  expect namer.code(edit reader, edit speller, :local, no_clues, 9, none) fails Garbled {}
}
