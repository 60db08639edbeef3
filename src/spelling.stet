// The models for text that has to be spelled out: comments, and names and literals when they're
// new.
import ./alphabet { Code }
import ./arithmetic { Garbled }
import ./channel { Channel, Guess, Mixer, Question, hash }
import ./ledger { Part }
import ./repeats { Repeats }

pub table Style | part: Part {
  comment       | :comments
  identifier    | :names
  number        | :literals
  string        | :literals
}

// What the program around a text says about it, as a common context and a rarer one.
pub data Setting { broad: Int, narrow: Int }

// Each style has its own weights. They share counters, so that a word from a comment is cheap to
// use in a name, and the other way round.
pub type Speller {
  mixers: List<Mixer>,
  repeats: Repeats = Repeats.new(),
  // The last eight symbols, with the latest lowest.
  recent: Int = 0,
  // Hashes of the letters of the word that's being spelled, and of the two words before it.
  words: [Int; 3] = [0; 3],
}

pub fn Speller.new() -> Speller {
  Speller { mixers: Style.all.map(_ => Mixer.new("spelling", alphabet.nibble_kinds)) }
}

// Codes a text of at most `max_size` bytes.
pub fn Speller.code(
  edit self,
  edit channel: Channel,
  style: Style,
  setting: Setting,
  max_size: Size,
  actual: [u8]?,
) -> List<u8> {
  proved require if channel.is_writing() { actual is some(text) and text.size <= max_size }
  claim channel.is_writing() == old channel.is_writing()
  claim if channel.is_writing() and actual is some(text) { succeeds and result == text }

  // Whatever a decoder is given, it stays in its room, and its work is in proportion to the text.
  claim if succeeds { result.size <= max_size }
  claim Speller.code_symbol.calls.size <= 2 * (if succeeds { result.size } else { max_size }) + 2

  symbols = actual.map(text => alphabet.fold(text))
  var coded = List<u8>(), text_size = 0, so_far = Int(style)
  @recent = Int(style)
  if style != :comment { @words = [0, Int(style), 0] }  // Only prose carries on from the last text.
  loop {
    invariant if channel.is_writing() and symbols is some(all) {
      coded.size < all.size and coded == all[..coded.size]
    }

    invariant text_size == alphabet.reading(coded).text.size and text_size <= max_size
    invariant Speller.code_symbol.calls.size == coded.size and coded.size <= 2 * text_size + 1

    done = coded.size
    contexts = @contexts(style, setting, so_far, done)

    // At the start of a text, the program around it is all that there is to go on.
    keys = if done < 4 {
      [hash([so_far, setting.narrow]), so_far]
    } else {
      [@recent, @recent & 0xffff_ffff]
    }

    channel.prefetch(@mixers[Int(style)], contexts)
    guesses = @repeats.ask(0, keys)
    symbol = @code_symbol(edit channel, style, contexts, guesses, symbols.map(all => all[done]))
    coded.push(symbol)
    @remember(symbol)
    if symbol == alphabet.end_mark { return alphabet.unfold_case(coded) }
    if not alphabet.is_mark(symbol) { text_size += 1 }

    // An encoder writes at most one mark for each byte, and a run of them would spell nothing.
    if text_size > max_size or coded.size > 2 * text_size + 1 { fail Garbled {} }
    so_far = hash([so_far, symbol])
  }
}

const context_count = 11

fn Speller.contexts(
  self,
  style: Style,
  setting: Setting,
  so_far: Int,
  done: Size,
) -> [Int; context_count] {
  [word, previous, earlier] = @words
  last = @recent & 0xff
  [
    Int(style),
    hash([Int(style), last]),
    @recent & 0xffff,
    @recent & 0xff_ffff,
    @recent & 0xff_ffff_ffff,
    hash([word, last]),
    hash([word, last, Int(style)]),
    hash([word, previous]),
    if style == :comment { hash([word, last, earlier]) } else { hash([so_far, setting.narrow]) },
    hash([so_far, setting.broad]),
    hash([Int(style), min(done / 4, 30), Int(word == 0)]),
  ]
}

fn Speller.code_symbol(
  edit self,
  edit channel: Channel,
  style: Style,
  contexts: [Int; context_count],
  symbol_guesses: [Guess; 2],
  actual: u8?,
) -> u8 {
  proved require if channel.is_writing() { actual is not none }
  claim channel.is_writing() == old channel.is_writing()
  claim if channel.is_writing() { succeeds and result == actual }

  var code: Code = 1
  proof if actual is some(symbol) { alphabet.nibbles_lead_to(symbol, 1) }
  loop {
    invariant channel.is_writing() == old channel.is_writing()

    // The nibbles so far are the start of the symbol's code.
    invariant if channel.is_writing() and actual is some(symbol) {
      alphabet.next_nibble(symbol, code) is not none
    }

    proof if actual is some(symbol) { alphabet.nibbles_lead_to(symbol, code) }
    var keyed = contexts, guesses = [Guess {}; 2]
    if code > 1 {
      for edit context in keyed { context = hash([context, code]) }
    }

    for i, guess in symbol_guesses {
      answer = alphabet.next_nibble(u8(guess.answer), code) else continue
      guesses[i] = Guess { ..guess, answer }
    }

    kind = alphabet.nibble_kind(code)  // Each kind of nibble has its own weights.
    question = Question { part: style.part, kind, contexts: keyed, guesses }
    nibble = if actual is some(symbol) { alphabet.next_nibble(symbol, code) } else { none }
    code = code * 16 + channel.code_nibble(edit @mixers[Int(style)], question, nibble)
    if alphabet.symbol_for(code) is some(symbol) { return symbol }
  }
}

fn Speller.remember(edit self, symbol: u8) {
  @repeats.tell(symbol)
  @recent = (@recent <<% 8) | symbol
  [word, previous, _] = @words
  if symbol is 'a'..='z' | 0x80..=0xff {
    @words[0] = hash([word, symbol])
  } else if word != 0 {
    @words = [0, word, previous]
  }
}
