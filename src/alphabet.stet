// The symbols that comments, names and literals are spelled in.
//
// Letters are folded to lower case, so that `Goal`, `GOAL` and `goal` teach the models about each
// other. That frees the capitals, and three of them become marks.

pub const end_mark: u8 = 'E'
pub const shift_mark: u8 = 'S'  // The next letter is a capital.
const lock_mark: u8 = 'L'       // Letters are capitals until the next such mark.

pub fn is_mark(symbol: u8) -> Bool {
  symbol == end_mark or symbol == shift_mark or symbol == lock_mark
}

// What a reader has made of some symbols. This is what they mean, for the claims below.
pub spec data Reading { text: List<u8> = [], is_locked: Bool = false, is_shifted: Bool = false }

pub spec fn reading(symbols: [u8]) -> Reading {
  symbol = symbols.last() else return Reading {}
  before = reading(symbols[..symbols.size - 1])
  is_capital = before.is_locked or before.is_shifted
  letter = if is_capital { symbol.upper_ascii() } else { symbol }
  Reading {
    text: if symbol is 'E' | 'L' | 'S' { before.text } else { before.text + [letter] },
    is_locked: before.is_locked != (symbol == 'L'),
    is_shifted: symbol == 'S',
  }
}

// Whether each start of the symbols spells at most `size` bytes, with at most one mark for each and
// one for the next.
pub spec fn keeps_pace(symbols: [u8], size: Int) -> Bool {
  every count in 0..=symbols.size {
    count <= 2 * reading(symbols[..count]).text.size + 1
      and reading(symbols[..count]).text.size <= size
  }
}

pub proof fn folding_loses_nothing(text: [u8]) { claim unfold_case(fold(text)) == text }

// Returns the text's symbols, of which the last is the end mark.
pub fn fold(text: [u8]) -> List<u8> {
  claim never panics
  claim reading(result).text == text
  claim 0 < result.size <= 2 * text.size + 1
  claim every at, symbol in result { (symbol == end_mark) == (at == result.size - 1) }
  claim keeps_pace(result, text.size)

  var symbols = List<u8>(), is_locked = false
  for at, byte in text {
    invariant reading(symbols) == Reading { text: text[..at], is_locked }

    if byte.is_letter() and (byte is 'A'..='Z') != is_locked {
      if is_locked or text[at + 1..] is ['A'..='Z', ..] {
        symbols.push(lock_mark)
        is_locked = not is_locked
      } else {
        symbols.push(shift_mark)
      }
    }

    symbols.push(byte.lower_ascii())
  }

  symbols.push(end_mark)
  symbols
}

pub fn unfold_case(symbols: [u8]) -> List<u8> {
  claim never panics
  claim result == reading(symbols).text

  var text = List<u8>(), is_locked = false, is_shifted = false
  for symbol in symbols {
    if symbol == lock_mark {
      is_locked = not is_locked
    } else if symbol != shift_mark and symbol != end_mark {
      text.push(if is_locked or is_shifted { symbol.upper_ascii() } else { symbol })
    }

    is_shifted = symbol == shift_mark
  }

  text
}

// A symbol is coded as one, two or three nibbles, so that common ones take fewer decisions. The
// first nibble is a place in `commonest`, or else says that a place in one of the groups follows,
// or the whole byte.
const commonest: [u8] = " Eaeiotnsrlhd"
const groups: [[u8]; 2] = ["cumpfgbywvkxzj_S", "0123456789.,/\"-L"]
const whole_byte = 15

// The nibbles of a symbol's code, or of the start of one, after a leading 1.
pub type Code = Int where 1 <= it < 0x2000

// The start of the codes in the first group. The second group's follows, and then a whole byte's.
const first_group = 0x10 + commonest.size

// A nibble is a code's first, or a place in one of the groups, or a half of a whole byte.
pub const nibble_kinds = 1 + groups.size + 1

// Returns which of those follows `start`, counting from 0.
pub fn nibble_kind(start: Code) -> Int {
  if start == 1 { 0 } else { 1 + min(start - first_group, groups.size) }
}

fn find_code(symbol: u8) -> Code {
  if commonest.find(symbol) is some(place) { return 0x10 + place }
  for index, group in groups {
    if group.find(symbol) is some(place) { return (first_group + index) * 16 + place }
  }

  (0x10 + whole_byte) * 256 + symbol
}

const codes: List<Code> = List.filled_by(256, symbol => find_code(u8(symbol)))

// Returns the nibble that follows `start` in the symbol's code, if its code starts that way.
pub fn next_nibble(symbol: u8, start: Code) -> Int? {
  var code = codes[symbol]
  while code / 16 > start { code /= 16 }
  if code / 16 == start { code % 16 } else { none }
}

// Returns none if the code is incomplete.
pub fn symbol_for(code: Code) -> u8? {
  if code < 0x100 { return commonest.get(code - 0x10) }
  if code < 0x1000 { return (try groups.get(code / 16 - first_group))[code % 16] }

  u8(code % 256)
}

// Following a symbol's nibbles from the start leads to that symbol, and to no other on the way.
pub proof fn nibbles_lead_to(symbol: u8, start: Code) {
  claim next_nibble(symbol, 1) is not none
  claim if next_nibble(symbol, start) is some(nibble) {
    0 <= nibble < 16
      and start < 0x200
      and if symbol_for(start * 16 + nibble) is some(found) {
        found == symbol
      } else {
        next_nibble(symbol, start * 16 + nibble) is not none
      }
  }

  prove is_code_of(codes[symbol], symbol)
}

spec fn is_code_of(code: Code, symbol: u8) -> Bool {
  symbol_for(code) == symbol and match code {
    0x10..=0x1f => true
    0x100..=0x1ff => symbol_for(code / 16) is none
    0x1000..=0x1fff => symbol_for(code / 16) is none and symbol_for(code / 256) is none
    else => false
  }
}
