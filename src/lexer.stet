// Cuts source into tokens, and the gaps of spacing and comments between them.
import ./syntax_error { SyntaxError, byte_order_mark }
import ./tokens { Token }

// A token, and where its text is. The gap before it runs from the end of the previous token.
pub data Lexeme { token: Token, start: Size, end: Size }

const blanks = ascii_set(" \t\r\n")
const digits = ascii_set("0123456789")
const name_bytes = ascii_set_where(byte => byte.is_letter() or byte.is_digit() or byte == '_')

// Returns the first token at or after `from`.
pub fn next_lexeme(source: [u8], from: Size) -> Lexeme {
  require from <= source.size

  start = gap_end(source, from)
  first = source.get(start) else return Lexeme { token: :end_of_file, start, end: start }
  if first == '"' {
    return Lexeme { token: :string, start, end: string_end(source, start) }
  }

  if first.is_digit() {
    return Lexeme { token: :number, start, end: number_end(source, start) }
  }

  fixed = tokens.longest_at_start(source[start..])
  if name_bytes.has(first) {
    end = source.skip(start, name_bytes)
    if fixed is some(keyword) and keyword.text.size == end - start {
      return Lexeme { token: keyword, start, end }
    }

    return Lexeme { token: :identifier, start, end }
  }

  symbol = fixed else fail SyntaxError.at(source, start, :stray_byte(first))
  Lexeme { token: symbol, start, end: start + symbol.text.size }
}

// Returns the size of the comment that `text` begins with, if it begins with a complete one. A line
// comment stops before its LF or CR LF.
pub fn comment_size(text: [u8]) -> Size? {
  if text.starts_with("/*") { return 2 + (try text[2..].find_bytes("*/")) + 2 }
  if not text.starts_with("//") { return none }

  line_end = text.find('\n') else return text.size
  if text[line_end - 1] == '\r' { line_end - 1 } else { line_end }
}

fn gap_end(source: [u8], from: Size) -> Size {
  var at = if from == 0 and source.starts_with(byte_order_mark) {
    byte_order_mark.size
  } else {
    from
  }

  loop {
    at = source.skip(at, blanks)
    at += comment_size(source[at..]) else break
  }

  if source[at..].starts_with("/*") { fail SyntaxError.at(source, at, :unclosed_comment) }
  at
}

fn string_end(source: [u8], start: Size) -> Size {
  var is_escaped = false
  for at in start + 1..source.size {
    if source[at] == '\n' { break }
    if source[at] == '"' and not is_escaped { return at + 1 }
    is_escaped = source[at] == '\\' and not is_escaped
  }

  fail SyntaxError.at(source, start, :unclosed_string)
}

// A dot belongs to the number only if a digit follows it, so that `0..9` is a range.
fn number_end(source: [u8], start: Size) -> Size {
  var end = source.skip(start, digits)
  if source[end..] is ['.', '0'..='9', ..] { end = source.skip(end + 1, digits) }
  if source.get(end) is some(next) and name_bytes.has(next) {
    fail SyntaxError.at(source, start, :bad_number)
  }

  end
}
