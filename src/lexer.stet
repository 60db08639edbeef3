// Cuts source into tokens, and the gaps of spacing and comments between them.
part proofs/lexer

import ./syntax_error { Problem, SyntaxError, byte_order_mark }
import ./tokens { Token }

// A token, and where its text is. The gap before it runs from the end of the previous token.
pub data Lexeme { token: Token, start: Size, end: Size }

pub const spacing_bytes = ascii_set(" \t\r\n")
const digits = ascii_set("0123456789")
const name_bytes = ascii_set_where(byte => byte.is_letter() or byte.is_digit() or byte == '_')

// Where the next token has to begin: past any byte-order mark, spacing and whole comments.
pub spec fn token_start(source: [u8], from: Int) -> Int {
  require 0 <= from <= source.size
  claim from <= result <= source.size

  past_spacing(source, if from == 0 and source.starts_with(byte_order_mark) { 3 } else { from })
}

spec fn past_spacing(source: [u8], at: Int) -> Int {
  require 0 <= at <= source.size
  decreases source.size - at
  claim at <= result <= source.size

  if at < source.size and source[at] is ' ' | '\t' | '\r' | '\n' {
    return past_spacing(source, at + 1)
  }

  size = comment_size(source[at..]) else return at
  past_spacing(source, at + size)
}

// Whether the text, taken by itself, has only spacing, byte-order marks and whole comments.
pub spec fn is_gap(text: [u8]) -> Bool {
  decreases text.size

  first = text.first() else return true
  if first is ' ' | '\t' | '\r' | '\n' { return is_gap(text[1..]) }
  if text.starts_with(byte_order_mark) { return is_gap(text[3..]) }
  comment_size(text) is some(size) and is_gap(text[size..])
}

// Whether this is the token that follows `from`, with nothing but a gap in between.
pub spec fn Lexeme.follows(self, source: [u8], from: Int) -> Bool {
  0 <= from <= source.size
    and @start == token_start(source, from)
    and @start <= @end <= source.size
    and (@token == :end_of_file) == (@start == source.size)
    and is_spelling(@token, source[@start..@end])
}

pub spec fn is_spelling(token: Token, text: [u8]) -> Bool {
  match token {
    :end_of_file => text.is_empty()
    :identifier => text.size > 0
      and not text[0].is_digit()
      and every byte in text { name_bytes.has(byte) }
    :number => text.size > 0 and every byte in text { byte.is_digit() or byte == '.' }
    :string =>
      text.size >= 2 and text[0] == '"' and text[text.size - 1] == '"' and not text.has('\n')
    else => text == token.text
  }
}

// Whether `text` begins with what the problem complains of.
pub spec fn shows(text: [u8], problem: Problem) -> Bool {
  match problem {
    :stray_byte(byte) => text.first() == byte
      and byte != '"'
      and not name_bytes.has(byte)
      and every token: Token {
        not (token.has_fixed_spelling() and text.starts_with(token.text))
      }
    :unclosed_comment => text.starts_with("/*") and text[2..].find_bytes("*/") is none
    :unclosed_string => text.first() == '"'
    :bad_number => text.first() is some('0'..='9')
    :unexpected(_, _) => false
  }
}

// Whether the error is about the first thing after `from` that isn't spacing, and points to it.
pub spec fn is_error_after(source: [u8], from: Int, error: SyntaxError) -> Bool {
  if from < 0 or from > source.size { return false }
  start = token_start(source, from)
  error.points_to(source, start) and shows(source[start..], error.problem)
}

// Returns the first token at or after `from`.
pub fn next_lexeme(source: [u8], from: Size) -> Lexeme {
  require from <= source.size
  claim if succeeds { result.follows(source, from) }
  claim if fails error { is_error_after(source, from, error) }

  start = gap_end(source, from)
  first = source.get(start) else return Lexeme { token: :end_of_file, start, end: start }
  if first == '"' {
    return Lexeme { token: :string, start, end: string_end(source, start) }
  }

  if first.is_digit() {
    return Lexeme { token: :number, start, end: number_end(source, start) }
  }

  fixed = tokens.longest_at_start(source[start..])
  if name_bytes.has(first) {
    end = source.skip(start, name_bytes)
    if fixed is some(keyword) and keyword.text.size == end - start {
      return Lexeme { token: keyword, start, end }
    }

    return Lexeme { token: :identifier, start, end }
  }

  symbol = fixed else fail SyntaxError.at(source, start, :stray_byte(first))
  Lexeme { token: symbol, start, end: start + symbol.text.size }
}

// Returns the size of the comment that `text` begins with, if it begins with a complete one. A line
// comment stops before its LF or CR LF.
pub fn comment_size(text: [u8]) -> Size? {
  claim never panics
  claim terminates
  claim if result is some(size) { 2 <= size <= text.size }

  // A block comment ends at the first `*/`, and a line comment at the end of its line.
  claim if text.starts_with("/*") {
    if result is some(size) {
      size >= 4
        and appears_at(text, "*/", size - 2)
        and every at in 2..size - 2 { not appears_at(text, "*/", at) }
    } else {
      every at in 2..text.size { not appears_at(text, "*/", at) }
    }
  } else if text.starts_with("//") {
    result is some(size)
      and ends_line(text, size)
      and every at in 0..size { not ends_line(text, at) }
  } else {
    result is none
  }

  if text.starts_with("/*") { return 2 + (try text[2..].find_bytes("*/")) + 2 }
  if not text.starts_with("//") { return none }

  line_end = text.find('\n') else return text.size
  if text[line_end - 1] == '\r' { line_end - 1 } else { line_end }
}

spec fn ends_line(text: [u8], at: Int) -> Bool {
  at == text.size or appears_at(text, "\n", at) or appears_at(text, "\r\n", at)
}

fn gap_end(source: [u8], from: Size) -> Size {
  require from <= source.size
  claim if succeeds { result == token_start(source, from) }
  claim if fails error { is_error_after(source, from, error) }

  var at = if from == 0 and source.starts_with(byte_order_mark) {
    byte_order_mark.size
  } else {
    from
  }

  loop {
    invariant at <= source.size and past_spacing(source, at) == token_start(source, from)

    proof skips_only_spacing(source, at)
    at = source.skip(at, spacing_bytes)
    at += comment_size(source[at..]) else break
  }

  if source[at..].starts_with("/*") { fail SyntaxError.at(source, at, :unclosed_comment) }
  at
}

fn string_end(source: [u8], start: Size) -> Size {
  var is_escaped = false
  for at in start + 1..source.size {
    if source[at] == '\n' { break }
    if source[at] == '"' and not is_escaped { return at + 1 }
    is_escaped = source[at] == '\\' and not is_escaped
  }

  fail SyntaxError.at(source, start, :unclosed_string)
}

// A dot belongs to the number only if a digit follows it, so that `0..9` is a range.
fn number_end(source: [u8], start: Size) -> Size {
  var end = source.skip(start, digits)
  if source[end..] is ['.', '0'..='9', ..] { end = source.skip(end + 1, digits) }
  if source.get(end) is some(next) and name_bytes.has(next) {
    fail SyntaxError.at(source, start, :bad_number)
  }

  end
}
