// Why a source was turned away, and where.
import ./tokens { Token }

pub type Problem =
  | stray_byte(u8)
  | unclosed_comment
  | unclosed_string
  | bad_number
  | unexpected(expected: Text, found: Token)

// Lines and columns count from 1. A column counts UTF-8 characters, and a tab is one.
pub data SyntaxError { line: Int, column: Int, problem: Problem }

pub const byte_order_mark: [u8] = [0xef, 0xbb, 0xbf]

pub fn SyntaxError.at(source: [u8], offset: Size, take problem: Problem) -> SyntaxError {
  require offset <= source.size

  before = source[..offset].strip_prefix(byte_order_mark) else source[..offset]
  line_start = (before.find_last('\n') else -1) + 1
  SyntaxError {
    line: 1 + before.count(byte => byte == '\n'),
    column: 1 + before[line_start..].utf8_lossy().char_count(),
    problem,
  }
}

pub fn SyntaxError.message(self) -> Text {
  reason = match @problem {
    :stray_byte(byte) if '!' <= byte <= '~' => "`{Char(byte)}` isn't part of the language"
    :stray_byte(byte) => "the byte 0x{byte.hex(2)} can only be in a comment or a string"
    :unclosed_comment => "this comment is never closed"
    :unclosed_string => "this string isn't closed on its line"
    :bad_number => "this number runs into a name"
    :unexpected(expected, found) => "expected {expected}, but found {found.description()}"
  }

  "{@line}:{@column}: {reason}"
}
