// Why a source was turned away, and where.
import ./tokens { Token }

pub type Problem =
  | stray_byte(u8)
  | unclosed_comment
  | unclosed_string
  | bad_number
  | unexpected(expected: Text, found: Token)

// Lines and columns count from 1. A column counts UTF-8 characters, and a tab is one.
pub data SyntaxError { line: Int, column: Int, problem: Problem }

// Whether the line and the column are those of the byte at `offset`, as an editor would show them.
pub spec fn SyntaxError.points_to(self, source: [u8], offset: Int) -> Bool {
  if offset < 0 or offset > source.size { return false }
  before = source[..offset]
  shown = if before.starts_with([0xef, 0xbb, 0xbf]) { before[3..] } else { before }
  @line == 1 + before.count_of('\n') and @column == 1 + last_line(shown).utf8_lossy().char_count()
}

spec fn last_line(text: [u8]) -> [u8] {
  claim result.size <= text.size and result == text[text.size - result.size..]
  claim every at in text.size - result.size..text.size { text[at] != '\n' }
  claim result.size == text.size or text[text.size - result.size - 1] == '\n'

  last = text.last() else return []
  if last == '\n' { [] } else { last_line(text[..text.size - 1]) + [last] }
}

pub const byte_order_mark: [u8] = [0xef, 0xbb, 0xbf]

pub fn SyntaxError.at(source: [u8], offset: Size, take problem: Problem) -> SyntaxError {
  require offset <= source.size
  claim result.points_to(source, offset) and result.problem == problem

  before = source[..offset].strip_prefix(byte_order_mark) else source[..offset]
  line_start = (before.find_last('\n') else -1) + 1
  SyntaxError {
    line: 1 + before.count(byte => byte == '\n'),
    column: 1 + before[line_start..].utf8_lossy().char_count(),
    problem,
  }
}

pub fn SyntaxError.message(self) -> Text {
  claim result.starts_with("{@line}:{@column}: ")

  reason = match @problem {
    :stray_byte(byte) if '!' <= byte <= '~' => "`{Char(byte)}` isn't part of the language"
    :stray_byte(byte) => "the byte 0x{byte.hex(2)} can only be in a comment or a string"
    :unclosed_comment => "this comment is never closed"
    :unclosed_string => "this string isn't closed on its line"
    :bad_number => "this number runs into a name"
    :unexpected(expected, found) => "expected {expected}, but found {found.description()}"
  }

  "{@line}:{@column}: {reason}"
}
