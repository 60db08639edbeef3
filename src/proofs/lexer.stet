// Facts about gaps.
part of lexer

proof fn blanks_are_spacing(source: [u8], at: Int) {
  require 0 <= at <= source.size
  decreases source.size - at
  claim past_spacing(source, at) == past_spacing(source, source.skip(at, blanks))

  if at < source.size { blanks_are_spacing(source, at + 1) }
}

// What's skipped before a token is still a gap when it's cut out of the source.
pub proof fn skipped_text_is_a_gap(source: [u8], from: Int) {
  require 0 <= from <= source.size
  claim is_gap(source[from..token_start(source, from)])

  spacing_is_a_gap(source, from)
  if from == 0 and source.starts_with(byte_order_mark) {
    spacing_is_a_gap(source, 3)
    prove source[..token_start(source, 0)][3..] == source[3..token_start(source, 0)]
  }
}

proof fn spacing_is_a_gap(source: [u8], at: Int) {
  require 0 <= at <= source.size
  decreases source.size - at
  claim is_gap(source[at..past_spacing(source, at)])

  end = past_spacing(source, at)
  if at < source.size and source[at] is ' ' | '\t' | '\r' | '\n' {
    spacing_is_a_gap(source, at + 1)
    prove source[at..end][1..] == source[at + 1..end]
  } else if comment_size(source[at..]) is some(size) {
    spacing_is_a_gap(source, at + size)
    prove if source[at..].starts_with("//") and at + size < source.size {
      end > at + size and (source[at + size] == '\n' or end > at + size + 1)
    }

    cut_keeps_comment(source[at..], end - at)
    prove source[at..][..end - at] == source[at..end]
    prove source[at..end][size..] == source[at + size..end]
  }
}

// A line comment needs its line break too, or else a CR might become part of it.
proof fn cut_keeps_comment(text: [u8], end: Int) {
  require comment_size(text) is some(size)
    and size <= end <= text.size
    and (text.starts_with("/*") or end == text.size or text[..end].has('\n'))
  claim comment_size(text[..end]) == comment_size(text)
}
