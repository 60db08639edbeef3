// Facts about gaps.
part of lexer

proof fn skips_only_spacing(source: [u8], at: Int) {
  require 0 <= at <= source.size
  decreases source.size - at
  claim past_spacing(source, at) == past_spacing(source, source.skip(at, spacing_bytes))

  if at < source.size { skips_only_spacing(source, at + 1) }
}

// What's skipped before a token is still a gap when it's cut out of the source.
pub proof fn skipped_text_is_a_gap(source: [u8], from: Int) {
  require 0 <= from <= source.size
  claim is_gap(source[from..token_start(source, from)])

  spacing_is_a_gap(source, from)
}

proof fn spacing_is_a_gap(source: [u8], at: Int) {
  require 0 <= at <= source.size
  decreases source.size - at
  claim is_gap(source[at..past_spacing(source, at)])

  if at < source.size and source[at] is ' ' | '\t' | '\r' | '\n' {
    spacing_is_a_gap(source, at + 1)
  } else if comment_size(source[at..]) is some(size) {
    spacing_is_a_gap(source, at + size)
  }
}
