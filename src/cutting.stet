// Takes declarations and comments out of a source, as their author would.
import ./spans { Span }
import ./syntax_error { byte_order_mark }

// The spacing within a line, which leaves out line ends.
const blanks = ascii_set(" \t")

// Whether only blanks come before `at` on its line.
pub fn begins_line(source: [u8], at: Size) -> Bool {
  before = source[..at].trim_end_chars(blanks)
  before.is_empty() or before == byte_order_mark or before.ends_with("\n")
}

// Returns where the next line starts, or the source ends, if only blanks follow `at` on its line.
fn past_blank_rest(source: [u8], at: Size) -> Size? {
  end = source.skip(at, blanks)
  match source[end..] {
    [] => end
    ['\n', ..] => end + 1
    ['\r', '\n', ..] => end + 2
    else => none
  }
}

// Whether deleting from `start` to `end` takes only spacing with the item, leaves the line break
// before it, and leaves spacing or an end of the file between its neighbours.
spec fn is_clean_cut(source: [u8], item: Span, start: Int, end: Int) -> Bool {
  0 <= start <= item.start
    and item.end <= end <= source.size
    and (every at in start..item.start { source[at] is ' ' | '\t' })
    and (every at in item.end..end { source[at] is ' ' | '\t' | '\r' | '\n' })
    and (start == 0
      or source[..start] == byte_order_mark
      or source[start - 1] == '\n'
      or end == source.size
      or source[end] is ' ' | '\t' | '\r' | '\n')
}

// Returns the source with one item cut.
pub fn without(source: [u8], item: Span) -> List<u8> {
  require item.start < item.end <= source.size
  claim result.size <= source.size

  // Only spacing goes with the item, and what was on either side of it is never run together.
  claim result == source[..item.start] + [' '] + source[item.end..] or any start: Int, end: Int {
    is_clean_cut(source, item, start, end) and result == source[..start] + source[end..]
  }

  before = source[..item.start]
  next_line = past_blank_rest(source, item.end) else return before + [' '] + source[item.end..]
  resume = if begins_line(source, item.start) { next_line } else { item.end }
  before.trim_end_chars(blanks) + source[resume..]
}

// Cuts from the last item to the first, so an item is judged by what's left of its line.
pub fn without_all(source: [u8], items: [Span]) -> List<u8> {
  claim result.size <= source.size

  var rest = copy source
  for item in reverse outermost(items) { rest = without(rest, item) }
  rest
}

// Returns the items that aren't inside another, in order. No two items start at the same place.
fn outermost(items: [Span]) -> List<Span> {
  var kept = List<Span>()
  for item in items.sorted_by(it => it.start) {
    if not (kept.last() is some(outer) and outer.contains(item)) { kept.push(item) }
  }

  kept
}
