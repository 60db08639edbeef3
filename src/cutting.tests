import random
import ./items
import ./lexer
import ./parser
import ./samples
import ./spans { span_of }

// Cuts the items that are marked out by `<` and `>`, which may nest.
fn cut_marked(marked: Str) -> Text {
  var source = List<u8>(), starts = List<Size>(), items = List<Span>()
  for byte in marked.bytes {
    match byte {
      '<' => starts.push(source.size)
      '>' => items.push(Span { start: starts.pop() else panic("it was opened"), end: source.size })
      else => source.push(byte)
    }
  }

  without_all(source, items).utf8_lossy()
}

// An item that's alone takes its lines with it.
test cut_marked {
  "a\n \t<b\nb> \t\nc" => "a\nc"
  "a\r\n<b>\r\n\r\nc"  => "a\r\n\r\nc"
  "a\n <b> "           => "a\n"
  "<b>"                => ""
  "\u{feff} <b>\nc"    => "\u{feff}c"
}

// One that ends its line takes the blanks before it, and any other leaves a space.
test cut_marked {
  "a \t<b\nb> \r\nc" => "a \r\nc"
  "a <b>"            => "a"
  "a<b>c"            => "a c"
  "  <b> c\n"        => "    c\n"
  "\u{feff}<b>c"     => "\u{feff} c"
  "a\n\r<b>\nc"      => "a\n\r\nc"
  "a\n<b>\rc"        => "a\n \rc"
}

// Several are cut from the last to the first, apart from those that are inside another.
test cut_marked {
  "a\n"                     => "a\n"
  "<a> <b>\nc"              => "c"
  "<a><b>c"                 => "  c"
  "<a> b <c>\n"             => "  b\n"
  "<a <b <c>> <d>>\n<e>\nf" => "f"
}

// A model of one cut, which follows the three rules under "What to cut" in README.md.
fn modeled_cut(source: [u8], item: Span) -> List<u8> {
  first_line = if source.starts_with("\u{feff}") { 3 } else { 0 }
  line_start = source[..item.start].find_last('\n').map(it => it + 1) else first_line
  line_end = source[item.end..].find('\n').map(it => item.end + it + 1) else source.size
  tail = source[item.end..line_end]
  after = tail.strip_suffix("\r\n") else tail.strip_suffix("\n") else tail
  before = source[line_start..item.start]
  if not after.all(byte => byte is ' ' | '\t') {
    concat([source[..item.start], " ", source[item.end..]])
  } else if before.all(byte => byte is ' ' | '\t') {
    source[..line_start] + source[line_end..]
  } else {
    kept = before.find_last_where(byte => byte is not ' ' | '\t') else panic("not all are blank")
    source[..=line_start + kept] + source[item.end..]
  }
}

// Returns each token and each comment that isn't in one of the cuts.
fn pieces_left(source: [u8], cuts: [Span]) -> List<List<u8>> {
  var pieces = List<Span>(), at = 0
  for leaf in parser.parse(source).leaves {
    while at < leaf.start {
      size = lexer.comment_size(source[at..])
      if size is some(it) { pieces.push(Span { start: at, end: at + it }) }
      at += size else 1
    }

    pieces.push(span_of(leaf))
    at = leaf.end
  }

  pieces
    .filter(piece => not cuts.any(cut => cut.start <= piece.start < cut.end))
    .map(piece => copy piece.text(source))
}

fn check_cuts(source: [u8], seed: u64) {
  tree = parser.parse(source)
  spans = (items.comments(tree) + items.declarations(tree)).map(item => item.span)
  for span in spans { expect without(source, span) == modeled_cut(source, span) }

  var rng = random.new(seed)
  several = spans.filter(_ => rng.chance(0.5))
  for cuts in spans.map(span => List.filled(1, span)) + [several, spans] {
    expect pieces_left(without_all(source, cuts), []) == pieces_left(source, cuts)
  }
}

test "a cut follows the rules, and leaves every other token and comment as it was" (seed: u64) {
  set_time_limit(120s)
  check_cuts(samples.any_team(seed), seed)
}

// The samples have a gap after every token, so this tries what's crowded together. Between `let`
// and its name, a careless cut would join the two.
test "so does a cut in any short run of spacing, comments and declarations" {
  set_time_limit(120s)
  gaps: List<Text> = [" ", "\t", "\n", "\r\n", "\r", "// c \n", "//\r\r\n", "/**/", "/*\n*/"]
  (opening, closing) = each(("", ""), ("\u{feff}", "//"), ("let", "a=1;"))
  parts = if opening == "let" { gaps } else { gaps + ["let a=1;", "player p\{\nteam\"t\";}"] }
  for a in parts {
    for b in parts {
      for index, c in parts { check_cuts("{opening}{a}{b}{c}{closing}", u64(index)) }
    }
  }
}
