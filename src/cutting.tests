// Cuts the items that are marked out by `<` and `>`, which may nest.
fn cut_marked(marked: Str) -> Text {
  var source = List<u8>(), starts = List<Size>(), items = List<Span>()
  for byte in marked.bytes {
    match byte {
      '<' => starts.push(source.size)
      '>' => items.push(Span { start: starts.pop() else panic("it was opened"), end: source.size })
      else => source.push(byte)
    }
  }

  without_all(source, items).utf8_lossy()
}

// An item that's alone takes its lines with it.
test cut_marked {
  "a\n \t<b\nb> \t\nc" => "a\nc"
  "a\r\n<b>\r\n\r\nc"  => "a\r\n\r\nc"
  "a\n <b> "           => "a\n"
  "<b>"                => ""
  "\u{feff} <b>\nc"    => "\u{feff}c"
}

// One that ends its line takes the blanks before it, and any other leaves a space.
test cut_marked {
  "a \t<b\nb> \r\nc" => "a \r\nc"
  "a <b>"            => "a"
  "a<b>c"            => "a c"
  "  <b> c\n"        => "    c\n"
  "\u{feff}<b>c"     => "\u{feff} c"
  "a\n\r<b>\nc"      => "a\n\r\nc"
  "a\n<b>\rc"        => "a\n \rc"
}

// Several are cut from the last to the first, apart from those that are inside another.
test cut_marked {
  "a\n"                     => "a\n"
  "<a> <b>\nc"              => "c"
  "<a><b>c"                 => "  c"
  "<a> b <c>\n"             => "  b\n"
  "<a <b <c>> <d>>\n<e>\nf" => "f"
}
