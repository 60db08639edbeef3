// Returns the text of each token, with spaces between them.
fn spelled(source: [u8]) -> Text {
  var texts = List<Text>(), at = 0
  loop {
    lexeme = next_lexeme(source, at)
    if lexeme.token == :end_of_file { return texts.join(" ") }
    texts.push(source[lexeme.start..lexeme.end].utf8_lossy())
    at = lexeme.end
  }
}

fn error_in(source: [u8]) -> Text {
  _ = spelled(source) catch error { return error.message() }
  "no error"
}

test spelled {
  ""                            => ""
  "a<=b==-c"                    => "a <= b == - c"
  "0..9 1.5.x 007"              => "0 .. 9 1.5 . x 007"
  "a/b/=c//d\r\ne/*/ f */g// h" => "a / b /= c e g"
  `"a\"b""\\"c"//"`             => `"a\"b" "\\" c "//"`
  "\u{feff}a"                   => "a"
}

test "each keyword and symbol is read as itself" {
  for token in Token.all.filter(token => token.has_fixed_spelling()) {
    expect next_lexeme(token.text, 0) == Lexeme { token, start: 0, end: token.text.size }
  }
}

test "a name may begin with a keyword" {
  expect next_lexeme(each("iffy", "in_box", "on2", "_"), 0).token == :identifier
}

test error_in {
  "a\n  #"             => "2:3: `#` isn't part of the language"
  "a ! b"              => "1:3: `!` isn't part of the language"
  "/* é */ é"          => "1:9: the byte 0xc3 can only be in a comment or a string"
  "\u{feff}a \u{feff}" => "1:3: the byte 0xef can only be in a comment or a string"
  "a /*/"              => "1:3: this comment is never closed"
  "\r\n\"a\\\nb\""     => "2:1: this string isn't closed on its line"
  "\t12m"              => "1:2: this number runs into a name"
}
