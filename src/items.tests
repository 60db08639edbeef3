fn texts(source: [u8], found: [Item]) -> List<Text> {
  found.map(item => item.span.text(source).utf8_lossy())
}

test "the declarations are those of the file and its players, and not those of a block" {
  inner = "player b \{ team \"x\"; player c \{} fn d() \{ let e = 1; fn f() \{} } }"
  outer = "player a \{ {inner} on g() \{} }"
  source = " const h = /* one */ 1;{outer}\nlet i = 2; // two"
  found = declarations(parser.parse(source))
  expect found.map(item => item.label(source)) == [
    "unused const h", "player a", "player b in a", "team in b", "player c in b", "unused fn d in b",
    "on g in a", "unused let i",
  ]

  expect texts(source, found) == [
    "const h = /* one */ 1;",
    outer,
    inner,
    "team \"x\";",
    "player c \{}",
    "fn d() \{ let e = 1; fn f() \{} }",
    "on g() \{}",
    "let i = 2;",
  ]
}

fn comments_in(source: [u8]) -> List<Text> { texts(source, comments(parser.parse(source))) }

test comments_in {
  "let a = \"// no\" / 2;"                    => []
  "let a =/* b / c */1 //* d\r\n;//"          => ["/* b / c */", "//* d", "//"]
  "\u{feff}// a\r\n \t// b \n// c"            => ["// a\r\n \t// b \n// c"]
  "// a\n \n// b\n\r// c\n// d"               => ["// a", "// b", "// c", "// d"]
  "let a = 1; // a\n// b\n// c\n"             => ["// a", "// b\n// c"]
  "// a\n/* b */\n/* c */ // d\n// e"         => ["// a", "/* b */", "/* c */", "// d", "// e"]
  "// a\nlet a = 1;\n// b\nfn f() \{\n//}\n}" => ["// a", "// b", "//}"]
}

test excerpt {
  "// a \t\r\n  // b "                => "// a // b "
  "//\u{0}\u{1f}~\u{7f}\u{9f}\u{a0}é" => "//??~??\u{a0}é"
  "//\u{b}\u{c}\u{fffd}"              => "//??\u{fffd}"
  ['/', '/', 0xe2, 0x82, 'a', 0xff]   => "//??a?"
  ['/', '/', 0xed, 0xa0, 0x80]        => "//???"
}

test "a comment's label has 40 characters, however many bytes they take" {
  expect excerpt("//{" ".repeat(50)}{"é".repeat(50)}") == "// {"é".repeat(37)}"
}

fn unused_in(source: [u8]) -> List<Text> {
  texts(source, declarations(parser.parse(source)).filter(item => item.is_unused()))
}

test unused_in {
  "team \"a\"; on b() \{} player c \{}"                => []
  "let a = 1; on b() \{ a = 2; }"                      => []
  "let a = 1; on a() \{ me.a(); }"                     => ["let a = 1;"]
  "fn a() \{ a(); }"                                   => ["fn a() \{ a(); }"]
  "let a = a;"                                         => ["let a = a;"]
  "let a = 1; let a = a;"                              => ["let a = a;"]
  "let a = a; let a = 2;"                              => ["let a = a;"]
  "let a = 1; player a \{} on b() \{ a; }"             => ["let a = 1;"]
  "let a = 1; on b(a) \{ a; }"                         => ["let a = 1;"]
  "let a = 1; on b() \{ for a in a \{} }"              => []
  "on b() \{ a(); } fn a() \{}"                        => []
  "player b \{ let a = 1; } on c() \{ a; }"            => []
  "on b() \{ shoot(); } fn shoot() \{}"                => []
  "let a = 1; player b \{ on c() \{ a; } let a = 2; }" => ["let a = 2;"]
}
