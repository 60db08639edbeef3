import ./spans { Span }

fn size_by_pack(source: [u8], cuts: [Span]) -> Int {
  archive.pack(cutting.without_all(source, cuts)).archive.size
}

test "sizes and counts have commas, and line numbers don't" {
  source = "\n".repeat(1200) + "/*\n*/"
  item = Item { span: Span { start: 1200, end: source.size } }
  found = Survey {
    listed: [Saving { item, bytes: -1000 }],
    qualifying: 2000,
    size_now: 9000,
    size_after: 10_000,
  }

  expect found.text("a", source, 5000).utf8_lossy().lines() == [
    "a:1201-1202: saves -1,000: /* */",
    "Now: 9,000 bytes, 4,000 over the limit.",
    "With all that is listed cut (1 of 2,000): 10,000 bytes, 5,000 over the limit.",
  ]

  expect against_limit(1000, 3000) == "1,000 bytes, 2,000 to spare."
}

// The models' table halves as the source drops below 16 KB, which changes all of the archive.
test "a saving is what pack gives, even where the cut changes the models" {
  set_time_limit(120s)
  list = List.filled_by(3000, i => "{i * i % 997}, ").join("")
  source = "const A = [{list}];\n/*{" ".repeat(3000)}*/\n"
  found = survey(source, :comments, 20)
  cuts = found.listed.map(saving => saving.item.span)
  expect cutting.without_all(source, cuts).size < 16_384 <= source.size
  expect found.size_now == size_by_pack(source, [])
  expect found.size_after == size_by_pack(source, cuts)
  expect found.listed.map(saving => saving.bytes) == [found.size_now - found.size_after]
}

fn chosen_labels(source: [u8], only: Kind?, top: Size) -> List<Text> {
  choose(source, only, top).0.map(item => item.label(source))
}

test "the choice goes by what the coder spends, and not by length" {
  long = "fn long() \{ {"move_to(ball.position, 1.0); ".repeat(30)}}"
  source = """
    /*{"-".repeat(2000)}*/
    {long}
    const short = "q7Zx0vK2jW9pYb4HuE8m";
    // 5fG1zQ8wXk3Jv6Rn0TbL9cYh2Ms7Dp4UaE
    player outer \{ let inner = 81736450927; }
    """
  expect chosen_labels(source, none, 2)
    == ["// 5fG1zQ8wXk3Jv6Rn0TbL9cYh2Ms7Dp4UaE", "unused const short"]
  expect chosen_labels(source, :declarations, 1) == ["unused const short"]
}

test "an item is charged for what's inside it, and not for its neighbours" {
  noise = "/* 5fG1zQ8wXk3Jv6Rn0TbL9cYh2Ms7Dp4UaE */"
  source =
    "let a = 1;{noise}let b = 2; player c \{ let d = /* Wj8oV2iB6yN0xKq4 */ 3; } let e = 81736;"
  expect chosen_labels(source, :declarations, 3)
    == ["player c", "unused let d in c", "unused let e"]
}
