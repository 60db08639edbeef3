const harbour: [u8] = embed "../examples/harbour.kick"

fn error_in(source: [u8]) -> Text {
  _ = parse(source) catch error { return error.message() }
  "no error"
}

test error_in {
  ""                                      => "no error"
  "// only a comment"                     => "no error"
  "fn f(a, b,) \{ \{ g([1, 2,], -(not a).b)[0] /= 2; } }" => "no error"
  "kick();"                               => "1:1: expected a declaration, but found a name"
  "let a = 1\nlet b = 2;"                 => "2:1: expected `;`, but found `let`"
  "let a = 1 + ;"                         => "1:13: expected an expression, but found `;`"
  "let if = 1;"                           => "1:5: expected a name, but found `if`"
  "let a = f(1 2);"                       => "1:13: expected `)`, but found a number"
  "team rovers;"                          => "1:6: expected a string, but found a name"
  "on tick() \{\n  if a \{} else b();\n}" => "2:16: expected `\{` or `if`, but found a name"
  "player p \{\n"                         => "2:1: expected `}`, but found the end of the file"
  "fn f() \{}}"                           => "1:10: expected a declaration, but found `}`"
}

test "the leaves are the tokens, in order" {
  tree = parse("let a = b.c; // d")
  expect tree.leaves.map(leaf => tree.source[leaf.start..leaf.end].utf8_lossy())
    == ["let", "a", "=", "b", ".", "c", ";", ""]
}

test "nesting has no limit" {
  expect parse("let a = {"(".repeat(50_000)}1{")".repeat(50_000)};").leaves.size == 100_006
}

// Nothing can follow `team` but a string, and nothing before the `team` is wrong.
test "a wrong token anywhere in a real team is reported where it is" {
  leaves = parse(harbour).leaves
  for index in 0..leaves.size by 7 {
    before = harbour[..leaves[index].start]
    broken = concat([before, "\nteam\n  ; ", harbour[before.size..]])
    line = before.count(byte => byte == '\n') + 2
    message = error_in(broken)
    expect (message.starts_with("{line}:1: ") and message.ends_with("found `team`"))
      or message == "{line + 1}:3: expected a string, but found `;`"
  }
}

// A model of the grammar with no lookahead. It returns every way to go on after reading `token`.
fn walks_after(take walk: Walk, token: Token) -> List<Walk> {
  while walk.next() is some((_, step)) {
    match step {
      :token(expected) => return if token == expected { [walk] } else { [] }
      :identifier(_) => return if token == :identifier { [walk] } else { [] }
      :action(_) => {}
      :rule(rule) => {
        var walks = List<Walk>()
        for choice in 0..rule.production_count() {
          var branch = copy walk
          branch.expand(rule, choice)
          walks.append(walks_after(branch, token))
        }

        return walks
      }
    }
  }

  []
}

const every_production = """
  team "a"; const a = 1; let a = ["a", true, false, -a, not a,].a; on a() \{}
  player a \{ fn a(a, a,) \{ return; } }
  fn a(a) \{
    let a = a + a - a * a < a > a and a == a / a or a != a <= a >= a .. a % a;
    const a = (a).a(a)[a]; a = []; a += 1; a -= 1; a *= 1; a /= 1; a();
    for a in a \{ while a \{ continue; break; } \{ fn a() \{} } }
    if a \{} else if a \{} else \{ return a; } if a \{}
  }
  """

table sample_text(token: Token) -> Str {
  :end_of_file => ""
  :identifier  => "a"
  :number      => "1"
  :string      => `"a"`
  else         => token.text
}

test "the error is at the first token that no program could have there" {
  // The source so far has a token on each line.
  var walks: List<Walk> = [Walk.new()], source = ""
  for index, leaf in parse(every_production).leaves {
    for token in Token.all {
      can_follow = walks.any(walk => not walks_after(walk, token).is_empty())
      message =
        error_in(source + sample_text(token) + if token == :end_of_file { "" } else { "\n" })
      if can_follow {
        expect message == "no error" or message.starts_with("{index + 2}:1: ")
      } else {
        expect message.starts_with("{index + 1}:1: ")
        expect message.ends_with("but found {token.description()}")
      }
    }

    walks = walks.flat_map(walk => walks_after(walk, leaf.token))
    source.add("{sample_text(leaf.token)}\n")
  }

  expect walks.size == 1
}
