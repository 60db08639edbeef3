// `ball` is built in, so that it can be shadowed too.
type Name = a | b | ball
type Kind = local | constant | function
type Step = open | close | declare(Name, Kind)

fn Kind.pool(self) -> Pool { Pool.from_name(@name) else panic("each Kind is a Pool") }

test "a name refers to its latest declaration in any open scope" (steps: List<Step>) {
  var lexicon = Lexicon.new(), scopes: List<List<(Name, Pool)>> = [[(:ball, :builtin_value)]]
  for step in steps {
    match step {
      :open => {
        lexicon.open_scope()
        scopes.push([])
      }
      :close => if scopes.size > 1 {
        lexicon.close_scope()
        _ = scopes.pop()
      }
      :declare(name, kind) => {
        lexicon.declare(lexicon.intern(name.name), kind.pool())
        scopes[scopes.size - 1].push((name, kind.pool()))
      }
    }

    declared = scopes.flat_map(scope => scope)
    for name in Name.all {
      word = lexicon.intern(name.name)
      expected = declared.last_where(it => it.0 == name).map(it => it.1)
      expect lexicon.binding(word) == expected
      for pool in Pool.all {
        found = lexicon.position(pool, word).map(at => lexicon.members(pool)[at])
        expect found == if pool == expected { word } else { none }
        expect pool == expected or not lexicon.recent(pool).has(word)
      }
    }
  }
}

test "a pool keeps every word, and knows the latest ones" {
  var lexicon = Lexicon.new()
  words = List.filled_by(40, i => lexicon.intern("field{i}"))
  for word in words + [words[30]] { lexicon.touch(:field, word) }
  expect lexicon.members(:field) == words
  expect lexicon.recent(:field).size == max_recent
  expect lexicon.recent(:field)[..3] == [words[30], words[39], words[38]]
}
