import random
import ./cutting
import ./items
import ./parser
import ./samples
import ./tokens { Token }

// A model of README.md's rules of scope, which goes by the tokens and knows nothing of the grammar.
// A name that's declared at token `at` is in scope from token `from` until token `to`.
data Binding { at: Int, from: Int, to: Int }

// Returns where the block that `from` is in ends.
fn block_end(kinds: [Token], from: Int) -> Int {
  var depth = 0
  for at in from..kinds.size {
    depth += Int(kinds[at] == :open_brace) - Int(kinds[at] == :close_brace)
    if depth < 0 { return at }
  }

  kinds.size
}

fn next(kinds: [Token], at: Int, wanted: Token) -> Int {
  at + (kinds[at..].find(wanted) else panic("the source parsed"))
}

fn is_parameter(kinds: [Token], at: Int) -> Bool {
  opening = kinds[..at].find_last_where(kind => kind is not :identifier | :comma) else return false
  kinds[opening] == :open_paren and kinds[opening - 2] is :fn_word | :on_word
}

// "A name is in scope from the end of its declaration, or a function from its name."
fn binding_at(kinds: [Token], at: Int) -> Binding? {
  from = match kinds[at - 1] {
    :let_word | :const_word => next(kinds, at, :semicolon)
    :player_word => block_end(kinds, next(kinds, at, :open_brace) + 1) + 1
    :fn_word => at
    before if before == :for_word or is_parameter(kinds, at) => next(kinds, at, :open_brace) + 1
    else => return none
  }

  Binding { at, from, to: block_end(kinds, from) }
}

fn modeled_uses(source: [u8]) -> List<Use> {
  leaves = parser.parse(source).leaves
  kinds = leaves.map(leaf => leaf.token)
  texts = leaves.map(leaf => copy source[leaf.start..leaf.end])
  var bindings = List<Binding>(), uses = List<Use>()
  for at, kind in kinds {
    if kind != :identifier or kinds[at - 1] is :dot | :on_word { continue }
    if binding_at(kinds, at) is some(binding) {
      bindings.push(binding)
      continue
    }

    latest = bindings.last_where(it => texts[it.at] == texts[at] and it.from <= at < it.to)
    uses.push(Use { name: span_of(leaves[at]), declared_at: latest.map(it => leaves[it.at].start) })
  }

  uses
}

// Every way to declare a name, with `N` for a name, `D` for declarations and `S` for statements.
const declaration_forms = [
  "const N = N;",
  "let N = N;",
  `fn N(N) { S }`,
  `on N(N) { S }`,
  `player N { D }`,
]

const statement_forms = [
  "N();",
  "const N = N;",
  "let N = N;",
  `fn N(N) { S }`,
  `for N in N { S }`,
  `{ S }`,
]

fn any_forms(edit rng: random.Rng, forms: [Str], depth: Int) -> Text {
  var source = ""
  for _ in 0..min(depth, 1 + rng.below(3)) {
    for letter in forms[rng.below(forms.size)].chars {
      match letter {
        'N' => source.add(["a", "b", "c"][rng.below(3)])
        'D' => source.add(any_forms(edit rng, declaration_forms, depth - 1))
        'S' => source.add(any_forms(edit rng, statement_forms, depth - 1))
        else => source.push_char(letter)
      }
    }
  }

  source
}

// A team that's drawn from the whole grammar seldom uses a name in or near its namesake's
// declaration, so these also try one that's made of little else.
fn any_source(seed: u64) -> Text {
  var rng = random.new(seed)
  each(samples.any_team(seed), any_forms(edit rng, declaration_forms, 4))
}

test "each name refers to what the rules of scope say" (seed: u64) {
  source = any_source(seed)
  expect find_uses(parser.parse(source)) == modeled_uses(source)
}

test "an item is unused just if no name outside it could mean it" (seed: u64) {
  source = any_source(seed)
  uses = modeled_uses(source)
  for item in items.declarations(parser.parse(source)) {
    some(items.Declaration {
      keyword: :fn_word | :const_word | :let_word,
      name: some(name),
      ..,
    }) = item.declaration else {
      expect not item.is_unused()
      continue
    }

    outside =
      uses.filter(use => use.name.start < item.span.start or use.name.start >= item.span.end)
    expect item.is_unused() == not outside.any(use => {
      use.declared_at == name.start
        or (use.declared_at is none and use.name.text(source) == name.text(source))
    })
  }
}

// Returns the uses that aren't in `cuts`, with each place counted in the tokens that aren't either.
fn references(source: [u8], cuts: [Span]) -> List<(Int?, Int?)> {
  starts = parser.parse(source).leaves
    .filter(leaf => not cuts.any(cut => cut.start <= leaf.start < cut.end))
    .map(leaf => leaf.start)
  var found = List<(Int?, Int?)>()
  for use in modeled_uses(source) {
    at = starts.find(use.name.start) else continue
    found.push((at, use.declared_at.map(it => starts.find(it) else panic("its referent was cut"))))
  }

  found
}

test "cutting what's unused never changes what a remaining name refers to" (seed: u64) {
  set_time_limit(120s)
  source = any_source(seed)
  unused = items.declarations(parser.parse(source)).filter(it => it.is_unused()).map(it => it.span)
  for cuts in unused.map(span => List.filled(1, span)) + [unused] {
    expect references(cutting.without_all(source, cuts), []) == references(source, cuts)
  }
}
