// Turns source into a syntax tree, or says where it can't.
part proofs/parser

import ./grammar { Step, Walk }
import ./lexer { Lexeme }
import ./syntax_error { SyntaxError }
import ./tokens { Token }

// A syntax tree, in the order that a Walk visits it. Each inner node is the production that its
// rule took, and the leaves are the tokens, of which the last is the end of the file.
pub data Tree {
  source: [u8],
  choices: List<u8>,
  leaves: List<Lexeme>,
  steps: ProofOnly<StepCount> = proof_only(StepCount {}),
}

// How many steps a walk of the tree takes.
pub spec data StepCount { count: Int = 0 }

// Where the gap before a leaf starts.
pub spec fn gap_start(leaves: [Lexeme], index: Int) -> Int {
  if 0 < index <= leaves.size { leaves[index - 1].end } else { 0 }
}

// Whether these are the source's first tokens, with none left out.
pub spec fn are_first_tokens(leaves: [Lexeme], source: [u8]) -> Bool {
  every index, leaf in leaves { leaf.follows(source, gap_start(leaves, index)) }
}

// How far a walk has got: the steps to come, and how many choices and leaves it has used.
pub spec data Progress { remaining: List<Step>, nodes: Int = 0, leaves: Int = 0 }

// Follows the grammar for some steps, or returns none if the choices and leaves don't fit it.
pub spec fn progress(choices: [u8], leaves: [Lexeme], steps: Int) -> Progress? {
  claim if result is some(it) {
    0 <= it.nodes <= choices.size and 0 <= it.leaves <= leaves.size
  }

  if steps <= 0 { return Progress { remaining: [Step.rule(:program)] } }
  before = try progress(choices, leaves, steps - 1)
  step = try before.remaining.first()
  rest = before.remaining[1..]
  expected: Token = match step {
    :rule(rule) => {
      choice = try choices.get(before.nodes)
      if choice >= rule.production_count() { return none }
      return Progress { ..before, remaining: rule.body(choice) + rest, nodes: before.nodes + 1 }
    }
    :action(_) => return Progress { ..before, remaining: rest }
    :token(token) => token
    :identifier(_) => :identifier
  }

  leaf = try leaves.get(before.leaves)
  if leaf.token != expected { return none }
  Progress { ..before, remaining: rest, leaves: before.leaves + 1 }
}

// Whether the leaves and their gaps are the whole source, and the grammar derives just those
// leaves.
pub spec fn Tree.is_complete(self) -> Bool {
  are_first_tokens(@leaves, @source)
    and gap_start(@leaves, @leaves.size) == @source.size
    and progress(@choices, @leaves, @steps.count)
      == Progress { remaining: [], nodes: @choices.size, leaves: @leaves.size }
}

// Whether the error points to what comes after these tokens, and says truly what's there.
spec fn is_next_after(error: SyntaxError, leaves: [Lexeme], source: [u8]) -> Bool {
  from = gap_start(leaves, leaves.size)
  are_first_tokens(leaves, source)
    and if error.problem is :unexpected(_, token) {
      any found: Lexeme {
        found.follows(source, from)
          and found.token == token
          and error.points_to(source, found.start)
      }
    } else {
      lexer.is_error_after(source, from, error)
    }
}

// Whether the error is at a token, or where one should be, and not in a comment or another token.
pub spec fn is_fair(error: SyntaxError, source: [u8]) -> Bool {
  any leaves: List<Lexeme> { is_next_after(error, leaves, source) }
}

pub fn parse(source: [u8]) -> Tree {
  claim never panics
  claim if succeeds { result.source == source and result.is_complete() }
  claim if fails error { is_fair(error, source) }

  var tree = Tree { source, choices: [], leaves: [] }
  prove if lexer.next_lexeme(source, 0) fails error { is_next_after(error, tree.leaves, source) }
  var walk = Walk.new(), next = lexer.next_lexeme(source, 0)
  while walk.next() is some((_, step)) {
    invariant tree.source == source and are_first_tokens(tree.leaves, source)
    invariant next.follows(source, gap_start(tree.leaves, tree.leaves.size))
    invariant progress(tree.choices, tree.leaves, tree.steps.count) == Progress {
      remaining: walk.remaining(),
      nodes: tree.choices.size,
      leaves: tree.leaves.size,
    }

    invariant tree.steps.count >= 0

    spec before = tree
    match step {
      :rule(rule) => {
        choice = rule.production_for(next.token) else fail unexpected(source, next, rule.expected)
        tree.choices.push(u8(choice))
        walk.expand(rule, choice)
      }
      :token(token) => next = tree.add_leaf(next, token)
      :identifier(_) => next = tree.add_leaf(next, :identifier)
      :action(_) => {}
    }

    proof later_nodes_change_nothing(
      before.choices, before.leaves, tree.choices, tree.leaves, tree.steps.count,
    )
    tree.steps = proof_only(StepCount { count: tree.steps.count + 1 })
  }

  proof walk_ends_with_file(tree.choices, tree.leaves, tree.steps.count)
  tree
}

// Calls `f` with each step of the tree's walk, and the index of the first leaf that's yet to be
// used.
pub fn Tree.visit(self, f: fn(Step, Size)) {
  var walk = Walk.new(), nodes = 0, leaves = 0
  while walk.next() is some((_, step)) {
    f(step, leaves)
    match step {
      :rule(rule) => {
        walk.expand(rule, Size(@choices[nodes]))
        nodes += 1
      }
      :token(_) | :identifier(_) => leaves += 1
      :action(_) => {}
    }
  }
}

// Returns the token after the one that it adds.
fn Tree.add_leaf(edit self, leaf: Lexeme, expected: Token) -> Lexeme {
  proved require are_first_tokens(@leaves, @source)
    and leaf.follows(@source, gap_start(@leaves, @leaves.size))
  claim if fails error { is_next_after(error, @leaves, @source) }

  if leaf.token != expected {
    // The end of the file is only expected where another declaration could begin.
    wanted = if expected == :end_of_file { "a declaration" } else { expected.description() }
    fail unexpected(@source, leaf, wanted)
  }

  @leaves.push(leaf)
  lexer.next_lexeme(@source, leaf.end)
}

fn unexpected(source: [u8], found: Lexeme, expected: Str) -> SyntaxError {
  SyntaxError.at(source, found.start, :unexpected(expected, found.token))
}
