// Turns source into a syntax tree, or says where it can't.
import ./grammar { Walk }
import ./lexer { Lexeme }
import ./syntax_error { SyntaxError }
import ./tokens { Token }

// A syntax tree, in the order that a Walk visits it. Each inner node is the production that its
// rule took, and the leaves are the tokens, of which the last is the end of the file.
pub data Tree { source: [u8], choices: List<u8>, leaves: List<Lexeme> }

pub fn parse(source: [u8]) -> Tree {
  var tree = Tree { source, choices: [], leaves: [] }
  var walk = Walk.new(), next = lexer.next_lexeme(source, 0)
  while walk.next() is some((_, step)) {
    match step {
      :rule(rule) => {
        choice = rule.production_for(next.token) else fail unexpected(source, next, rule.expected)
        tree.choices.push(u8(choice))
        walk.expand(rule, choice)
      }
      :token(token) => next = tree.add_leaf(next, token)
      :identifier(_) => next = tree.add_leaf(next, :identifier)
      :action(_) => {}
    }
  }

  tree
}

// Returns the token after the one that it adds.
fn Tree.add_leaf(edit self, leaf: Lexeme, expected: Token) -> Lexeme {
  if leaf.token != expected {
    // The end of the file is only expected where another declaration could begin.
    wanted = if expected == :end_of_file { "a declaration" } else { expected.description() }
    fail unexpected(@source, leaf, wanted)
  }

  @leaves.push(leaf)
  lexer.next_lexeme(@source, leaf.end)
}

fn unexpected(source: [u8], found: Lexeme, expected: Str) -> SyntaxError {
  SyntaxError.at(source, found.start, :unexpected(expected, found.token))
}
