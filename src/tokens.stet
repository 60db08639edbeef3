// The words and symbols of Kick, the robot-football language.

// A token's text is how the source spells it. The first four have no fixed spelling, so theirs is
// what the grammar calls them.
pub table Token | text: Str {
  end_of_file   | "END"
  identifier    | "NAME"
  number        | "NUMBER"
  string        | "STRING"
  and_word      | "and"
  break_word    | "break"
  const_word    | "const"
  continue_word | "continue"
  else_word     | "else"
  false_word    | "false"
  fn_word       | "fn"
  for_word      | "for"
  if_word       | "if"
  in_word       | "in"
  let_word      | "let"
  not_word      | "not"
  on_word       | "on"
  or_word       | "or"
  player_word   | "player"
  return_word   | "return"
  team_word     | "team"
  true_word     | "true"
  while_word    | "while"
  open_paren    | "("
  close_paren   | ")"
  open_square   | "["
  close_square  | "]"
  open_brace    | "\{"
  close_brace   | "}"
  comma         | ","
  semicolon     | ";"
  dot           | "."
  range         | ".."
  plus          | "+"
  minus         | "-"
  times         | "*"
  divide        | "/"
  remainder     | "%"
  less          | "<"
  at_most       | "<="
  greater       | ">"
  at_least      | ">="
  equal         | "=="
  unequal       | "!="
  assign        | "="
  plus_assign   | "+="
  minus_assign  | "-="
  times_assign  | "*="
  divide_assign | "/="
}

pub fn Token.has_fixed_spelling(self) -> Bool {
  self is not :end_of_file | :identifier | :number | :string
}

pub fn Token.opens_bracket(self) -> Bool { self is :open_paren | :open_square | :open_brace }
pub fn Token.closes_bracket(self) -> Bool { self is :close_paren | :close_square | :close_brace }

// How an error message names the token.
pub fn Token.description(self) -> Text {
  match self {
    :end_of_file => "the end of the file"
    :identifier => "a name"
    :number => "a number"
    :string => "a string"
    else => "`{@text}`"
  }
}

// For each byte, the keywords or symbols that begin with it, longest first.
const by_first_byte: List<List<Token>> = List.filled_by(256, byte => {
  Token.all
    .filter(token => token.has_fixed_spelling() and token.text[0] == byte)
    .sorted_by(token => -token.text.size)
})

// Returns the longest keyword or symbol that `text` begins with.
pub fn longest_at_start(text: [u8]) -> Token? {
  claim if result is some(token) { token.has_fixed_spelling() and text.starts_with(token.text) }
  claim every other: Token {
    if other.has_fixed_spelling() and text.starts_with(other.text) {
      result is some(token) and other.text.size <= token.text.size
    }
  }

  for token in by_first_byte[try text.first()] {
    if text.starts_with(token.text) { return token }
  }

  none
}
