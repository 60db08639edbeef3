// The grammar of Kick. The parser and the coder both follow it, by way of a Walk.
import ./tokens { Token }

// Each line is one production of the rule that's named first.
//   <role>     a name, with what it does there
//   @action    an effect on the scopes, which matches no text
//   'x'        a keyword or a symbol
// One token of lookahead picks the production, and an empty one is taken if no other fits. The
// coder tries a rule's productions in this order, so the common ones come first.
//
// Careful: the `@bind` for a player is earlier than the language's rule, by which its name isn't in
// scope until its body ends. The coder's predictions go by this one, so moving it would make
// existing archives unreadable. To find what a name really refers to, use usage.stet.
const notation = """
  program         = @open declarations @close END

  declarations    = declaration declarations
  declarations    =
  declaration     = 'fn' <function> @bind handler
  declaration     = 'const' <constant> '=' expression ';' @bind
  declaration     = 'let' <state> '=' expression ';' @bind
  declaration     = 'on' <event> handler
  declaration     = 'player' <player> @bind '\{' @open declarations @close '}'
  declaration     = 'team' STRING ';'

  handler         = @open '(' parameters ')' block @close
  parameters      = <parameter> @bind more_parameters
  parameters      =
  more_parameters =
  more_parameters = ',' parameters

  block           = '\{' @open statements @close '}'
  statements      = statement statements
  statements      =
  statement       = <use> suffixes assignment ';'
  statement       = 'let' <local> '=' expression ';' @bind
  statement       = 'if' expression block otherwise
  statement       = 'return' answer ';'
  statement       = 'for' <counter> 'in' expression @open @bind block @close
  statement       = 'while' expression block
  statement       = 'continue' ';'
  statement       = 'break' ';'
  statement       = 'const' <constant> '=' expression ';' @bind
  statement       = 'fn' <function> @bind handler
  statement       = block
  assignment      =
  assignment      = '=' expression
  assignment      = '+=' expression
  assignment      = '-=' expression
  assignment      = '*=' expression
  assignment      = '/=' expression
  answer          = expression
  answer          =
  otherwise       =
  otherwise       = 'else' alternative
  alternative     = block
  alternative     = 'if' expression block otherwise

  expression      = operand operations
  operations      =
  operations      = operator operand operations
  operator        = '+'
  operator        = '-'
  operator        = '*'
  operator        = '<'
  operator        = '>'
  operator        = 'and'
  operator        = '=='
  operator        = '/'
  operator        = 'or'
  operator        = '!='
  operator        = '<='
  operator        = '>='
  operator        = '..'
  operator        = '%'
  operand         = <use> suffixes
  operand         = NUMBER
  operand         = STRING
  operand         = '(' expression ')' suffixes
  operand         = '-' operand
  operand         = 'not' operand
  operand         = '[' arguments ']' suffixes
  operand         = 'true'
  operand         = 'false'
  suffixes        =
  suffixes        = '.' <field> suffixes
  suffixes        = '(' arguments ')' suffixes
  suffixes        = '[' expression ']' suffixes
  arguments       = expression more_arguments
  arguments       =
  more_arguments  =
  more_arguments  = ',' arguments
  """

// `expected` is what an error message asks for when none of the rule's productions fits.
pub table Rule    | expected: Str {
  program         | "a declaration"
  declarations    | "a declaration"
  declaration     | "a declaration"
  handler         | "`(`"
  parameters      | "a name"
  more_parameters | "`,`"
  block           | "`\{`"
  statements      | "a statement"
  statement       | "a statement"
  assignment      | "`=`"
  answer          | "an expression"
  otherwise       | "`else`"
  alternative     | "`\{` or `if`"
  expression      | "an expression"
  operations      | "an operator"
  operator        | "an operator"
  operand         | "an expression"
  suffixes        | "`.`, `(` or `[`"
  arguments       | "an expression"
  more_arguments  | "`,`"
}

// What a name does where it stands. All but `use`, `field` and `event` declare it.
pub type Role =
  | use
  | field
  | event
  | local
  | parameter
  | counter
  | state
  | constant
  | function
  | player

// `bind` brings the name that was last declared into scope.
pub type Action = open | close | bind

pub type Step = token(Token) | identifier(Role) | rule(Rule) | action(Action)

// The index of a step among all the grammar's steps.
pub type Place = Size

data Production { start: Place, end: Place }
data Grammar { steps: List<Step>, productions: List<List<Production>> }

fn read_step(word: Str) -> Step? {
  if word.strip_prefix("@") is some(action) { return :action(try Action.from_name(action)) }
  if word.starts_with("<") {
    return :identifier(try Role.from_name(word.trim_chars(ascii_set("<>"))))
  }

  if Rule.from_name(word) is some(rule) { return :rule(rule) }
  :token(try Token.all.first_where(token => token.text == word.trim_chars("'")))
}

fn read_grammar() -> Grammar {
  var steps: List<Step> = [:rule(:program)]
  var productions = List.filled(Rule.all.size, List<Production>())
  for line in notation.lines() {
    (name, some(body)) = line.cut('=') else continue
    rule = Rule.from_name(name.trim()) else panic("each line defines a Rule")
    start = steps.size
    for word in body.words() {
      steps.push(read_step(word) else panic("each word is a step"))
    }

    productions[Int(rule)].push(Production { start, end: steps.size })
  }

  Grammar { steps, productions }
}

const grammar: Grammar = read_grammar()

pub fn Rule.production_count(self) -> Size { grammar.productions[Int(self)].size }

// Returns the first step of the production that matches text, or none if it's empty.
fn first_step(production: Production) -> Step? {
  grammar.steps[production.start..production.end].first_where(step => step is not :action(_))
}

fn can_begin(step: Step, next: Token) -> Bool {
  match step {
    :token(token) => token == next
    :identifier(_) => next == :identifier
    :rule(rule) => grammar.productions[Int(rule)].any(production => {
      first_step(production) is some(first) and can_begin(first, next)
    })
    :action(_) => false
  }
}

fn find_production(rule: Rule, next: Token) -> Int? {
  firsts = grammar.productions[Int(rule)].map(first_step)
  if firsts.size == 1 { return 0 }
  firsts.find_where(first => first is some(step) and can_begin(step, next))
    else firsts.find_where(first => first is none)
}

const lookahead: List<List<Int?>> =
  Rule.all.map(rule => { Token.all.map(next => find_production(rule, next)) })

// Returns which of the rule's productions applies when `next` is the next token.
pub fn Rule.production_for(self, next: Token) -> Int? {
  claim if result is some(choice) { 0 <= choice < @production_count() }

  lookahead[Int(self)][Int(next)]
}

// The steps of one of the rule's productions.
pub spec fn Rule.body(self, choice: Int) -> [Step] {
  production = grammar.productions[Int(self)].get(choice) else return []
  steps_of(production)
}

spec fn Production.is_in_grammar(self) -> Bool { @start <= @end <= grammar.steps.size }

spec fn steps_of(production: Production) -> [Step] {
  if production.is_in_grammar() { grammar.steps[production.start..production.end] } else { [] }
}

// A visit to the nodes of a syntax tree, parents first and from left to right. It holds the
// unfinished productions in a list, so there's no limit on how deeply a program nests.
pub type Walk { pending: List<Production> }
  claim every production in @pending {
    production.is_in_grammar() and production.start < production.end
  }

// The steps that are still to come, in order.
pub spec fn Walk.remaining(self) -> [Step] { unfinished(@pending) }

spec fn unfinished(pending: [Production]) -> [Step] {
  innermost = pending.last() else return []
  steps_of(innermost) + unfinished(pending[..pending.size - 1])
}

pub fn Walk.new() -> Walk {
  claim result.remaining() == [Step.rule(:program)]

  Walk { pending: [Production { start: 0, end: 1 }] }
}

// Returns the next node. If that's a rule, call `expand` before asking for another.
pub fn Walk.next(edit self) -> (Place, Step)? {
  claim if result is some((_, step)) {
    old @remaining() == [step] + @remaining()
  } else {
    (old @remaining()).is_empty()
  }

  // Every name has a role.
  claim result is not some((_, :token(:identifier)))

  Production { start, end } = try @pending.pop()
  if start + 1 < end { @pending.push(Production { start: start + 1, end }) }
  (start, grammar.steps[start])
}

pub fn Walk.expand(edit self, rule: Rule, choice: Size) {
  claim @remaining() == rule.body(choice) + old @remaining()

  production = grammar.productions[Int(rule)][choice]
  if production.start < production.end { @pending.push(production) }
}

// No program is complete until its file ends.
pub proof fn program_ends_with_file() {
  claim Rule.program.production_count() == 1 and Rule.program.body(0).last() == :token(:end_of_file)
}
