// Makes up teams to try the packer on. Each seed has its own layout and its own way of naming
// things.
import random
import ./phrases

// `word` is the kind of phrase that such a variable is named with, and `fallback` stands in for one
// when none is in scope.
table Type | word: Str | fallback: Str {
  number   | "measure" | "clock.tick"
  point    | "spot"    | "me.position"
  player   | "person"  | "me"
}

data Variable { name: Text, kind: Type }
data Function { name: Text, parameters: List<Type> }

data Habits { indent: Text, newline: Text, has_own_line_braces: Bool, has_camel_case: Bool }

type Author {
  rng: random.Rng,
  habits: Habits,
  text: Text = "",
  depth: Size = 0,
  variables: List<Variable> = [],
  functions: List<Function> = [],
}

// Returns a team of at least `size` bytes, which is always the same for the same seed.
pub fn team(seed: u64, size: Size) -> Text {
  var rng = random.new(seed)
  habits = Habits {
    indent: ["    ", "  ", "\t"][rng.below(3)],
    newline: if rng.chance(0.2) { "\r\n" } else { "\n" },
    has_own_line_braces: rng.chance(0.25),
    has_camel_case: rng.chance(0.3),
  }

  var author = Author { rng, habits }
  author.line("team \"$club $digit$digit\";")
  while author.text.size < size {
    author.blank_line()
    author.declaration()
  }

  author.text
}

const lower_case = ascii_set_where(byte => byte is 'a'..='z')
const markers = ascii_set("$#")

// Fills in a phrase's `$kind` and `#type`.
fn Author.expand(edit self, phrase: Str) -> Text {
  marker = phrase.find_in(markers) else return phrase
  end = phrase.skip(marker + 1, lower_case)
  name = phrase[marker + 1..end]
  filling = if phrase[marker] == '#' {
    @variable(Type.from_name(name) else panic("a phrase names only Types"))
  } else {
    choices = phrases.of_kind(name)
    index = @rng.below(choices.size)
    @expand(choices[index])
  }

  "{phrase[..marker]}{filling}{@expand(phrase[end..])}"
}

// Picks a variable, and favors those that were declared last.
fn Author.variable(edit self, kind: Type) -> Text {
  for variable in reverse @variables {
    if variable.kind == kind and @rng.chance(0.45) { return variable.name }
  }

  kind.fallback
}

fn Author.any_type(edit self) -> Type { [Type.number, :number, :point, :player][@rng.below(4)] }

fn Author.name(edit self, phrase: Str) -> Text {
  name = @expand(phrase)
  if not @habits.has_camel_case { return name }

  words = name.split('_').list()
  words[0] + words[1..].map(word => word[..1].upper_ascii() + word[1..]).join("")
}

// There are few enough names that some shadow others.
fn Author.new_variable(edit self) -> Variable {
  kind = @any_type()
  Variable {
    kind,
    name: @name(if @rng.chance(0.4) { "$quality_${kind.word}" } else { "${kind.word}" }),
  }
}

fn Author.line(edit self, phrase: Str) {
  aside = if phrase.ends_with(";") and @rng.chance(0.08) { "  // $aside" } else { "" }
  text = @expand(phrase + aside)
  @text.add("{@habits.indent.repeat(@depth)}{text}{@habits.newline}")
}

fn Author.blank_line(edit self) { @text.add(@habits.newline) }

fn Author.comment(edit self) {
  match @rng.below(10) {
    0 => @line("/* $comment */")
    1..=2 => for _ in 0..2 { @line("// $comment") }
    else => @line("// $comment")
  }
}

// Writes a heading and opens its block. Returns what to pass to `close`.
fn Author.open(edit self, heading: Str) -> Size {
  if @habits.has_own_line_braces {
    @line(heading)
    @line("\{")
  } else {
    @line("{heading} \{")
  }

  @depth += 1
  @variables.size
}

fn Author.close(edit self, outer_variables: Size) {
  @variables.truncate(outer_variables)
  @depth -= 1
  @line("}")
}

fn Author.block(edit self, heading: Str, declared: [Variable], last_line: Str? = none) {
  outer = @open(heading)
  @variables.extend(declared)
  for index in 0..1 + @rng.below(max(7 - 2 * @depth, 2)) {
    if index > 0 and @rng.chance(0.15) { @blank_line() }
    if @rng.chance(0.12) { @comment() }
    @statement()
  }

  if last_line is some(phrase) { @line(phrase) }
  @close(outer)
}

fn Author.declaration(edit self) {
  if @rng.chance(0.6) { @comment() }
  match @rng.below(10) {
    0..=1 => {
      name = @expand("$quality_$measure").upper_ascii()
      @line("const {name} = $literal;")
      @variables.push(Variable { name, kind: :number })
    }
    2 => @let_statement()
    3 if @depth == 0 => {
      outer = @open("player {@name("$quality_$person")}")
      outer_functions = @functions.size
      for _ in 0..@rng.below(4) {
        @declaration()
        @blank_line()
      }

      @block("on $event()", [])
      @functions.truncate(outer_functions)
      @close(outer)
    }
    else => @function()
  }
}

fn Author.function(edit self) {
  name = @name(["$verb_$spot", "$verb_$quality_$person", "$spot_$measure"][@rng.below(3)])
  var parameters = List<Variable>()
  for _ in 0..@rng.below(4) { parameters.push(@new_variable()) }
  @block("fn {name}({parameters.map(it => it.name).join(", ")})", parameters, "return $number;")
  @functions.push(Function { name, parameters: parameters.map(it => it.kind) })
}

fn Author.call(edit self) -> Text {
  if @functions.is_empty() { return "$action" }

  reach = if @rng.chance(0.7) { min(@functions.size, 8) } else { @functions.size }
  back = @rng.below(reach)
  function = @functions[@functions.size - 1 - back]
  "{function.name}({function.parameters.map(kind => "${kind.name}").join(", ")})"
}

fn Author.let_statement(edit self) {
  variable = @new_variable()
  value = if variable.kind == :number and @rng.chance(0.25) {
    @call()
  } else {
    "${variable.kind.name}"
  }

  @line("let {variable.name} = {value};")
  @variables.push(variable)
}

fn Author.assignment(edit self, operator: Str) {
  target = @variable(:number)
  is_variable = target != Type.number.fallback and target != target.upper_ascii()
  if is_variable { @line("{target} {operator} $number;") } else { @let_statement() }
}

fn Author.statement(edit self) {
  match @rng.below(if @depth < 4 { 20 } else { 14 }) {
    0..=5 => @let_statement()
    6..=9 => @line("$action;")
    10..=11 => @line("{@call()};")
    12 => @assignment("=")
    13 => @assignment("+=")
    14..=17 => {
      @block("if $condition", [])
      if @rng.chance(0.3) { @block("else", []) }
    }
    18 => {
      name = @expand("$person")
      @block("for {name} in $side", [Variable { name, kind: :player }])
    }
    else => @block("for i in 0..$digit", [Variable { name: "i", kind: :number }])
  }
}
