import ./channel

test "one token of lookahead never fits two productions" {
  for rule in Rule.all {
    firsts = grammar.productions[Int(rule)].map(first_step)
    expect not firsts.is_empty() and firsts.count(first => first is none) <= 1
    for next in Token.all {
      expect firsts.count(first => first is some(step) and can_begin(step, next)) <= 1
    }
  }
}

// The models panic on a program that breaks one of these rules, so no production may allow it.
fn bodies() -> List<List<Step>> {
  grammar.productions.flat_map(it => it).map(it => copy grammar.steps[it.start..it.end])
}

fn is_balanced(steps: [Step], open: Step, close: Step) -> Bool {
  var depth = 0
  for step in steps {
    depth += Int(step == open) - Int(step == close)
    if depth < 0 { return false }
  }

  depth == 0
}

test "each production closes the scopes and the brackets that it opens, and no others" {
  for steps in bodies() {
    expect is_balanced(steps, :action(:open), :action(:close))
    expect is_balanced(steps, :token(:open_paren), :token(:close_paren))
    expect is_balanced(steps, :token(:open_square), :token(:close_square))
    expect is_balanced(steps, :token(:open_brace), :token(:close_brace))
  }
}

fn declares(step: Step) -> Bool {
  step is :identifier(role) and role is not :use | :field | :event
}

// Whether a name may be declared or bound in this step. `seen` has the rules that were looked into.
fn may_declare(step: Step, edit seen: List<Rule>) -> Bool {
  :rule(rule) = step else return declares(step) or step == :action(:bind)
  if seen.has(rule) { return false }
  seen.push(rule)
  for production in grammar.productions[Int(rule)] {
    for inner in grammar.steps[production.start..production.end] {
      if may_declare(inner, edit seen) { return true }
    }
  }

  false
}

test "each declared name is bound before another can be declared" {
  for steps in bodies() {
    var is_waiting = false
    for step in steps {
      var seen = List<Rule>()
      if step == :action(:bind) {
        expect is_waiting
        is_waiting = false
      } else if is_waiting {
        expect not may_declare(step, edit seen)
      } else {
        is_waiting = declares(step)
      }
    }

    expect not is_waiting
  }
}

test "a rule's productions fit in one question" {
  expect Rule.all.all(rule => rule.production_count() <= channel.line_size)
}
