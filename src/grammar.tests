test "one token of lookahead never fits two productions" {
  for rule in Rule.all {
    firsts = grammar.productions[Int(rule)].map(first_step)
    expect not firsts.is_empty() and firsts.count(first => first is none) <= 1
    for next in Token.all {
      expect firsts.count(first => first is some(step) and can_begin(step, next)) <= 1
    }
  }
}

test "each production closes the scopes that it opens" {
  for production in grammar.productions.flat_map(productions => productions) {
    steps = grammar.steps[production.start..production.end]
    expect steps.count(step => step is :action(:open))
      == steps.count(step => step is :action(:close))
  }
}
