// Facts about a walk's progress.
part of parser

proof fn later_nodes_change_nothing(
  choices: [u8],
  leaves: [Lexeme],
  more_choices: [u8],
  more_leaves: [Lexeme],
  steps: Int,
) {
  require choices.is_prefix_of(more_choices), leaves.is_prefix_of(more_leaves)
  require progress(choices, leaves, steps) is not none
  claim progress(more_choices, more_leaves, steps) == progress(choices, leaves, steps)

  if steps > 0 {
    later_nodes_change_nothing(choices, leaves, more_choices, more_leaves, steps - 1)
  }
}

proof fn walk_ends_with_file(choices: [u8], leaves: [Lexeme], steps: Int) {
  claim if steps > 0 and progress(choices, leaves, steps) is some(it) {
    if it.remaining.is_empty() {
      it.leaves > 0 and leaves[it.leaves - 1].token == :end_of_file
    } else {
      it.remaining.last() == :token(:end_of_file)
    }
  }

  grammar.program_ends_with_file()
  if steps > 1 { walk_ends_with_file(choices, leaves, steps - 1) }
}
