// Facts about a walk's progress.
part of parser

proof fn later_nodes_change_nothing(
  choices: [u8],
  leaves: [Lexeme],
  more_choices: [u8],
  more_leaves: [Lexeme],
  steps: Int,
) {
  require choices.is_prefix_of(more_choices), leaves.is_prefix_of(more_leaves)
  require progress(choices, leaves, steps) is not none
  claim progress(more_choices, more_leaves, steps) == progress(choices, leaves, steps)

  if steps > 0 {
    later_nodes_change_nothing(choices, leaves, more_choices, more_leaves, steps - 1)
  }
}

proof fn walk_ends_with_file(choices: [u8], leaves: [Lexeme], steps: Int) {
  claim if steps > 0 and progress(choices, leaves, steps) is some(it) {
    if it.remaining.is_empty() {
      it.leaves > 0 and leaves[it.leaves - 1].token == :end_of_file
    } else {
      it.remaining.last() == :token(:end_of_file)
    }
  }

  // The first step puts the end of the file last, and it stays there until it's reached.
  grammar.program_ends_with_file()
  if steps > 1 { walk_ends_with_file(choices, leaves, steps - 1) }
}

// A walk of a complete tree can always take its next step, and ends when the tree is used up.
pub proof fn Tree.walk_goes_on(self, steps: Int) {
  require @is_complete(), steps >= 0, progress(@choices, @leaves, steps) is not none
  claim if progress(@choices, @leaves, steps) is some(it) {
    if it.remaining.is_empty() {
      it.leaves == @leaves.size
    } else {
      progress(@choices, @leaves, steps + 1) is not none
    }
  }

  stuck_walk_stays_stuck(@choices, @leaves, steps + 1, @steps.count)
  stuck_walk_stays_stuck(@choices, @leaves, @steps.count + 1, steps)
}

proof fn stuck_walk_stays_stuck(choices: [u8], leaves: [Lexeme], steps: Int, later: Int) {
  decreases later - steps
  claim if steps <= later and progress(choices, leaves, steps) is none {
    progress(choices, leaves, later) is none
  }

  if steps < later { stuck_walk_stays_stuck(choices, leaves, steps, later - 1) }
}
