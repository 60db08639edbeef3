// Facts about lists of declarations.
part of lexicon

proof fn unknown_word_is_undeclared(declarations: [Declaration], word: Int) {
  require every it in declarations { it.word != word }
  claim innermost(declarations, word) is none
}

proof fn innermost_is_declared(declarations: [Declaration], word: Int) {
  claim if innermost(declarations, word) is some(slot) {
    slot.position < count_in(declarations, slot.pool) and any index, it in declarations {
      it.word == word
        and slot == Slot { pool: it.pool, position: count_in(declarations[..index], it.pool) }
    }
  }

  if declarations.size > 0 {
    innermost_is_declared(declarations[..declarations.size - 1], word)
  }
}

proof fn earlier_positions_are_lower(declarations: [Declaration]) {
  claim every index, it in declarations {
    count_in(declarations[..index], it.pool) < count_in(declarations, it.pool)
  }
}
