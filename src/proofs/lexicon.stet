// Facts about lists of declarations.
part of lexicon

proof fn unknown_word_is_undeclared(declarations: [Declaration], word: Int) {
  require every it in declarations { it.word != word }
  claim innermost(declarations, word) is none
}

proof fn innermost_is_declared(declarations: [Declaration], word: Int) {
  claim if innermost(declarations, word) is some(slot) {
    slot.position < count_in(declarations, slot.pool) and any index, it in declarations {
      it.word == word
        and slot == Slot { pool: it.pool, position: count_in(declarations[..index], it.pool) }
    }
  }

  if declarations.size > 0 {
    innermost_is_declared(declarations[..declarations.size - 1], word)
  }
}

proof fn earlier_positions_are_lower(declarations: [Declaration]) {
  claim every index, it in declarations {
    count_in(declarations[..index], it.pool) < count_in(declarations, it.pool)
  }
}

// As many different members as the pool has positions are all of its members.
pub proof fn Lexicon.a_full_offer_has_all(self, pool: Pool, offered: [WordId], word: WordId) {
  require offered.size == @members(pool).size
  require every rank, it in offered {
    @has(pool, it) and every earlier in 0..rank { offered[earlier] != it }
  }

  claim if @has(pool, word) { offered.has(word) }

  if @has(pool, word) and not offered.has(word) {
    pigeonhole_in_range(offered + [word], it => @position_of(pool, it), 0, offered.size)
  }
}

spec fn Lexicon.position_of(self, pool: Pool, word: Int) -> Int {
  if 0 <= word < @words.size and @words[word].positions[Int(pool)] is some(at) { at } else { 0 }
}
