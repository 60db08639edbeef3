// Every name and literal that has been seen, and which names are in scope.
part proofs/lexicon

pub type WordId = Size

// A set of words that the coder can choose from. A name that's in scope is in exactly one of the
// scoped pools, which is that of its innermost declaration. The other pools only grow.
pub table Pool     | is_scoped: Bool {
  local            | true
  builtin_value    | true
  builtin_function | true
  constant         | true
  function         | true
  state            | true
  // Names that were used with no declaration, and names of functions, which may be called before
  // theirs.
  undeclared       | false
  variable_name    | false
  constant_name    | false
  label            | false
  field            | false
  number           | false
  string           | false
}

const pool_count = Pool.all.size

// The names that the contest provides. They're in a scope around the whole program.
const builtin_values = "me ball teammates opponents their_goal our_goal our_side pitch clock score"
const builtin_functions = """
  distance vec move_to min max abs clamp len length normalize dot lerp sqrt sin cos angle_to random
  push nearest turn_to dribble pass_to shoot kick tackle mark catch_ball say
  """

data Word {
  text: List<u8>,
  // The pool of the declaration that's in scope.
  binding: Pool? = none,
  // Where it is among each pool's members.
  positions: [u32?; pool_count] = [none; pool_count],
}

// `recent` has the members that were used last, latest first. `members` includes any that are
// shadowed.
data Members { members: List<WordId> = [], recent: List<WordId> = [] }
const max_recent = 24

// `shadowed` is the declaration that this one hides, as its pool and its position there.
data Declaration { word: WordId, pool: Pool, shadowed: (Pool, u32)? }

pub type Lexicon {
  words: List<Word> = [],
  ids: Map<List<u8>, WordId> = Map(),
  pools: List<Members> = List.filled(pool_count, Members {}),
  declarations: List<Declaration> = [],
  // For each open scope, how many declarations came before it.
  scopes: List<Size> = [],
}
  claim @pools.size == pool_count

  // Each text has one id.
  claim every text, id in @ids { id < @words.size and @words[id].text == text }
  claim every id, word in @words { @ids.get(word.text) == id }

  // A position leads back to its word, and a recent word has one.
  claim every id, word in @words {
    every pool: Pool {
      if word.positions[Int(pool)] is some(at) { @pools[Int(pool)].members.get(at) == id }
    }
  }

  claim every pool: Pool {
    every id in @pools[Int(pool)].recent {
      id < @words.size and @words[id].positions[Int(pool)] is not none
    }
  }

  // A name is in the pool of its innermost declaration, and in no other scoped one.
  claim every id, word in @words { word.is_bound_to(innermost(@declarations, id)) }
  claim every pool: Pool {
    if pool.is_scoped {
      @pools[Int(pool)].members.size == count_in(@declarations, pool)
    }
  }

  claim every index, it in @declarations {
    it.word < @words.size
      and it.pool.is_scoped
      and @pools[Int(it.pool)].members.get(count_in(@declarations[..index], it.pool)) == it.word
      and is_same_slot(it.shadowed, innermost(@declarations[..index], it.word))
  }

  claim every index, start in @scopes {
    start <= @declarations.size and every earlier in 0..index { @scopes[earlier] <= start }
  }

// A declaration's pool, and its position there.
spec data Slot { pool: Pool, position: Int }

// The slot of the word's latest declaration, which is the one that a use refers to.
spec fn innermost(declarations: [Declaration], word: Int) -> Slot? {
  last = declarations.last() else return none
  earlier = declarations[..declarations.size - 1]
  if last.word != word { return innermost(earlier, word) }
  Slot { pool: last.pool, position: count_in(earlier, last.pool) }
}

spec fn count_in(declarations: [Declaration], pool: Pool) -> Int {
  declarations.count(it => it.pool == pool)
}

spec fn is_same_slot(stored: (Pool, u32)?, slot: Slot?) -> Bool {
  if stored is some((pool, position)) { slot == Slot { pool, position } } else { slot is none }
}

spec fn Word.is_bound_to(self, slot: Slot?) -> Bool {
  @binding == slot?.pool and every pool: Pool {
    if pool.is_scoped {
      if slot is some(it) and it.pool == pool {
        @positions[Int(pool)] == it.position
      } else {
        @positions[Int(pool)] is none
      }
    }
  }
}

pub spec fn Lexicon.has(self, pool: Pool, word: Int) -> Bool {
  0 <= word < @words.size and @words[word].positions[Int(pool)] is not none
}

// A scoped pool's words are never spelled out, so they have to be there already.
pub spec fn Lexicon.can_name(self, pool: Pool, text: [u8]) -> Bool {
  not pool.is_scoped or (@ids.get(text) is some(word) and @has(pool, word))
}

pub fn Lexicon.new() -> Lexicon {
  var lexicon = Lexicon {}
  for (pool, names) in [
    (Pool.builtin_value, builtin_values),
    (Pool.builtin_function, builtin_functions),
  ] {
    for name in names.words() { lexicon.declare(lexicon.intern(name), pool) }
  }

  lexicon
}

pub fn Lexicon.find(self, text: [u8]) -> WordId? { try @ids.get(text) }

pub fn Lexicon.intern(edit self, text: [u8]) -> WordId {
  claim result < @words.size and @words[result].text == text

  proof unknown_word_is_undeclared(@declarations, @words.size)
  if @find(text) is some(word) { return word }
  @ids[text] = @words.size
  @words.push(Word { text })
  @words.size - 1
}

pub fn Lexicon.text(self, word: WordId) -> [u8] { @words[word].text }

// Returns the pool of the declaration that a use of this name would refer to.
pub fn Lexicon.binding(self, word: WordId) -> Pool? {
  claim result == innermost(@declarations, word)?.pool
  claim if word < @words.size and result is some(pool) { pool.is_scoped and @has(pool, word) }

  proof innermost_is_declared(@declarations, word)
  @words[word].binding
}

pub fn Lexicon.position(self, pool: Pool, word: WordId) -> Size? {
  Int(try @words[word].positions[Int(pool)])
}

pub fn Lexicon.members(self, pool: Pool) -> [WordId] { @pools[Int(pool)].members }

pub fn Lexicon.recent(self, pool: Pool) -> [WordId] {
  claim every word in result { @has(pool, word) }

  @pools[Int(pool)].recent
}

// Records a use of the word, and adds it to the pool if it's new there.
pub fn Lexicon.touch(edit self, pool: Pool, word: WordId) {
  // Only a declaration adds to a scoped pool.
  proved require not pool.is_scoped or @has(pool, word)
  claim @declarations == old @declarations and @scopes == old @scopes
  claim @words.size == old @words.size and @words[word].text == (old @words)[word].text

  edit members = @pools[Int(pool)]
  edit position = @words[word].positions[Int(pool)]
  if position is none { position = members.add(word) }
  members.put_first(word)
}

// Returns the word's position.
fn Members.add(edit self, word: WordId) -> u32 {
  @members.push(word)
  u32(@members.size - 1)
}

fn Members.put_first(edit self, word: WordId) {
  claim @members == old @members
  claim every other in @recent { other == word or (old @recent).has(other) }

  if @recent.find(word) is some(at) { _ = @recent.remove(at) }
  @recent.truncate(max_recent - 1)
  @recent.insert(0, word)
}

// Takes the word out of scope, and returns where it was.
fn Word.hide(edit self, id: WordId, edit pools: [Members]) -> (Pool, u32)? {
  pool = try @binding.take()
  pools[Int(pool)].recent.retain(other => other != id)
  (pool, @positions[Int(pool)].take() else panic("a bound word is in its pool"))
}

// Brings a name into the innermost scope. It hides any earlier one, even in the same scope.
pub fn Lexicon.declare(edit self, word: WordId, pool: Pool) {
  require pool.is_scoped
  claim @declarations.last() is some(last) and last.word == word and last.pool == pool
  claim @declarations[..@declarations.size - 1] == old @declarations and @scopes == old @scopes

  proof innermost_is_declared(@declarations, word)
  @declarations.push(Declaration { word, pool, shadowed: @words[word].hide(word, edit @pools) })
  @words[word].binding = pool
  @words[word].positions[Int(pool)] = @pools[Int(pool)].add(word)
  @touch(pool, word)
}

pub fn Lexicon.open_scope(edit self) {
  claim @scopes == old @scopes + [@declarations.size] and @declarations == old @declarations

  @scopes.push(@declarations.size)
}

pub fn Lexicon.close_scope(edit self) {
  // Just the declarations that came before the scope was opened are left.
  claim old @scopes == @scopes + [@declarations.size]
  claim @declarations.is_prefix_of(old @declarations)

  start = @scopes.pop() else panic("the grammar closes only the scopes that it opens")
  while @declarations.size > start { @undo_declaration() }
}

// Takes back the latest declaration, and uncovers the one that it hid.
fn Lexicon.undo_declaration(edit self) {
  proved require @declarations.size > 0 and every start in @scopes { start < @declarations.size }
  claim @declarations == (old @declarations)[..old @declarations.size - 1]
    and @scopes == old @scopes

  Declaration { word, pool, shadowed } = @declarations.pop() else panic("there is one")
  proof innermost_is_declared(@declarations, word)
  proof earlier_positions_are_lower(@declarations)
  _ = @words[word].hide(word, edit @pools)
  _ = @pools[Int(pool)].members.pop()
  if shadowed is some((outer, position)) {
    @words[word].binding = outer
    @words[word].positions[Int(outer)] = position
    @touch(outer, word)
  }
}
