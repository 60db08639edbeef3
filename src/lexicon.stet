// Every name and literal that has been seen, and which names are in scope.

pub type WordId = Size

// A set of words that the coder can choose from. A name that's in scope is in exactly one of the
// scoped pools, which is that of its innermost declaration. The other pools only grow.
pub table Pool     | is_scoped: Bool {
  local            | true
  builtin_value    | true
  builtin_function | true
  constant         | true
  function         | true
  state            | true
  // Names that were used with no declaration, and names of functions, which may be called before
  // theirs.
  undeclared       | false
  variable_name    | false
  constant_name    | false
  label            | false
  field            | false
  number           | false
  string           | false
}

const pool_count = Pool.all.size

// The names that the contest provides. They're in a scope around the whole program.
const builtin_values = "me ball teammates opponents their_goal our_goal our_side pitch clock score"
const builtin_functions = """
  distance vec move_to min max abs clamp len length normalize dot lerp sqrt sin cos angle_to random
  push nearest turn_to dribble pass_to shoot kick tackle mark catch_ball say
  """

data Word {
  text: List<u8>,
  // The pool of the declaration that's in scope.
  binding: Pool? = none,
  // Where it is among each pool's members.
  positions: [u32?; pool_count] = [none; pool_count],
}

// `recent` has the members that were used last, latest first. `members` includes any that are
// shadowed.
data Members { members: List<WordId> = [], recent: List<WordId> = [] }
const max_recent = 24

// `shadowed` is the declaration that this one hides, as its pool and its position there.
data Declaration { word: WordId, pool: Pool, shadowed: (Pool, u32)? }

pub type Lexicon {
  words: List<Word> = [],
  ids: Map<List<u8>, WordId> = Map(),
  pools: List<Members> = List.filled(pool_count, Members {}),
  declarations: List<Declaration> = [],
  // For each open scope, how many declarations came before it.
  scopes: List<Size> = [],
}

pub fn Lexicon.new() -> Lexicon {
  var lexicon = Lexicon {}
  for (pool, names) in [
    (Pool.builtin_value, builtin_values),
    (Pool.builtin_function, builtin_functions),
  ] {
    for name in names.words() { lexicon.declare(lexicon.intern(name), pool) }
  }

  lexicon
}

pub fn Lexicon.find(self, text: [u8]) -> WordId? { try @ids.get(text) }

pub fn Lexicon.intern(edit self, text: [u8]) -> WordId {
  if @find(text) is some(word) { return word }
  @ids[text] = @words.size
  @words.push(Word { text })
  @words.size - 1
}

pub fn Lexicon.text(self, word: WordId) -> [u8] { @words[word].text }

// Returns the pool of the declaration that a use of this name would refer to.
pub fn Lexicon.binding(self, word: WordId) -> Pool? { @words[word].binding }

pub fn Lexicon.position(self, pool: Pool, word: WordId) -> Size? {
  Int(try @words[word].positions[Int(pool)])
}

pub fn Lexicon.members(self, pool: Pool) -> [WordId] { @pools[Int(pool)].members }
pub fn Lexicon.recent(self, pool: Pool) -> [WordId] { @pools[Int(pool)].recent }

// Records a use of the word, and adds it to the pool if it's new there.
pub fn Lexicon.touch(edit self, pool: Pool, word: WordId) {
  if @position(pool, word) is none { @add_member(pool, word) }
  edit recent = @pools[Int(pool)].recent
  if recent.find(word) is some(at) { _ = recent.remove(at) }
  recent.truncate(max_recent - 1)
  recent.insert(0, word)
}

fn Lexicon.add_member(edit self, pool: Pool, word: WordId) {
  @words[word].positions[Int(pool)] = u32(@members(pool).size)
  @pools[Int(pool)].members.push(word)
}

// Takes the word out of scope, and returns where it was.
fn Lexicon.hide(edit self, word: WordId) -> (Pool, u32)? {
  pool = try @words[word].binding.take()
  @pools[Int(pool)].recent.retain(other => other != word)
  (pool, @words[word].positions[Int(pool)].take() else panic("a bound word is in its pool"))
}

// Brings a name into the innermost scope. It hides any earlier one, even in the same scope.
pub fn Lexicon.declare(edit self, word: WordId, pool: Pool) {
  require pool.is_scoped

  @declarations.push(Declaration { word, pool, shadowed: @hide(word) })
  @words[word].binding = pool
  @touch(pool, word)
}

pub fn Lexicon.open_scope(edit self) { @scopes.push(@declarations.size) }

pub fn Lexicon.close_scope(edit self) {
  start = @scopes.pop() else panic("the grammar closes only the scopes that it opens")
  for Declaration { word, pool, shadowed } in reverse @declarations.split_off(start) {
    _ = @hide(word)
    _ = @pools[Int(pool)].members.pop()
    if shadowed is some((outer, position)) {
      @words[word].binding = outer
      @words[word].positions[Int(outer)] = position
      @touch(outer, word)
    }
  }
}
