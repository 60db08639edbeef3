// Codes a syntax tree, node by node, with the gap before each token. One walk does both directions.
import ./arithmetic { Coder, Garbled }
import ./channel { Channel, Mixer, Question }
import ./grammar { Action, Place, Role, Rule, Walk }
import ./ledger { Ledger, Part }
import ./lexer
import ./lexicon { Pool, WordId }
import ./naming { Namer }
import ./parser { Progress, Tree }
import ./repeats { Repeats }
import ./spacing { Page }
import ./spelling { Speller }
import ./tokens { Token }
import ./trail { Trail }
import ./versions { Version }

pub data Coded { source: List<u8>, bytes: List<u8>, ledger: Ledger }

pub fn encode(tree: Tree, take ledger: Ledger = Ledger.new()) -> Coded {
  proved require tree.is_complete()

  // The encoder rebuilds the source from the decisions that it writes, just as a decoder will.
  claim result.source == tree.source

  run(Coder.encoder(), ledger, versions.latest, tree.source.size, tree) catch Garbled(_) {
    panic("only a decoder fails")
  }
}

// Fails unless `bytes` are the whole of a source of this size.
pub fn decode(version: Version, bytes: [u8], source_size: Size) -> Coded fails Garbled {
  claim if succeeds { result.source.size == source_size }

  run(Coder.decoder(bytes), Ledger.new(), version, source_size, none)
}

fn run(
  take coder: Coder,
  take ledger: Ledger,
  version: Version,
  source_size: Size,
  actual: read Tree?,
) -> Coded {
  proved require coder.is_writing() == (actual is not none)
  proved require if actual is some(tree) { tree.is_complete() and tree.source.size == source_size }

  claim if actual is some(tree) { succeeds and result.source == tree.source }
  claim if succeeds { result.source.size == source_size }

  var codec = primed(counter_count(source_size), version)
  (codec.channel.coder, codec.channel.ledger) = (coder, ledger)
  codec.page.start_again(source_size)
  codec.trail = Trail.new()
  codec.code_tree(actual)
  if codec.page.room() > 0 { fail Garbled {} }
  Coded {
    source: codec.page.text,
    ledger: codec.channel.ledger,
    bytes: codec.channel.coder.finish(),
  }
}

// An entry is too short to teach the models much, so both sides start by learning from a sample
// team.
// The sample is part of the format: changing a byte of it makes existing archives unreadable.
pub const primer: [u8] = embed "primer.kick"

fn primed(counters: Size, version: Version) -> Codec {
  var codec = Codec {
    channel: Channel.new(Coder.encoder(), counters, version),
    page: Page.new(primer.size),
  }

  codec.code_tree(parser.parse(primer)) catch _ { panic("the primer is a valid team") }
  codec
}

// There are enough that few contexts collide, up to 64 MB of them.
fn counter_count(source_size: Size) -> Size {
  1 << (u64(source_size).bit_width() + 6).clamp(20, 24)
}

type Codec {
  channel: Channel,
  page: Page,
  trail: Trail = Trail.new(),
  namer: Namer = Namer.new(),
  speller: Speller = Speller.new(),
  repeats: Repeats = Repeats.new(),
  mixer: Mixer = Mixer.new("choice", Rule.all.size + 1),
  // The name that was last declared, and the pool that it will be in once it's in scope.
  declared: (WordId, Pool)? = none,
}

// A token's text, and the gap before it.
data Leaf { gap: [u8], text: [u8] }

spec fn Codec.is_like(self, before: Codec) -> Bool {
  @channel.is_writing() == before.channel.is_writing() and @page.max_size == before.page.max_size
}

// A decoder is given nothing, and an encoder a leaf that there's room for.
spec fn Codec.can_code(self, actual: Leaf?) -> Bool {
  leaf = actual else return not @channel.is_writing()
  @channel.is_writing()
    and lexer.is_gap(leaf.gap)
    and leaf.gap.size + leaf.text.size <= @page.room()
}

fn leaf_at(tree: Tree, index: Size) -> Leaf {
  lexeme = tree.leaves[index]
  gap_start = if index == 0 { 0 } else { tree.leaves[index - 1].end }
  Leaf { gap: tree.source[gap_start..lexeme.start], text: tree.source[lexeme.start..lexeme.end] }
}

fn Codec.code_tree(edit self, actual: read Tree?) {
  proved require @channel.is_writing() == (actual is not none)
  proved require if actual is some(tree) {
    tree.is_complete() and @page.text.is_empty() and @page.max_size == tree.source.size
  }

  claim @is_like(old self)
  claim if actual is some(tree) { succeeds and @page.text == tree.source }

  var walk = Walk.new(), nodes = 0, leaves = 0
  spec var steps = 0
  while walk.next() is some((place, step)) {
    invariant @is_like(old self) and steps >= 0
    invariant if actual is some(tree) {
      parser.progress(tree.choices, tree.leaves, steps)
          == Progress { remaining: walk.remaining(), nodes, leaves }
        and @page.text == tree.source[..parser.gap_start(tree.leaves, leaves)]
    }

    proof if actual is some(tree) {
      tree.walk_goes_on(steps)
      if leaves < tree.leaves.size {
        lexer.skipped_text_is_a_gap(tree.source, parser.gap_start(tree.leaves, leaves))
      }
    }

    spec steps += 1
    match step {
      :rule(rule) => {
        walk.expand(rule, @code_node(place, rule, actual.map(tree => Int(tree.choices[nodes]))))
        nodes += 1
      }
      :token(token) => {
        @code_token(place, token, actual.map(tree => leaf_at(tree, leaves)))
        leaves += 1
      }
      :identifier(role) => {
        @code_name(place, role, actual.map(tree => leaf_at(tree, leaves)))
        leaves += 1
      }
      :action(action) => @act(action)
    }
  }

  proof if actual is some(tree) { tree.walk_goes_on(steps) }
}

fn Codec.code_node(edit self, place: Place, rule: Rule, actual: Int?) -> Size {
  proved require if @channel.is_writing() {
    actual is some(it) and 0 <= it < rule.production_count()
  }

  claim @is_like(old self) and @page.text == old @page.text
  claim if @channel.is_writing() { succeeds and result == actual }

  count = rule.production_count()
  choice = if count == 1 { 0 } else { @code_choice(place, :syntax, Int(rule), count, actual) }
  @trail.add_node(place, rule, choice)
  choice
}

// Repeats guesses an answer only from an earlier one to the same question. Where a name is used,
// one place asks both for a choice of pool and for the word, so each place has two numbers.
fn choice_question(place: Place) -> u32 { u32(2 * place) }
fn word_question(place: Place) -> u32 { u32(2 * place + 1) }

fn Codec.code_choice(
  edit self,
  place: Place,
  part: Part,
  kind: Size,
  count: Size,
  actual: Int?,
) -> Size {
  proved require if @channel.is_writing() { actual is some(it) and 0 <= it < count }

  contexts = @trail.node_contexts(place)
  @channel.prefetch(@mixer, contexts)
  guesses = @repeats.ask(choice_question(place), @trail.repeat_keys())
  choice =
    @channel.code_choice(edit @mixer, Question { part, kind, contexts, guesses }, count, actual)
  @repeats.tell(u32(choice))
  choice
}

fn Codec.code_gap(edit self, place: Place, next: Token, actual: Leaf?) {
  proved require @can_code(actual)

  @page.code_gap(edit @channel, edit @speller, next, @trail.gap_setting(place), actual?.gap)
}

fn Codec.code_token(edit self, place: Place, token: Token, actual: Leaf?) {
  proved require @can_code(actual)
  proved require if actual is some(leaf) {
    token != :identifier and lexer.is_spelling(token, leaf.text)
  }

  claim @is_like(old self)
  claim if actual is some(leaf) {
    succeeds and @page.text == old @page.text + leaf.gap + leaf.text
  }

  @code_gap(place, token, actual)
  match token {
    :end_of_file => {}
    :number => _ = @code_word(place, token, :number, actual)
    :string => _ = @code_word(place, token, :string, actual)
    else => {
      @page.add_token(edit @channel, token, :syntax, token.text)
      @trail.add_token(place, token)
    }
  }
}

// The pool that a name is chosen from, unless it's a use, and the one that it's declared into.
table pools_for(role: Role) -> (Pool?, Pool?) {
  :use                             => (none, none)
  :field                           => (:field, none)
  :event                           => (:label, none)
  :local or :parameter or :counter => (:variable_name, :local)
  :state                           => (:variable_name, :state)
  :constant                        => (:constant_name, :constant)
  :function                        => (:undeclared, :function)
  :player                          => (:label, :constant)
}

fn Codec.code_name(edit self, place: Place, role: Role, actual: Leaf?) {
  proved require @can_code(actual)
  claim @is_like(old self)
  claim if actual is some(leaf) {
    succeeds and @page.text == old @page.text + leaf.gap + leaf.text
  }

  @code_gap(place, :identifier, actual)
  (source_pool, scope_pool) = pools_for(role)
  pool = source_pool else @code_binding(place, actual)
  word = @code_word(place, :identifier, pool, actual)
  if scope_pool is some(target) { @declared = (word, target) }
}

// Codes what kind of declaration a use refers to. Those pools come first, and `undeclared` ends
// them.
fn Codec.code_binding(edit self, place: Place, actual: Leaf?) -> Pool {
  proved require if @channel.is_writing() { actual is not none }

  choice = actual.map(leaf => Int(@pool_of_use(leaf.text)))
  Pool.all[@code_choice(place, :names, Rule.all.size, Int(Pool.undeclared) + 1, choice)]
}

fn Codec.pool_of_use(self, name: [u8]) -> Pool {
  claim (result == :undeclared or result.is_scoped) and @namer.lexicon.can_name(result, name)

  word = @namer.lexicon.find(name) else return :undeclared
  @namer.lexicon.binding(word) else :undeclared
}

fn Codec.code_word(edit self, place: Place, token: Token, pool: Pool, actual: Leaf?) -> WordId {
  proved require if @channel.is_writing() {
    actual is some(leaf)
      and leaf.text.size <= @page.room()
      and @namer.lexicon.can_name(pool, leaf.text)
  }

  claim @is_like(old self)
  claim if @channel.is_writing() and actual is some(leaf) {
    succeeds and @page.text == old @page.text + leaf.text
  }

  guesses = @repeats.ask(word_question(place), @trail.repeat_keys())
  clues = @trail.clues(place, guesses)
  word = @namer.code(edit @channel, edit @speller, pool, clues, @page.room(), actual?.text)
  @repeats.tell(u32(word))
  part: Part = if token == :identifier { :names } else { :literals }
  @page.add_token(edit @channel, token, part, @namer.lexicon.text(word))
  @trail.add_word(Int(pool), word)
  word
}

fn Codec.act(edit self, action: Action) {
  match action {
    :open => @namer.lexicon.open_scope()
    :close => @namer.lexicon.close_scope()
    :bind => {
      (word, pool) = @declared.take() else panic("the grammar binds only what it has declared")
      @namer.declare(word, pool)
    }
  }
}
