// Sums up the part of the tree that has been coded, as contexts for what comes next.
import ./channel { Guess, hash }
import ./grammar { Place, Rule }
import ./naming { Clues }
import ./spelling { Setting }
import ./tokens { Token }

// What's known about the statement that's being coded, or about the argument inside a bracket.
data Phrase {
  // Hashes of its tokens so far, with and without their words.
  exact: Int = 0,
  shape: Int = 0,
  // Which production the statement took, and where the grammar asked for the current expression.
  kind: Int = 0,
  site: Place = 0,
  // Its first word, such as the variable that's being set.
  subject: Int = 0,
  operator: Int = 0,
  operator_count: Size = 0,
}

// What's known inside one pair of brackets.
data Frame {
  // The bracket's place in the grammar, and the kind of statement that it's in.
  opening: Int = 0,
  // The word before the bracket, such as the function that's being called.
  owner: Int = 0,
  // How many statements or arguments have ended.
  index: Size = 0,
  current: Phrase = Phrase {},
  previous: Phrase = Phrase {},
}

pub type Trail {
  frame: Frame = Frame {},
  outer: List<Frame> = [],
  // The latest tokens and words, latest first.
  tokens: [Int; 4] = [0; 4],
  words: [Int; 2] = [0; 2],
  // A byte for each of the latest tokens, which leaves out their words.
  shapes: Int = 0,
}

pub fn Trail.new() -> Trail { Trail {} }

// Records the production that a rule took.
pub fn Trail.add_node(edit self, place: Place, rule: Rule, choice: Size) {
  edit phrase = @frame.current
  match rule {
    :declaration | :statement => {
      if phrase.kind != 0 { (@frame.previous, @frame.index) = (phrase, @frame.index + 1) }
      @frame.current = Phrase { kind: hash([Int(rule), choice]) }
    }
    :expression => (phrase.site, phrase.operator, phrase.operator_count) = (place, 0, 0)
    :operator => {
      phrase.operator = 1 + choice
      phrase.operator_count += 1
    }
    else => {}
  }
}

// Records a keyword or a symbol.
pub fn Trail.add_token(edit self, place: Place, token: Token) {
  if token.closes_bracket() {
    @words[0] = if token == :close_paren { @frame.owner } else { @words[0] }
    @frame = @outer.pop() else panic("the grammar pairs its brackets")
  }

  @add(Int(token), Int(token))
  if token == :comma {
    @frame = Frame {
      ..@frame,
      index: @frame.index + 1,
      current: Phrase {},
      previous: @frame.current,
    }
  } else if token.opens_bracket() {
    @outer.push(@frame)
    owner = if token == :open_brace { @frame.current.subject } else { @words[0] }
    @frame = Frame { opening: hash([place, @frame.current.kind]), owner }
  }
}

// Records a name or a literal. `class` is a small number for the kind of thing that it is.
pub fn Trail.add_word(edit self, class: Size, word: Size) {
  exact = hash([word])
  @add(Token.all.size + class, exact)
  @words = [exact, @words[0]]
  if @frame.current.subject == 0 { @frame.current.subject = exact }
}

fn Trail.add(edit self, shape: Int, exact: Int) {
  @tokens.copy_items(0, 1, @tokens.size - 1)
  @tokens[0] = exact
  @shapes = (@shapes <<% 8) | shape
  edit phrase = @frame.current
  (phrase.exact, phrase.shape) = (hash([phrase.exact, exact]), hash([phrase.shape, shape]))
}

// Where a node stands: its place in its production, and what that's a part of.
fn Trail.site(self, place: Place) -> Int {
  hash([place, @frame.current.site, @frame.current.kind, @frame.current.operator])
}

// Keys to find an earlier stretch by: one with the same words, and one that only has the same
// shape.
pub fn Trail.repeat_keys(self) -> [Int; 2] {
  [hash(@tokens), hash([@frame.current.shape, @frame.previous.shape])]
}

// Contexts for which production a rule takes.
pub fn Trail.node_contexts(self, place: Place) -> [Int; 9] {
  Frame { opening, owner, index, current, previous } = @frame
  site = @site(place)
  [
    hash([place, @shapes & 0xff]),
    hash([site, opening, min(current.operator_count, 3)]),
    hash([place, @tokens[0], @words[0]]),
    hash([place, owner, opening, index, current.shape]),
    hash([place, owner, index]),
    hash([site, @shapes & 0xff_ffff]),
    hash([place, current.exact, owner, index]),
    hash([place, current.shape, previous.shape]),
    hash([site, opening, min(index, 6), previous.kind, min(@outer.size, 5)]),
  ]
}

pub fn Trail.clues(self, place: Place, guesses: [Guess; 2]) -> Clues {
  Frame { opening, owner, index, .. } = @frame
  site = @site(place)
  argument = hash([site, owner, index, opening])
  Clues {
    site,
    contexts: [
      hash([place, hash(@tokens[..3]), @words[1]]),
      hash([place, @tokens[0], @words[0]]),
      argument,
      // Where copied code has renamed a word, it's likely to do so again.
      guesses[1].answer,
      site,
    ],
    guesses,
    setting: Setting { broad: site, narrow: hash([argument, @words[0]]) },
  }
}

// What the gap before the token at `place` can be predicted from.
pub fn Trail.gap_setting(self, place: Place) -> Setting {
  Frame { opening, current, previous, .. } = @frame
  Setting {
    broad: hash([place, opening, if current.shape == 0 { previous.kind } else { 0 }]),
    narrow: hash([place, current.kind, hash(@tokens)]),
  }
}
