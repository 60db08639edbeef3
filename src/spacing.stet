// The model for the gaps between tokens. It lays the source out as it goes, since most spacing
// follows from the columns of what came before.
import ./arithmetic { Garbled }
import ./channel { Channel, Mixer, Question, hash }
import ./ledger { Part }
import ./lexer
import ./spelling { Setting, Speller }
import ./tokens { Token }

// A gap is a series of these. The rest of a comment is spelled out after its opening. The `other`
// pieces are the kind of blank or line break that the file wasn't using, and it's taken to go on
// using that.
type Piece =
  | end
  | blank
  | line_break
  | line_comment
  | other_blank
  | other_line_break
  | block_comment
  | carriage_return
  | byte_order_mark

fn Piece.is_comment(self) -> Bool { self is :line_comment | :block_comment }

// How the file has been laid out lately. `step` is how much further a block is indented.
data Habits { has_crlf: Bool = false, indents_with_tabs: Bool = false, step: Int = 4 }

// The part of a gap that has been coded. `run` is how many times the last piece has come in a row.
data Progress { last: Piece = :end, run: Size = 0, lines: Size = 0, comments: Size = 0 }

fn Progress.add(edit self, piece: Piece) {
  @run = if piece == @last { @run + 1 } else { 1 }
  @last = piece
  @lines += Int(piece == :line_break)
  @comments += Int(piece.is_comment())
}

fn Progress.summary(self) -> Int { hash([Int(@last), min(@lines, 3), min(@comments, 2)]) }

// An open bracket, its column, and the indentation of its line. `last_break` sums up the latest gap
// directly inside it that had a new line.
data Bracket { token: Token, column: Size, indentation: Size, last_break: Int = 0 }

// Columns count bytes here.
pub type Page {
  pub readonly text: List<u8> = [],
  // A hash of the latest comment.
  last_comment: Int = 0,
  pub readonly max_size: Size,
  mixer: Mixer = Mixer.new("spacing", 2 * Piece.all.size),
  habits: Habits = Habits {},
  line_start: Size = 0,
  is_indenting: Bool = true,
  // The indentation of the last line that had anything on it.
  indentation: Size = 0,
  previous: Token = :end_of_file,
  brackets: List<Bracket> = [Bracket { token: :end_of_file, column: 0, indentation: 0 }],
  // Where the last trailing comment, and the last of each token, began. People line those up.
  comment_column: Size = 0,
  token_columns: List<Size> = List.filled(Token.all.size, 0),
  // A summary of the last gap between each pair of tokens.
  last_gaps: List<Int> = List.filled(Token.all.size * Token.all.size, 0),
}
  claim @text.size <= @max_size

pub fn Page.new(max_size: Size) -> Page { Page { max_size } }

// Clears the page, but keeps what has been learned.
pub fn Page.start_again(edit self, max_size: Size) { self = Page { max_size, mixer: @mixer } }

// How many more bytes the page may take.
pub fn Page.room(self) -> Size { @max_size - @text.size }

fn Page.column(self) -> Size { @text.size - @line_start }
fn Page.bracket(self) -> edit Bracket { @brackets[@brackets.size - 1] }

fn Page.text_of(self, piece: Piece) -> Str {
  from constants

  has_tabs = @is_indenting and @habits.indents_with_tabs
  match piece {
    :end => ""
    :blank | :other_blank => if has_tabs == (piece == :blank) { "\t" } else { " " }
    :line_break | :other_line_break => if @habits.has_crlf == (piece == :line_break) {
      "\r\n"
    } else {
      "\n"
    }
    :line_comment => "//"
    :block_comment => "/*"
    :carriage_return => "\r"
    :byte_order_mark => "\u{feff}"
  }
}

// Returns the piece that `gap` begins with.
fn Page.first_piece(self, gap: [u8]) -> Piece {
  proved require lexer.is_gap(gap)
  claim never panics
  claim gap.starts_with(@text_of(result)) and (result == :end) == gap.is_empty()
  claim if result.is_comment() {
    lexer.comment_size(gap) is some(size) and lexer.is_gap(gap[size..])
  } else {
    lexer.is_gap(gap[@text_of(result).size..])
  }

  if gap.is_empty() { return :end }
  Piece.all[1..].first_where(piece => gap.starts_with(@text_of(piece)))
    else panic("the lexer leaves only spacing and comments in a gap")
}

// Notes a change of habit, and returns what the piece is called from now on.
fn Page.adopt(edit self, piece: Piece) -> Piece {
  match piece {
    :other_line_break => {
      @habits.has_crlf = not @habits.has_crlf
      :line_break
    }
    :other_blank if @is_indenting => {
      @habits.indents_with_tabs = not @habits.indents_with_tabs
      :blank
    }
    else => piece
  }
}

// Codes the gap before the token `next`, and adds it to the page.
pub fn Page.code_gap(
  edit self,
  edit channel: Channel,
  edit speller: Speller,
  next: Token,
  setting: Setting,
  actual: [u8]?,
) {
  proved require channel.is_writing() == (actual is not none)
  proved require if actual is some(gap) { lexer.is_gap(gap) and gap.size <= @room() }

  claim channel.is_writing() == old channel.is_writing()
  claim @max_size == old @max_size
  claim if actual is some(gap) { succeeds and @text == old @text + gap }

  start = @text.size
  pair = Int(@previous) * Token.all.size + Int(next)
  var progress = Progress {}
  loop {
    invariant channel.is_writing() == old channel.is_writing()
    invariant if actual is some(gap) {
      start <= @text.size <= start + gap.size
        and @text == old @text + gap[..@text.size - start]
        and lexer.is_gap(gap[@text.size - start..])
    }

    rest = actual.map(gap => gap[@text.size - start..])
    contexts = @contexts(next, progress, @last_gaps[pair], setting)
    question = Question {
      part: :spacing,
      kind: 2 * Int(progress.last) + Int(@is_indenting),
      contexts,
    }

    choice = rest.map(it => Int(@first_piece(it)))
    piece = Piece.all[channel.code_choice(edit @mixer, question, Piece.all.size, choice)]
    if piece == :end { break }

    if piece.is_comment() {
      comment_setting = Setting {
        broad: hash([Int(piece), Int(@is_indenting), min(progress.comments, 1)]),
        narrow: hash([
          Int(piece),
          setting.narrow,
          if progress.comments > 0 { @last_comment } else { 0 },
        ]),
      }

      @code_comment(edit channel, edit speller, piece, comment_setting, rest)
    } else {
      @write(edit channel, :spacing, @text_of(piece))
    }

    progress.add(@adopt(piece))
  }

  @last_gaps[pair] = hash([progress.summary(), if progress.lines == 0 { progress.run } else { 0 }])
  if progress.lines > 0 { @bracket().last_break = progress.summary() }
  if progress.lines > 0 and @previous == :open_brace and @column() > @bracket().indentation {
    @habits.step = @column() - @bracket().indentation
  }
}

// Says how the current column compares with the enclosing line's indentation, and with one step
// further.
fn Page.indentation_so_far(self) -> Int {
  extra = @column() - @bracket().indentation
  if extra <= 0 { extra.sign() } else { max(extra - @habits.step + 2, 1) }
}

// Each context catches one habit of layout. Their values and their order are part of the format.
fn Page.contexts(
  self,
  next: Token,
  progress: Progress,
  last_gap: Int,
  setting: Setting,
) -> [Int; 8] {
  bracket = @bracket()
  column = @column()

  // `shape` sums up the gap so far, and `here` adds how far its indentation or its run has got.
  shape = hash([progress.summary(), Int(@is_indenting)])
  offset = if @is_indenting { @indentation_so_far() } else { progress.run }
  here = hash([shape, offset])
  pair = hash([Int(@previous), Int(next)])
  [
    // What's inside a bracket is indented, but the bracket that closes it isn't.
    hash([here, Int(next.closes_bracket()), Int(bracket.token)]),
    // Two tokens are spaced as they were the last time.
    hash([here, pair, last_gap]),
    // Spacing follows the grammar and the depth, as blank lines between declarations do.
    hash([here, Int(@previous), setting.broad, min(@brackets.size, 3)]),
    // If a line was broken inside this bracket, the next item is likely to start one too.
    hash([here, pair, bracket.last_break]),
    // A line is wrapped once it's long.
    hash([here, Int(@previous), column / 8]),
    // A line is indented by some amount from the one before.
    hash([shape, pair, if @is_indenting { column - @indentation } else { progress.run }]),
    // A new line lines up with the open bracket, and a trailing comment with the last one.
    hash([
      shape,
      Int(bracket.token),
      (column - if @is_indenting { bracket.column } else { @comment_column }).clamp(-2, 2),
      Int(@previous),
    ]),
    // A token lines up with the last of its kind, as in a column of `=`.
    hash([
      shape,
      Int(next),
      (column - @token_columns[Int(next)]).sign(),
      min(progress.run, 2),
      last_gap,
    ]),
  ]
}

// `rest` is the gap from the start of the comment on.
fn Page.code_comment(
  edit self,
  edit channel: Channel,
  edit speller: Speller,
  opening: Piece,
  setting: Setting,
  rest: [u8]?,
) {
  proved require channel.is_writing() == (rest is not none)
  proved require if rest is some(gap) {
    gap.starts_with(@text_of(opening))
      and opening.is_comment()
      and lexer.comment_size(gap) is some(size)
      and size <= @room()
  }

  claim channel.is_writing() == old channel.is_writing()
  claim @max_size == old @max_size
  claim if rest is some(gap) and lexer.comment_size(gap) is some(size) {
    succeeds and @text == old @text + gap[..size]
  }

  actual = rest.map(
    it => it[@text_of(opening).size..lexer.comment_size(it) else panic("the lexer saw it close")]
  )
  if not @is_indenting { @comment_column = @column() }
  @write(edit channel, :comments, @text_of(opening))
  body = speller.code(edit channel, :comment, setting, @room(), actual)
  @write(edit channel, :comments, body)
  @last_comment = 0
  for byte in body { @last_comment = hash([@last_comment, byte]) }
}

pub fn Page.add_token(edit self, edit channel: Channel, token: Token, part: Part, text: [u8]) {
  claim channel.is_writing() == old channel.is_writing()
  claim @max_size == old @max_size
  claim if text.size <= old @room() { succeeds and @text == old @text + text }

  column = @column()
  @write(edit channel, part, text)
  @token_columns[Int(token)] = column
  @previous = token
  if token.opens_bracket() {
    @brackets.push(Bracket { token, column, indentation: @indentation })
  }

  if token.closes_bracket() {
    // A block is indented from the start of its statement, even if its condition took more lines.
    @indentation = @bracket().indentation
    @brackets.truncate(@brackets.size - 1)
  }
}

fn Page.write(edit self, edit channel: Channel, part: Part, text: [u8]) {
  if text.size > @room() { fail Garbled {} }
  if @is_indenting and part != :spacing { (@is_indenting, @indentation) = (false, @column()) }
  if text.find_last('\n') is some(at) {
    (@line_start, @is_indenting) = (@text.size + at + 1, part == :spacing)
  }

  @text.extend(text)
  channel.ledger.add_source(part, text.size)
}
