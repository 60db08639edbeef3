// Finds the things that an entrant could cut: the declarations and the comments.
import ./cutting
import ./lexer
import ./parser { Tree }
import ./spans { Span, span_of }
import ./tokens { Token }
import ./usage { Usage, Use }

// An item with no declaration is a comment, or a run of `//` comments.
pub data Item { span: Span, declaration: Declaration? = none }

// `player` is the name of the innermost player around it.
pub data Declaration { keyword: Token, name: Span?, player: Span?, is_unused: Bool = false }

// Returns the declarations of the file and of its players, in the order that they start.
pub fn declarations(tree: Tree) -> List<Item> {
  var found = List<Item>(), unfinished = List<Size>()
  tree.visit((step, next) => {
    if step == :rule(:declaration) {
      keyword = tree.leaves[next]
      name = if keyword.token == :team_word { none } else { span_of(tree.leaves[next + 1]) }
      player = if unfinished.last() is some(outer) { found[outer].declaration?.name } else { none }
      unfinished.push(found.size)
      found.push(Item {
        span: span_of(keyword),
        declaration: Declaration { keyword: keyword.token, name, player },
      })
    }

    // The grammar asks for more declarations after each one, and at the start of a file or a
    // player.
    if step == :rule(:declarations) and next > 0 and tree.leaves[next - 1].token != :open_brace {
      finished = unfinished.pop() else panic("a declaration has just ended")
      found[finished].span.end = tree.leaves[next - 1].end
    }
  })

  mark_unused(edit found, usage.find_uses(tree), tree.source)
  found
}

// Whether it's a `fn`, `const` or `let` that none of these names, outside it, could mean.
spec fn Item.is_unused_by(self, uses: [Use], source: [u8]) -> Bool {
  @declaration
      is some(Declaration { keyword: :fn_word | :const_word | :let_word, name: some(name), .. })
    and not any use in uses { use.is_outside(@span) and use.could_mean(name, source) }
}

fn mark_unused(edit found: [Item], uses: [Use], source: [u8]) {
  claim every item in found { item.is_unused() == item.is_unused_by(uses, source) }

  summary = Usage.new(uses, source)
  for edit item in found {
    if edit item.declaration is some(it) {
      it.is_unused = it.keyword is :fn_word | :const_word | :let_word
        and it.name is some(name)
        and not summary.needs(item.span, name, source)
    }
  }
}

pub fn Item.is_unused(self) -> Bool { @declaration is some(it) and it.is_unused }

// Returns the comments in order. `//` comments that stand alone on consecutive lines are one item.
pub fn comments(tree: Tree) -> List<Item> {
  var found = List<Item>(), at = 0
  for leaf in tree.leaves {
    var can_join = false
    while tree.source[at..leaf.start].find('/') is some(distance) {
      start = at + distance
      end = start + (lexer.comment_size(tree.source[start..]) else panic("the lexer saw it close"))
      is_alone = tree.source[start..].starts_with("//") and cutting.begins_line(tree.source, start)
      if can_join and is_alone and tree.source[at..start].count(byte => byte == '\n') == 1 {
        found[found.size - 1].span.end = end
      } else {
        found.push(Item { span: Span { start, end } })
      }

      (at, can_join) = (end, is_alone)
    }

    at = leaf.end
  }

  found
}

pub fn Item.label(self, source: [u8]) -> Text {
  declaration = @declaration else return excerpt(@span.text(source))
  var label = if declaration.is_unused { "unused " } else { "" }
  label.add(declaration.keyword.text)
  if declaration.name is some(name) { label.add(" {name.text(source).utf8_lossy()}") }
  if declaration.player is some(player) { label.add(" in {player.text(source).utf8_lossy()}") }
  label
}

const excerpt_chars = 40

// Returns the start of a comment, on one line, with nothing that could upset a terminal.
fn excerpt(comment: [u8]) -> Text {
  var shown = "", at = 0
  for _ in 0..excerpt_chars {
    if at == comment.size { break }
    if lexer.spacing_bytes.has(comment[at]) {
      shown.push(' ')
      at = comment.skip(at, lexer.spacing_bytes)
    } else {
      (char, size) = comment.decode_char(at) else ('?', 1)
      shown.push_char(if Int(char) is 0..=0x1f | 0x7f..=0x9f { '?' } else { char })
      at += size
    }
  }

  shown
}
