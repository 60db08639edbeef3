// Works out what each name refers to, and so which declarations nothing needs.
import ./grammar { Action, Role }
import ./lexicon { Lexicon }
import ./parser { Tree }
import ./spans { Span, span_of }

// A name that's read, called or assigned to. `declared_at` is where the name that it refers to
// starts, if the source has one in scope. So a built-in name counts as undeclared.
pub data Use { name: Span, declared_at: Size? }

// The point of the walk at which a name comes into scope: the grammar's `@bind`, or the `@close`
// that leaves this many scopes open.
type Cue = bind | close(depth: Size)

// A name that has been declared, but isn't in scope yet.
data Waiting { name: Span, cue: Cue }

// The names in scope all go in one pool, and `starts` has where each of its members was declared.
type Scopes {
  names: Lexicon = Lexicon.new(),
  starts: List<Size> = [],
  depth: Size = 0,
  // The innermost declaration is last.
  waiting: List<Waiting> = [],
}

fn Scopes.declare(edit self, name: Span, role: Role) {
  // A player isn't in scope until its body ends, though the grammar binds it before that begins.
  @waiting.push(Waiting { name, cue: if role == :player { :close(@depth) } else { :bind } })
}

fn Scopes.act(edit self, action: Action, source: [u8]) {
  match action {
    :open => {
      @names.open_scope()
      @depth += 1
    }
    :close => {
      @names.close_scope()
      @starts.truncate(@names.members(:local).size)
      @depth -= 1
      @reach(:close(@depth), source)
    }
    :bind => @reach(:bind, source)
  }
}

// Brings the innermost waiting name into scope, if this is its cue.
fn Scopes.reach(edit self, cue: Cue, source: [u8]) {
  if @waiting.last() is some(innermost) and innermost.cue == cue {
    @names.declare(@names.intern(innermost.name.text(source)), :local)
    @starts.push(innermost.name.start)
    _ = @waiting.pop()
  }
}

fn Scopes.resolve(edit self, name: Span, source: [u8]) -> Use {
  position = @names.position(:local, @names.intern(name.text(source)))
  Use { name, declared_at: position.map(it => @starts[it]) }
}

pub fn find_uses(tree: Tree) -> List<Use> {
  var uses = List<Use>(), scopes = Scopes {}
  tree.visit((step, next) => match step {
    :identifier(:use) => uses.push(scopes.resolve(span_of(tree.leaves[next]), tree.source))
    :identifier(:field | :event) | :token(_) | :rule(_) => {}
    :identifier(role) => scopes.declare(span_of(tree.leaves[next]), role)
    :action(action) => scopes.act(action, tree.source)
  })

  uses
}

type Referent = declared(at: Size) | undeclared(spelling: List<u8>)

fn Use.referent(self, source: [u8]) -> Referent {
  if @declared_at is some(at) { :declared(at) } else { :undeclared(@name.text(source)) }
}

// For each thing that's referred to, the stretch from its first use to its last.
pub type Usage { reaches: Map<Referent, Span> }

pub spec fn Use.is_outside(self, span: Span) -> Bool {
  @name.start < span.start or @name.end > span.end
}

spec fn spelling(name: Span, source: [u8]) -> [u8]? { source.slice(name.start, name.end) }

// Whether it refers to the name that's declared there, or is undeclared and spelled like it.
pub spec fn Use.could_mean(self, declared: Span, source: [u8]) -> Bool {
  if @declared_at is some(at) {
    at == declared.start
  } else {
    spelling(@name, source) == spelling(declared, source)
  }
}

spec fn Use.is_of(self, referent: Referent, source: [u8]) -> Bool {
  match referent {
    :declared(at) => @declared_at == at
    :undeclared(text) => @declared_at is none and spelling(@name, source) == text[..]
  }
}

spec fn sums_up(reaches: Map<Referent, Span>, uses: [Use], source: [u8]) -> Bool {
  every referent: Referent, span: Span {
    (reaches.get(referent) is some(reach) and not span.contains(reach))
      == any use in uses { use.is_of(referent, source) and use.is_outside(span) }
  }
}

pub fn Usage.new(uses: [Use], source: [u8]) -> Usage {
  claim sums_up(result.reaches, uses, source)

  var reaches = Map<Referent, Span>()
  for at, use in uses {
    invariant sums_up(reaches, uses[..at], source)

    edit reach = reaches.get_or_insert(use.referent(source), use.name)
    reach = Span { start: min(reach.start, use.name.start), end: max(reach.end, use.name.end) }
  }

  Usage { reaches }
}

// Whether a name outside the declaration refers to it, or is undeclared and spelled like it.
pub fn Usage.needs(self, declaration: Span, name: Span, source: [u8]) -> Bool {
  @is_used_outside(declaration, :declared(name.start))
    or @is_used_outside(declaration, :undeclared(name.text(source)))
}

fn Usage.is_used_outside(self, span: Span, referent: Referent) -> Bool {
  @reaches.get(referent) is some(reach) and not span.contains(reach)
}
