// Works out what each name refers to, and so which declarations nothing needs.
import ./cutting { Span, span_of }
import ./lexicon { Lexicon }
import ./parser { Tree }

// A name that's read, called or assigned to. `declared_at` is where the name that it refers to
// starts, if the source has one in scope. So a built-in name counts as undeclared.
pub data Use { name: Span, declared_at: Size? }

// The names in scope. They all go in one pool, and `starts` has where each of its members was
// declared.
type InScope { names: Lexicon, starts: List<Size> = [] }

fn InScope.declare(edit self, name: Span, source: [u8]) {
  @names.declare(@names.intern(name.text(source)), :local)
  @starts.push(name.start)
}

pub fn find_uses(tree: Tree) -> List<Use> {
  var uses = List<Use>(), in_scope = InScope { names: Lexicon.new() }, unbound: Span? = none

  // The grammar binds a player's name before its body, and archives depend on that. But the name
  // isn't in scope until the body ends, so each open scope keeps the player that it's the body of.
  var player: Span? = none, owners = List<Span?>()
  tree.visit((step, next) => match step {
    :identifier(:use) => {
      name = span_of(tree.leaves[next])
      position = in_scope.names.position(:local, in_scope.names.intern(name.text(tree.source)))
      uses.push(Use { name, declared_at: position.map(it => in_scope.starts[it]) })
    }
    :identifier(:field | :event) | :token(_) | :rule(_) => {}
    :identifier(:player) => player = span_of(tree.leaves[next])
    :identifier(_) => unbound = span_of(tree.leaves[next])
    :action(:bind) => if player is none {
      name = unbound.take() else panic("the grammar binds only what it has declared")
      in_scope.declare(name, tree.source)
    }
    :action(:open) => {
      in_scope.names.open_scope()
      owners.push(player.take())
    }
    :action(:close) => {
      in_scope.names.close_scope()
      in_scope.starts.truncate(in_scope.names.members(:local).size)
      owner = owners.pop() else panic("the grammar closes only what it has opened")
      if owner is some(name) { in_scope.declare(name, tree.source) }
    }
  })

  uses
}

type Referent = declared(at: Size) | undeclared(spelling: List<u8>)

fn Use.referent(self, source: [u8]) -> Referent {
  if @declared_at is some(at) { :declared(at) } else { :undeclared(@name.text(source)) }
}

// For each thing that's referred to, the stretch from its first use to its last.
pub type Usage { reaches: Map<Referent, Span> }

pub spec fn Use.is_outside(self, span: Span) -> Bool {
  @name.start < span.start or @name.end > span.end
}

spec fn spelling(name: Span, source: [u8]) -> [u8]? { source.slice(name.start, name.end) }

// Whether it refers to the name that's declared there, or is undeclared and spelled like it.
pub spec fn Use.could_mean(self, declared: Span, source: [u8]) -> Bool {
  if @declared_at is some(at) {
    at == declared.start
  } else {
    spelling(@name, source) == spelling(declared, source)
  }
}

spec fn Use.is_of(self, referent: Referent, source: [u8]) -> Bool {
  match referent {
    :declared(at) => @declared_at == at
    :undeclared(text) => @declared_at is none and spelling(@name, source) == text[..]
  }
}

spec fn sums_up(reaches: Map<Referent, Span>, uses: [Use], source: [u8]) -> Bool {
  every referent: Referent, span: Span {
    (reaches.get(referent) is some(reach) and not span.contains(reach))
      == any use in uses { use.is_of(referent, source) and use.is_outside(span) }
  }
}

pub fn Usage.new(uses: [Use], source: [u8]) -> Usage {
  claim sums_up(result.reaches, uses, source)

  var reaches = Map<Referent, Span>()
  for at, use in uses {
    invariant sums_up(reaches, uses[..at], source)

    edit reach = reaches.get_or_insert(use.referent(source), use.name)
    reach = Span { start: min(reach.start, use.name.start), end: max(reach.end, use.name.end) }
  }

  Usage { reaches }
}

// Whether a name outside the declaration refers to it, or is undeclared and spelled like it.
pub fn Usage.needs(self, declaration: Span, name: Span, source: [u8]) -> Bool {
  @is_used_outside(declaration, :declared(name.start))
    or @is_used_outside(declaration, :undeclared(name.text(source)))
}

fn Usage.is_used_outside(self, span: Span, referent: Referent) -> Bool {
  @reaches.get(referent) is some(reach) and not span.contains(reach)
}
