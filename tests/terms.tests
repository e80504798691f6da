// The tree that most tests use.
import rewrite { Children, Shape }

// With only four, generated rules and trees often match.
pub type Symbol = a | b | c | d
pub data Term { symbol: Symbol, children: List<Term> = [] }

pub const term_shape = Shape<Term, Symbol> { split: split_term, rebuild: rebuild_term }

// A recursion this deep would overflow the stack.
pub const great_depth = 200_000

fn split_term(take term: Term) -> (Symbol, List<Term>) { (term.symbol, take term.children) }

fn rebuild_term(take symbol: Symbol, edit children: Children<Term>) -> Term {
  Term { symbol, children: children.rest() }
}

pub fn child_terms(term: Term) -> List<read Term> {
  var children = List<read Term>()
  for child in term.children { children.push(child) }
  children
}

// Reads a term such as "a(bc(d))", which is an a whose children are b and c(d).
pub fn parse(text: Str) -> Term {
  var open = [Term { symbol: :a }].list()
  for letter in text.chars {
    top = open.size - 1
    match letter {
      '(' => open.push(open[top].children.pop() else panic("no symbol comes before a ("))
      ')' => {
        closed = open.remove(top)
        open[top - 1].children.push(closed)
      }
      else => {
        symbol = Symbol.from_name("{letter}") else panic("that isn't a symbol")
        open[top].children.push(Term { symbol })
      }
    }
  }

  open[0].children[0]
}

pub fn show(term: Term) -> Text {
  if term.children.is_empty() { return "{term.symbol.name}" }
  "{term.symbol.name}({term.children.map(show).join("")})"
}

// Returns a leaf under `depth` nodes that have one child each.
pub fn chain(symbol: Symbol, depth: Int, leaf: Symbol) -> Term {
  var term = Term { symbol: leaf }
  for _ in 0..depth { term = Term { symbol, children: [term] } }
  term
}

pub fn count_of(take term: Term, wanted: Symbol) -> Int {
  rewrite.fold<Term, Symbol, Int>(term_shape, term, (symbol, counts) => {
    Int(symbol == wanted) + counts.sum()
  })
}
