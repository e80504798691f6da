// Defines the tables that stand in for a user's rules and scope function. terms.stet says why.
import rewrite { Place }
import ./terms { Term }

// Gives the replacement for a label and a subtree. A rule declines whatever isn't here.
pub type Answers = Map<(Int, Term), Term>

pub fn apply(answers: Answers, label: Int, term: Term) -> Term? { answers.get((label, term)) }

// A run's rules, and whether it was asked to count only changes.
pub data RuleTable { answers: Answers, is_changes_only: Bool }

// The rewrite that a rule makes, if it applies.
pub spec fn rewrite_by(table: RuleTable, label: Int, term: Term) -> Term? {
  answer = apply(table.answers, label, term)
  if table.is_changes_only and answer == some(term) { none } else { answer }
}

// Stands in for a scope function and for scoped rules. A scope is an Int.
pub data ScopedTables {
  // By the parent's scope, and the parent with only the children that are to the left. A child
  // that isn't here has its parent's scope.
  places: Map<(Int, Term), Place<Int>>,
  rules: Map<Int, Answers>,  // By scope.
  other_rules: Answers,      // For each scope that isn't in `rules`.
  is_changes_only: Bool,
}

pub fn place_of(tables: ScopedTables, scope: Int, head: Int, left: [Term]) -> Place<Int> {
  tables.places.get((scope, Term { symbol: head, children: left })) else :open(scope)
}

pub fn rules_in(tables: ScopedTables, scope: Int) -> read Answers {
  tables.rules.get(scope) else tables.other_rules
}

pub fn apply_scoped(tables: ScopedTables, label: Int, term: Term, scope: Int) -> Term? {
  apply(rules_in(tables, scope), label, term)
}
