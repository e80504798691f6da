// Defines what holds at each place in a tree: which rules apply there, and whether it's closed.
// Plain and scoped runs share their other proofs, and differ only in the root's setting.
import ./equality { counting_for }
import ./rule_tables { Answers, RuleTable, ScopedTables, rules_in }
import ./terms { Term }
import ./whole_trees { TermFrame, TermMachine }

pub type Setting = plain(RuleTable) | scoped(ScopedTables, Int) | closed

pub fn Setting.is_changes_only(self) -> Bool {
  match self {
    :plain(table) => table.is_changes_only
    :scoped(tables, _) => tables.is_changes_only
    :closed => false
  }
}

pub spec fn rules_of(setting: Setting) -> RuleTable {
  match setting {
    :plain(table) => table
    :scoped(tables, scope) => RuleTable {
      answers: rules_in(tables, scope),
      is_changes_only: tables.is_changes_only,
    }
    :closed => RuleTable { answers: Answers(), is_changes_only: false }
  }
}

// Whether a machine counts what a run in this setting was asked to.
pub spec fn counts_as(root: Setting, machine: TermMachine) -> Bool {
  machine.counting == counting_for(root.is_changes_only())
}

// The setting of a node's child number `at`, given the node's own.
pub spec fn child_setting(setting: Setting, term: Term, at: Int) -> Setting {
  require 0 <= at <= term.children.size

  setting_after(setting, Term { ..term, children: term.children[..at] })
}

// The same, given the node with only the children that are to the left.
pub spec fn setting_after(setting: Setting, cut: Term) -> Setting {
  :scoped(tables, scope) = setting else return setting
  match tables.places.get((scope, cut)) else :open(scope) {
    :open(inner) => :scoped(tables, inner)
    :closed => :closed
  }
}

// The setting of the focus that's below these frames, given the root's.
pub spec fn setting_at(root: Setting, frames: [TermFrame]) -> Setting {
  claim if root is :plain(_) { identical(result, root) }

  frame = frames.last() else return root
  outer = setting_at(root, frames[..frames.size - 1])
  :parent(parent) = frame else return outer
  setting_after(outer, Term { symbol: parent.head, children: parent.visited })
}
