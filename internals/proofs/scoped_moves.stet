// Proves that a machine's scopes are always those that a walk down from the root would give, and
// that it moves as a plain machine does, apart from passing over closed children.
import ../machines { Machine }
import ../programs { finish }
import ../scopes { Scopes }
import ./moves { TermProgress, is_progress, is_runnable, outer_frames }
import ./rule_tables { ScopedTables, apply_scoped, place_of, rules_in }
import ./settings { Setting, counts_as, rules_of, setting_at }
import ./whole_trees { TermFrame, TermMachine }

pub type IntScopes = Scopes<Int>

// The scopes of the open places below the root, on the way to the focus.
spec fn scopes_below(root: Setting, frames: [TermFrame]) -> [Int] {
  frame = frames.last() else return []
  outer = scopes_below(root, frames[..frames.size - 1])
  if frame is :parent(_) and setting_at(root, frames) is :scoped(_, scope) {
    outer + [scope]
  } else {
    outer
  }
}

// Whether these are a machine's scopes. If it has come to a closed child, it's about to leave.
pub spec fn follows(tables: ScopedTables, scopes: IntScopes, machine: TermMachine) -> Bool {
  root = Setting.scoped(tables, scopes.root)
  scopes.below == scopes_below(root, machine.frames)
    and scopes.is_focus_closed == (setting_at(root, machine.frames) is :closed)
    and if scopes.is_focus_closed {
      machine.next == finish
        and machine.frames.last() is some(:parent(_))
        and setting_at(root, outer_frames(machine)) is not :closed
    }
}

proof fn innermost_is_walked(tables: ScopedTables, start: Int, frames: [TermFrame]) {
  spec root = Setting.scoped(tables, start)
  claim match setting_at(root, frames) {
    :plain(_) => false
    :scoped(same, scope) =>
      identical(same, tables) and scope == (scopes_below(root, frames).last() else start)
    :closed => true
  }

  if not frames.is_empty() {
    innermost_is_walked(tables, start, frames[..frames.size - 1])
  }
}

// Whether this is a plain machine's progress, by the rules of the setting that it's in.
pub spec fn is_scoped_progress(
  root: Setting,
  machine: TermMachine,
  progress: TermProgress,
) -> Bool {
  is_progress(rules_of(setting_at(root, machine.frames)), machine, before_passing(root, progress))
    and if progress is :moved(next) and setting_at(root, next.frames) is :closed {
      next.next == finish
    }
}

// A plain machine that came to a closed child would be about to run its parent's op on it.
pub spec fn before_passing(root: Setting, progress: TermProgress) -> TermProgress {
  if progress is :moved(next)
      and setting_at(root, next.frames) is :closed
      and next.frames.last() is some(:parent(parent)) {
    :moved(Machine { ..next, next: parent.op })
  } else {
    progress
  }
}

pub fn real_advance(
  tables: ScopedTables,
  edit scopes: IntScopes,
  take machine: TermMachine,
) -> TermProgress {
  scopes.advance(
    machine,
    (scope, head, left) => place_of(tables, scope, head, left),
    (label, term, scope) => apply_scoped(tables, label, term, scope),
  )
}

pub fn exact_advance(
  tables: ScopedTables,
  edit scopes: IntScopes,
  take machine: TermMachine,
) -> TermProgress {
  proved require is_runnable(machine), follows(tables, scopes, machine)
  proved require counts_as(:scoped(tables, scopes.root), machine)
  claim same as real_advance
  claim scopes.root == old scopes.root
  claim if result is :moved(next) | :found(next, _) { follows(tables, scopes, next) }
  claim is_scoped_progress(:scoped(tables, scopes.root), machine, result)

  spec before = machine
  spec root = Setting.scoped(tables, scopes.root)
  proof innermost_is_walked(tables, scopes.root, machine.frames)

  var kept_frames = machine.frames.size
  if machine.is_leaving_child() {
    scopes.leave()
    kept_frames -= 1
  }

  var progress = moves.exact_advance(rules_in(tables, scopes.innermost()), machine)
  if edit progress is :moved(moved) and moved.frames.get(kept_frames) is some(:parent(parent)) {
    prove moved.frames.size == kept_frames + 1
      and outer_frames(moved) == before.frames[..kept_frames]
    prove moved.next == parent.op
    scopes.enter(place_of(tables, scopes.innermost(), parent.head, parent.visited))
    prove scopes.is_focus_closed == (setting_at(root, moved.frames) is :closed)
    prove scopes.below == scopes_below(root, moved.frames)
    if scopes.is_focus_closed { moved.pass_over() }
  }

  progress
}
