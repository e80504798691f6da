// A plain, recursive interpreter, written from README.md's table of strategies.
import rewrite { Strategy }
import ./rules { Ending, Rule, apply }
import ./terms { Term }

pub type Model {
  budget: Int,
  is_changes_only: Bool,
  steps: Int = 0,
  is_exhausted: Bool = false,
  pub readonly asked: List<(Rule, Term)> = [],
}

pub fn Model.new(budget: Int, is_changes_only: Bool = false) -> Model {
  Model { budget, is_changes_only }
}

pub fn Model.ending(edit self, take term: Term, strategy: Strategy<Rule>) -> Ending {
  _ = @run(edit term, strategy)
  Ending { is_finished: not @is_exhausted, tree: term, steps: @steps }
}

// Returns whether it rewrote anything.
fn Model.run(edit self, edit term: Term, strategy: Strategy<Rule>) -> Bool {
  before = @steps
  match strategy {
    :rule(rule) => @ask(edit term, rule)
    :rules(labels) => _ = @run(edit term, :choice(labels.map(rule => Strategy<Rule>.rule(rule))))
    :sequence(parts) => for part in parts { _ = @run(edit term, part) }
    :choice(parts) => for part in parts {
      if @run(edit term, part) { break }
    }
    :repeat(body) => while @run(edit term, body) {}
    :top_down(body) => {
      _ = @run(edit term, body)
      for edit child in term.children { _ = @run(edit child, strategy) }
    }
    :bottom_up(body) => {
      for edit child in term.children { _ = @run(edit child, strategy) }
      _ = @run(edit term, body)
    }
    :innermost(body) => loop {
      for edit child in term.children { _ = @run(edit child, strategy) }
      if not @run(edit term, body) { break }
    }
  }

  @steps > before
}

fn Model.ask(edit self, edit term: Term, rule: Rule) {
  if @is_exhausted { return }

  @asked.push((rule, term))
  replacement = apply(rule, term) else return
  if @is_changes_only and replacement == term { return }
  if @steps == @budget {
    @is_exhausted = true
  } else {
    term = replacement
    @steps += 1
  }
}
