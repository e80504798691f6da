// Defines the words that claims use about a strategy.
import rewrite { Strategy }

pub type IntStrategy = Strategy<Int>

// The strategies that this one is directly made from.
pub spec fn parts_of(strategy: IntStrategy) -> [IntStrategy] {
  match strategy {
    :rule(_) | :rules(_) => []
    :sequence(parts) | :choice(parts) => parts
    :repeat(body) | :top_down(body) | :bottom_up(body) | :innermost(body) => [body]
  }
}
