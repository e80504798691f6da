// Defines the words that claims use about a strategy.
import rewrite { Strategy }
import ./terms { fits }

pub type IntStrategy = Strategy<Int>

// The strategies that this one is directly made from.
pub spec fn parts_of(strategy: IntStrategy) -> [IntStrategy] {
  match strategy {
    :rule(_) | :rules(_) => []
    :sequence(parts) | :choice(parts) => parts
    :repeat(body) | :top_down(body) | :bottom_up(body) | :innermost(body) => [body]
  }
}

// Counts a strategy and all the strategies inside it.
pub spec fn size_of(strategy: IntStrategy) -> Int {
  claim result >= 1

  match strategy {
    :rule(_) | :rules(_) => 1
    :sequence(parts) | :choice(parts) => 1 + parts.sum(part => size_of(part))
    :repeat(body) | :top_down(body) | :bottom_up(body) | :innermost(body) => 1 + size_of(body)
  }
}

// Every label that a strategy names, at any depth.
pub spec fn labels_of(strategy: IntStrategy) -> [Int] {
  claim every label in result { fits(label) }

  match strategy {
    :rule(label) => [label]
    :rules(labels) => labels
    :sequence(parts) | :choice(parts) => parts.flat_map(part => labels_of(part))
    :repeat(body) | :top_down(body) | :bottom_up(body) | :innermost(body) => labels_of(body)
  }
}
