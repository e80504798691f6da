// The tests' provider of assets, which knows what's held and what has been released.
import ../test/assets { Assets }

pub data Ledger {
  held_ids: Set<Int> = Set(),
  last_id: Int = 0,
  released: List<Int> = [],  // Their numbers, in order.
}

pub Ledger is Assets {
  fn acquire(edit self) -> Int {
    @last_id += 1
    @held_ids.add(@last_id)
    @last_id
  }

  fn release(edit self, id: Int, number: Int) {
    if not @held_ids.has(id) { panic("an asset was released twice") }
    _ = @held_ids.swap_remove(id)
    @released.push(number)
  }

  fn held_count(self) -> Int { @held_ids.size }
}
