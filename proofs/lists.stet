// Terms and lemmas about lists, which several modules' proofs use.

pub spec fn has_no_repeats<T: Exact>(items: [T]) -> Bool { items.all_distinct(item => item) }

// Whether these are positions in a list of the given size, and none is there twice.
pub spec fn are_positions(numbers: [Int], size: Int) -> Bool {
  has_no_repeats(numbers) and every number in numbers { 0 <= number < size }
}

// Some of a list's items cost no more than all of them.
pub proof fn part_costs_less<T: Exact>(part: [T], whole: [T], cost: fn(T) -> Int) {
  require has_no_repeats(part), every item in part { whole.has(item) }
  require every item in whole { cost(item) >= 0 }
  claim 0 <= part.sum(cost) <= whole.sum(cost)

  if part.last() is some(last) and whole.find(last) is some(at) {
    part_costs_less(part[..part.size - 1], whole.without(at), cost)
  }
}

pub proof fn some_positions_cost_less(positions: [Int], size: Int, cost: fn(Int) -> Int) {
  require are_positions(positions, size), every at in 0..size { cost(at) >= 0 }
  claim 0 <= positions.sum(cost) <= range_list(0, size).sum(cost)

  prove every at in positions { range_list(0, size)[at] == at }

  part_costs_less(positions, range_list(0, size), cost)
}

pub proof fn keys_of_set(set: Set<Text>) {
  claim every key: Text { set.keys().has(key) == set.has(key) }
}

pub proof fn keys_of_map<V: Owned>(map: Map<Text, V>) {
  claim every key: Text { map.keys().has(key) == map.has(key) }
}
