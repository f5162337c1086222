// The terms in which a sweep is proved to overpay no offer.

part of bounds

// The total that pays off an offer, if it stays in the cut.
spec fn Sweep.due(self, unpaid: [Int], offer: Int) -> Int {
  (@entries.get(offer) else 0) + (unpaid.get(offer) else 0)
}

spec fn Sweep.has_open_entries(self, problem: Problem, decisions: [Decision]) -> Bool {
  every offer, added in @entries {
    0 <= offer < problem.offers.size and decisions.get(offer) != :refused and added >= 0
  }
}

// Whether the queue is in order, and the total has passed nothing in it.
spec fn Sweep.is_sound(self, problem: Problem, decisions: [Decision], unpaid: [Int]) -> Bool {
  decisions.size == problem.offers.size
    and unpaid.size == problem.offers.size
    and (every amount in unpaid { amount >= 0 })
    and 0 <= @total <= @room
    and @has_open_entries(problem, decisions)
    and (every _, added in @zone { added <= @total })
    and is_heap(@queue.items(), is_sooner)
    and every item in @queue.items() {
      @total <= item.0 <= @room and 0 <= item.1 < problem.offers.size
    }
}

// Whether an offer left the cut before it could be overpaid.
spec fn Sweep.has_let_go(self, problem: Problem, unpaid: [Int], offer: Int) -> Bool {
  problem.offers.get(offer) is some(each) and any key in each.needs {
    @zone.get(key) is some(added) and added <= @due(unpaid, offer)
  }
}

spec fn Sweep.has_track_of(self, problem: Problem, unpaid: [Int], offer: Int) -> Bool {
  @due(unpaid, offer) > @room
    or (any item in @queue.items() { item.0 == @due(unpaid, offer) and item.1 == offer })
    or @has_let_go(problem, unpaid, offer)
}

spec fn Sweep.has_lost_none(self, problem: Problem, unpaid: [Int]) -> Bool {
  every offer, _ in @entries { @has_track_of(problem, unpaid, offer) }
}

// Whether no offer's share is more than what's unpaid of it.
spec fn Sweep.is_payable(self, problem: Problem, decisions: [Decision], unpaid: [Int]) -> Bool {
  @total >= 0 and @has_open_entries(problem, decisions) and every offer, _ in @entries {
    @total <= @due(unpaid, offer) or @has_let_go(problem, unpaid, offer)
  }
}
