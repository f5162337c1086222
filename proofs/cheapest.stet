// The terms of the search's proof, and why it always has an offer to branch on.

part of cheapest

spec fn Search.is_sound(self, problem: Problem) -> Bool {
  (every decisions in @branches { decisions.size == problem.offers.size })
    and if @best is some(best) { problem.is_solution_within(best, @ceiling + 1) }
}

// Whether it has lost no solution that it had earlier, and found none above the earlier ceiling.
spec fn Search.is_no_worse_than(self, earlier: Search) -> Bool {
  if earlier.best is none and @best is not none {
    @ceiling < earlier.ceiling
  } else {
    @ceiling <= earlier.ceiling and (@best is none) == (earlier.best is none)
  }
}

// Offers that cost more than the taken ones do in all can't all be taken.
proof fn some_is_not_taken(problem: Problem, decisions: [Decision], chosen: [Int]) {
  require decisions.size == problem.offers.size, are_positions(chosen, decisions.size)
  claim (any offer in chosen { decisions[offer] != :taken })
    or chosen.sum(offer => problem.cost(offer))
      <= range_list(0, decisions.size).sum(offer => taken_cost(problem, decisions, offer))

  some_positions_cost_less(chosen, decisions.size, offer => taken_cost(problem, decisions, offer))
}
