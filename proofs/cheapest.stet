// The terms of the search's proof, and why it always has a cut to pay and an offer to branch on.

part of cheapest

spec fn Search.is_sound(self, problem: Problem) -> Bool {
  (every decisions in @branches { decisions.size == problem.offers.size })
    and if @best is some(best) { problem.is_solution_within(best, @ceiling) }
}

// Whether these offers are a solution, and the branch refuses none of them.
spec fn allows(decisions: [Decision], problem: Problem, offers: [Int]) -> Bool {
  problem.is_solution(offers) and every offer in offers { decisions.get(offer) != :refused }
}

spec fn taken_price(problem: Problem, decisions: [Decision], offer: Int) -> Int {
  if decisions.get(offer) == :taken { problem.price(offer) } else { 0 }
}

// Whether the cost covers the taken offers, and the supply is from just those that are paid for.
spec fn Bound.is_sound(self, problem: Problem, decisions: [Decision]) -> Bool {
  decisions.size == problem.offers.size
    and @unpaid.size == problem.offers.size
    and @supply.is_complete(problem)
    and (every offer, amount in @unpaid {
      amount >= 0 and @supply.allowed.has(offer) == (decisions[offer] != :refused and amount == 0)
    })
    and @cost >= range_list(0, decisions.size).sum(offer => taken_price(problem, decisions, offer))
    and @cost >= 0
    and @cost + @unpaid.sum() <= Int.max_value()
}

spec fn Bound.is_unpaid(self, decisions: [Decision], offer: Int) -> Bool {
  @unpaid.get(offer) is some(amount) and amount > 0 and decisions.get(offer) != :refused
}

spec fn Bound.are_unpaid(self, decisions: [Decision], offers: [Int]) -> Bool {
  are_positions(offers, @unpaid.size) and every offer in offers { @is_unpaid(decisions, offer) }
}

// Whether an offer is refused, needs a field in the zone, or has been noted as a way into it.
spec fn is_fenced(
  problem: Problem,
  decisions: [Decision],
  zone: Set<Int>,
  entries: Set<Int>,
  offer: Int,
) -> Bool {
  decisions.get(offer) == :refused
    or entries.has(offer)
    or (problem.offers.get(offer) is some(each) and any key in each.needs { zone.has(key) })
}

// Without an offer that leads into the zone from outside it, a solution would be stuck outside.
proof fn solution_enters_zone(problem: Problem, offers: [Int], zone: Set<Int>, goal: Int) {
  require problem.goals.has(goal), zone.has(goal)
  claim if problem.is_solution(offers) {
    any at, offer in problem.offers {
      offers.has(at)
        and (any field in offer.gives { zone.has(field) })
        and every key in offer.needs { not zone.has(key) }
    }
  }

  spec all = range_list(0, problem.givers.size)
  spec outside = Fields { numbers: all.filter(field => not zone.has(field)) }
  prove every field in 0..problem.givers.size {
    all[field] == field and outside.numbers.has(field) == not zone.has(field)
  }

  prove if problem.is_solution(offers) { not problem.is_stuck(offers, outside) }
}

// Offers that cost more than the taken ones do in all can't all be taken.
proof fn some_is_not_taken(problem: Problem, decisions: [Decision], chosen: [Int]) {
  require decisions.size == problem.offers.size, are_positions(chosen, decisions.size)
  claim (any offer in chosen { decisions[offer] != :taken })
    or chosen.sum(offer => problem.price(offer))
      <= range_list(0, decisions.size).sum(offer => taken_price(problem, decisions, offer))

  some_positions_cost_less(chosen, decisions.size, offer => taken_price(problem, decisions, offer))
}
