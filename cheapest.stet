// Searches for the cheapest solution to a problem, by branch and bound.
//
// Picking the cheapest route to each field by itself would miss a source that serves several. The
// whole problem includes set cover, so it's NP-hard, and the search has a limit.

import ./problem { Fields, Problem, Supply, cost_fits, solution_is_supplied }
import ./proofs/lists { are_positions, some_positions_cost_less }
import ./routes

part proofs/cheapest

pub data Solution { chosen: List<Int>, is_cheapest: Bool }

// What one branch of the search has decided about an offer.
type Decision = open | taken | refused

// Looking at an offer takes a step, and one more for every so many of its fields. That keeps the
// time of a step about the same, however wide the sources are.
const fields_per_step = 16

// Returns the best solution found in about `limit` steps. The first branch is tried whatever the
// limit. The one to beat has the cheap route to each goal, so none that's dearer is returned.
pub fn solve(problem: Problem, limit: Size) -> Solution {
  proved require problem.is_solution(range_list(0, problem.offers.size))
  claim are_positions(result.chosen, problem.offers.size) and problem.is_solution(result.chosen)

  cheap_routes = routes.cheap(problem)
  proof solution_is_supplied(problem, cheap_routes, range_list(0, problem.offers.size))
  separate = problem.trace_back(cheap_routes)
  proof cost_fits(problem, separate)
  var search = Search {
    branches: [List.filled(problem.offers.size, Decision.open)],
    best: separate,
    steps_per_pass: steps_per_pass(problem),
  }

  // Each branch takes at least a step.
  for _ in 0..limit + 1 {
    invariant search.is_sound(problem) and search.best is not none

    decisions = search.branches.pop() else break
    search.explore(problem, decisions)
    if search.steps >= limit { break }
  }

  // The routes may have offers to spare. Finding those is slow, so it waits until they've won.
  best = search.best else never
  Solution {
    chosen: if best == separate { problem.solution_in(cheap_routes) } else { best },
    is_cheapest: search.branches.is_empty(),
  }
}

pub data Finding {
  chosen: List<Int>?,
  // Whether the search ruled out every solution that's cheaper and isn't above its ceiling.
  is_final: Bool,
  steps: Int,
}

// Looks for the cheapest solution that isn't above `ceiling`, for about `limit` steps. It settles
// for the first that costs `enough` or less.
pub fn solve_within(problem: Problem, ceiling: Int, enough: Int, limit: Size) -> Finding {
  claim if result.chosen is some(chosen) { problem.is_solution_within(chosen, ceiling) }

  var search = Search {
    branches: [List.filled(problem.offers.size, Decision.open)],
    steps_per_pass: steps_per_pass(problem),
    ceiling,
  }

  // Each branch takes at least a step.
  for _ in 0..limit {
    decisions = search.branches.pop() else break
    search.explore(problem, decisions)
    if search.steps >= limit { break }
    if search.best is some(best) and problem.cost_of(best) <= enough { break }
  }

  Finding { is_final: search.branches.is_empty(), chosen: search.best, steps: search.steps }
}

// The steps that it takes to look at every offer.
fn steps_per_pass(problem: Problem) -> Int {
  var steps = problem.offers.size
  for offer in problem.offers {
    steps = steps.saturating_add((offer.needs.size + offer.gives.size) / fields_per_step)
  }

  steps
}

type Search {
  // The branches that may still hold a better solution.
  branches: List<List<Decision>>,
  best: List<Int>? = none,
  // A solution that costs more than this is of no use.
  ceiling: Int = Int.max_value(),
  // The work done so far. It's only compared with a limit, so it may stop at the largest Int.
  steps: Int = 0,
  steps_per_pass: Int,
}

// Tries one solution from a branch, and splits the branch in two if it may hold a better one.
fn Search.explore(edit self, problem: Problem, take decisions: List<Decision>) {
  proved require @is_sound(problem) and decisions.size == problem.offers.size
  claim @is_sound(problem) and @ceiling == old @ceiling
  claim if old @best is not none
      or (@ceiling == Int.max_value()
        and allows(old decisions, problem, range_list(0, problem.offers.size))) {
    @best is not none
  }

  @steps = @steps.saturating_add(@steps_per_pass)
  bound = lower_bound(problem, decisions, edit @steps) else return
  if not @could_beat_best(problem, bound.cost) { return }

  chosen = problem.solution_in(bound.supply)
  @steps = @steps.saturating_add(chosen.size.saturating_mul(@steps_per_pass))
  if @could_beat_best(problem, problem.cost_of(chosen)) { @best = chosen }
  if not @could_beat_best(problem, bound.cost) { return }

  proof some_is_not_taken(problem, decisions, chosen)
  spec before = decisions

  // A solution that uses an offer costs at least the bound plus what's unpaid of that offer.
  room = (if @best is some(best) { problem.cost_of(best) - 1 } else { @ceiling }) - bound.cost
  for offer, unpaid in bound.unpaid {
    invariant decisions.size == before.size
    invariant every each in chosen { decisions[each] == before[each] }

    if unpaid > room { decisions[offer] = :refused }
  }

  // The bound covers the taken offers, and this solution costs more, so it has an open one.
  open = chosen.filter(offer => decisions[offer] == :open)
  pivot = open.max_by(offer => problem.offers[offer].cost) else never

  for decision in [Decision.taken, Decision.refused] {
    decisions[pivot] = decision
    @branches.push(decisions)
  }
}

fn Search.could_beat_best(self, problem: Problem, cost: Int) -> Bool {
  proved require @is_sound(problem)
  claim result
    == if @best is some(best) {
      cost < best.sum(offer => problem.price(offer))
    } else {
      cost <= @ceiling
    }

  if @best is some(best) { cost < problem.cost_of(best) } else { cost <= @ceiling }
}

data Bound {
  // No solution in the branch is cheaper than this.
  cost: Int,
  // The part of each offer's cost that the bound doesn't count.
  unpaid: List<Int>,
  // What the offers that are fully paid for supply, which includes every goal.
  supply: Supply,
}

// Bounds a branch by dual ascent, or returns none if it has no solution. It keeps finding a cut,
// which is a set of offers that every solution uses one of, and pays off the cheapest of them. That
// payment is taken off all of the cut's offers, so no part of a cost is counted twice.
fn lower_bound(problem: Problem, decisions: [Decision], edit steps: Int) -> Bound? {
  proved require decisions.size == problem.offers.size
  claim if result is some(bound) {
    bound.is_sound(problem, decisions) and every goal in problem.goals { bound.supply.gave(goal) }
  }

  claim if allows(decisions, problem, range_list(0, problem.offers.size)) { result is not none }

  var bound = first_bound(problem, decisions)
  for goal in problem.goals {
    while not bound.supply.has(goal) {
      // Every payment raises the bound, which never passes the total of all the costs.
      invariant bound.is_sound(problem, decisions)
      decreases Int.max_value() - bound.cost

      cut = find_cut(problem, decisions, bound, goal, edit steps)
      payment = try cut.map(offer => bound.unpaid[offer]).min()
      bound.pay(problem, proof_only(decisions), cut, payment)
    }
  }

  bound
}

// Counts just the offers that the branch has taken.
fn first_bound(problem: Problem, decisions: [Decision]) -> Bound {
  proved require decisions.size == problem.offers.size
  claim result.is_sound(problem, decisions)

  var cost = 0, unpaid = problem.offers.map(offer => offer.cost), paid_for = List<Int>()
  for offer, decision in decisions {
    invariant cost == range_list(0, offer).sum(each => taken_price(problem, decisions, each))
    invariant cost >= 0 and cost + unpaid.sum() <= Int.max_value()
    invariant are_positions(paid_for, offer)

    if decision == :taken { cost += replace(edit unpaid[offer], 0) }
    if decision != :refused and unpaid[offer] == 0 { paid_for.push(offer) }
  }

  Bound { cost, unpaid, supply: Supply.of(problem, paid_for) }
}

// Takes a payment off each offer of a cut, and counts it once.
fn Bound.pay(
  edit self,
  problem: Problem,
  decisions: ProofOnly<[Decision]>,
  cut: [Int],
  payment: Int,
) {
  require payment > 0
  proved require every offer in cut { @unpaid.get(offer) is some(amount) and payment <= amount }
  proved require @is_sound(problem, decisions) and @are_unpaid(decisions, cut) and cut.size > 0
  claim @cost == old @cost + payment
  claim @is_sound(problem, decisions)
  claim every field in 0..problem.givers.size {
    @supply.gave(field) or not (old @supply).gave(field)
  }

  @cost += payment
  for at, offer in cut {
    invariant every each, amount in old @unpaid {
      @unpaid[each] == if cut[..at].has(each) { amount - payment } else { amount }
    }

    invariant @unpaid.sum() <= (old @unpaid).sum() - if at > 0 { payment } else { 0 }

    @unpaid[offer] -= payment
  }

  @supply.allow(problem, cut.filter(offer => @unpaid[offer] == 0))
}

// Returns offers that aren't paid for, one of which is in every solution of the branch.
//
// It grows a zone of unsupplied fields back from the goal, until each paid offer that gives one of
// them also needs one. A solution has to get its first field in the zone from an offer that needs
// none of them, and those offers are the cut.
fn find_cut(
  problem: Problem,
  decisions: [Decision],
  bound: Bound,
  goal: Int,
  edit steps: Int,
) -> List<Int> {
  proved require bound.is_sound(problem, decisions)
  proved require problem.goals.has(goal) and not bound.supply.gave(goal)
  claim bound.are_unpaid(decisions, result)
  claim if allows(decisions, problem, range_list(0, problem.offers.size)) { result.size > 0 }

  var zone = Set.of([goal]), entries = Set<Int>(), wide_seen = Set<Int>(), next = 0
  while next < zone.size {
    invariant 0 <= next <= zone.size and zone.has(goal)
    invariant every field in zone {
      0 <= field < problem.givers.size and not bound.supply.gave(field)
    }

    invariant every offer in entries { bound.is_unpaid(decisions, offer) }
    invariant every offer in wide_seen { is_fenced(problem, decisions, zone, entries, offer) }
    invariant every field in zone.keys()[..next] {
      every offer in problem.givers[field] { is_fenced(problem, decisions, zone, entries, offer) }
    }

    decreases Size.largest() - next

    spec start = zone.keys()
    givers = problem.givers[zone.key_at(next)]
    steps = steps.saturating_add(givers.size)
    for at, offer in givers {
      invariant start.is_prefix_of(zone.keys()) and zone.has(goal)
      invariant every field in zone {
        0 <= field < problem.givers.size and not bound.supply.gave(field)
      }

      invariant every each in entries { bound.is_unpaid(decisions, each) }
      invariant every each in wide_seen { is_fenced(problem, decisions, zone, entries, each) }
      invariant every field in start[..next] {
        every each in problem.givers[field] { is_fenced(problem, decisions, zone, entries, each) }
      }

      invariant every each in givers[..at] { is_fenced(problem, decisions, zone, entries, each) }

      // A long list of keys is read once, however many of the zone's fields its offer gives. A
      // short one is quicker to read again than to remember.
      needs = problem.offers[offer].needs
      if needs.size >= fields_per_step and not wide_seen.add(offer) { continue }
      steps = steps.saturating_add(needs.size / fields_per_step)
      if decisions[offer] == :refused or needs.any(key => zone.has(key)) { continue }
      if bound.unpaid[offer] > 0 {
        entries.add(offer)
      } else {
        // A paid offer with all of its keys would have supplied its fields.
        prove bound.supply.allowed.has(offer)
        prove any field in problem.offers[offer].gives { not bound.supply.gave(field) }
        missing = needs.first_where(key => not bound.supply.has(key))
        zone.add(missing else never)
      }
    }

    next += 1
  }

  cut = entries.keys().filter(offer => not problem.offers[offer].needs.any(key => zone.has(key)))
  prove every at, offer in problem.offers {
    every field in offer.gives {
      if zone.has(field) { is_fenced(problem, decisions, zone, entries, at) }
    }
  }

  prove every at, offer in problem.offers {
    if entries.has(at) and every key in offer.needs { not zone.has(key) } { cut.has(at) }
  }

  proof solution_enters_zone(problem, range_list(0, problem.offers.size), zone, goal)
  cut
}
