// Searches for the cheapest solution to a problem, by branch and bound.
//
// Picking the cheapest route to each field by itself would miss a source that serves several. The
// whole problem includes set cover, so it's NP-hard, and the search has a limit.

import ./problem { Problem, Supply, cost_fits, solution_is_supplied }
import ./proofs/lists { are_positions, some_positions_cost_less }
import ./routes

part proofs/cheapest

pub data Solution { chosen: List<Int>, is_cheapest: Bool }

// What one branch of the search has decided about an offer.
type Decision = open | taken | refused

// Looking at an offer takes a step, and one more for every so many of its fields. That keeps the
// time of a step about the same, however wide the sources are.
const fields_per_step = 16

// A sweep takes this many more steps for each offer that it has to keep track of.
const steps_per_entry = 4

// Whatever the limit, the first bound may take this many passes over the offers, and one more for
// each offer of the solution to beat. That's enough for several sweeps of the widest sources.
const first_passes = 64

// Returns the best solution found in about `limit` steps. The one to beat has the cheap route to
// each goal, so none that's dearer is returned. The first branch has steps of its own.
pub fn solve(problem: Problem, limit: Size) -> Solution {
  proved require problem.is_solution(range_list(0, problem.offers.size))
  claim are_positions(result.chosen, problem.offers.size) and problem.is_solution(result.chosen)

  cheap_routes = routes.cheap(problem)
  proof solution_is_supplied(problem, cheap_routes, range_list(0, problem.offers.size))
  separate = problem.trace_back(cheap_routes)
  proof cost_fits(problem, separate)
  var search = Search { branches: [], best: separate, steps_per_pass: steps_per_pass(problem) }
  first_limit = search.steps_per_pass.saturating_mul(first_passes + separate.size)
  search.explore(problem, List.filled(problem.offers.size, Decision.open), first_limit)

  // The routes may have offers to spare. Finding those is slow, so it's done only if they've won.
  if search.best == separate { search.best = problem.solution_in(cheap_routes) }

  search.run(problem, enough: -1, limit: limit)
  Solution { chosen: search.best else never, is_cheapest: search.branches.is_empty() }
}

pub data Finding {
  chosen: List<Int>?,
  // Whether the search ruled out every solution that's cheaper and isn't above its ceiling.
  is_final: Bool,
  steps: Int,
}

// Looks for the cheapest solution that isn't above `ceiling`, for about `limit` steps. It settles
// for the first that costs `enough` or less.
pub fn solve_within(problem: Problem, ceiling: Int, enough: Int, limit: Size) -> Finding {
  claim if result.chosen is some(chosen) { problem.is_solution_within(chosen, ceiling) }

  var search = Search {
    branches: [List.filled(problem.offers.size, Decision.open)],
    steps_per_pass: steps_per_pass(problem),
    ceiling,
  }

  search.run(problem, enough, limit)
  Finding { is_final: search.branches.is_empty(), chosen: search.best, steps: search.steps }
}

// The steps that it takes to look at every offer.
fn steps_per_pass(problem: Problem) -> Int {
  var steps = problem.offers.size
  for offer in problem.offers {
    steps = steps.saturating_add((offer.needs.size + offer.gives.size) / fields_per_step)
  }

  steps
}

type Search {
  // The branches that may still hold a better solution.
  branches: List<List<Decision>>,
  best: List<Int>? = none,
  // A solution that costs more than this is of no use.
  ceiling: Int = Int.max_value(),
  // The work done so far. It's only compared with a limit, so it may stop at the largest Int.
  steps: Int = 0,
  steps_per_pass: Int,
}

// Explores branches until the steps reach `limit`, or the best solution costs `enough` or less.
fn Search.run(edit self, problem: Problem, enough: Int, limit: Size) {
  proved require @is_sound(problem)
  claim @is_sound(problem) and @ceiling == old @ceiling
  claim if old @best is not none { @best is not none }

  // Each branch takes at least a step.
  for _ in 0..limit {
    if @steps >= limit or (@best is some(best) and problem.cost_of(best) <= enough) { break }
    decisions = @branches.pop() else break
    @explore(problem, decisions, limit)
  }
}

// Tries one solution from a branch, and splits the branch in two if it may hold a better one. If
// the steps reach `limit` before there's a solution to try, the branch is put back.
fn Search.explore(edit self, problem: Problem, take decisions: List<Decision>, limit: Int) {
  proved require @is_sound(problem) and decisions.size == problem.offers.size
  claim @is_sound(problem) and @ceiling == old @ceiling
  claim if old @best is not none { @best is not none }

  @steps = @steps.saturating_add(@steps_per_pass)
  bound = lower_bound(problem, decisions, @most(problem), limit, edit @steps) else return
  if not problem.goals.all(goal => bound.supply.has(goal)) {
    @branches.push(decisions)
    return
  }

  chosen = problem.solution_in(bound.supply)
  @steps = @steps.saturating_add(chosen.size.saturating_mul(@steps_per_pass))
  if problem.cost_of(chosen) <= @most(problem) { @best = chosen }
  if bound.cost > @most(problem) { return }

  proof some_is_not_taken(problem, decisions, chosen)
  spec before = decisions

  // A solution that uses an offer costs at least the bound plus what's unpaid of that offer.
  room = @most(problem) - bound.cost
  for offer, unpaid in bound.unpaid {
    invariant decisions.size == before.size
    invariant every each in chosen { decisions[each] == before[each] }

    if unpaid > room { decisions[offer] = :refused }
  }

  // The bound covers the taken offers, and this solution costs more, so it has an open one.
  open = chosen.filter(offer => decisions[offer] == :open)
  pivot = open.max_by(offer => problem.offers[offer].cost) else never

  for decision in [Decision.taken, Decision.refused] {
    decisions[pivot] = decision
    @branches.push(decisions)
  }
}

// The most that a solution can cost and still be of use.
fn Search.most(self, problem: Problem) -> Int {
  proved require @is_sound(problem)
  claim result
    == if @best is some(best) { best.sum(offer => problem.cost(offer)) - 1 } else { @ceiling }

  if @best is some(best) { problem.cost_of(best) - 1 } else { @ceiling }
}

data Bound {
  // No solution in the branch is cheaper than this.
  cost: Int,
  // The part of each offer's cost that the bound doesn't count.
  unpaid: List<Int>,
  // What the offers that are fully paid for supply.
  supply: Supply,
}

// Bounds a branch by dual ascent, or returns none if it has no solution for `most` or less. The
// bound's supply has every goal, unless the steps reached `limit` first.
fn lower_bound(
  problem: Problem,
  decisions: [Decision],
  most: Int,
  limit: Int,
  edit steps: Int,
) -> Bound? {
  proved require decisions.size == problem.offers.size
  claim if result is some(bound) { bound.is_sound(problem, decisions) and bound.cost <= most }

  var bound = first_bound(problem, decisions)
  if bound.cost > most { return none }
  for goal in problem.goals {
    while not bound.supply.has(goal) {
      decreases Int.max_value() - steps

      if steps >= limit { return bound }
      steps += 1
      sweep = try bound.sweep_from(goal, problem, decisions, most - bound.cost, edit steps)
      bound.pay(problem, proof_only(decisions), sweep)
    }
  }

  bound
}

// Counts just the offers that the branch has taken.
fn first_bound(problem: Problem, decisions: [Decision]) -> Bound {
  proved require decisions.size == problem.offers.size
  claim result.is_sound(problem, decisions)

  var cost = 0, unpaid = problem.offers.map(offer => offer.cost), paid_for = List<Int>()
  for offer, decision in decisions {
    invariant cost == range_list(0, offer).sum(each => taken_cost(problem, decisions, each))
    invariant cost >= 0 and cost + unpaid.sum() <= Int.max_value()
    invariant are_positions(paid_for, offer)

    if decision == :taken { cost += replace(edit unpaid[offer], 0) }
    if decision != :refused and unpaid[offer] == 0 { paid_for.push(offer) }
  }

  Bound { cost, unpaid, supply: Supply.of(problem, paid_for) }
}

// A run of payments toward one goal.
//
// The zone is a set of fields that has the goal. A solution has to get its first field in the zone
// from an offer that needs none of them, and those offers are the cut. So a payment can be counted
// once and taken off all of the cut's offers, and no part of a cost is counted twice.
data Sweep {
  total: Int = 0,
  // The most that the total may come to.
  room: Int,
  // The zone's fields and the offers that give them, each with the total at which it was added. An
  // offer is in the cut from then until it needs a field of the zone.
  zone: Map<Int, Int> = Map(),
  entries: Map<Int, Int> = Map(),
  // The offers that there's room to pay off, each after the total that would do it.
  queue: Heap<(Int, Int)> = Heap(),
}

fn is_sooner(a: (Int, Int), b: (Int, Int)) -> Bool { a < b }

// Pays off the cut's offers in turn. Each adds a key that it lacks to the zone, until one lacks
// none. It returns none if that would take more than `room`.
//
// As in Dijkstra's algorithm, each offer is queued just once. So the work doesn't grow with the
// number of payments, which is far higher when costs are finer.
fn Bound.sweep_from(
  self,
  goal: Int,
  problem: Problem,
  decisions: [Decision],
  room: Int,
  edit steps: Int,
) -> Sweep? {
  proved require @is_sound(problem, decisions) and problem.goals.has(goal) and room >= 0
  claim steps >= old steps
  claim if result is some(sweep) {
    sweep.is_payable(problem, decisions, @unpaid) and sweep.total <= room
  }

  var sweep = Sweep { room }
  sweep.add_to_zone(goal, problem, decisions, @unpaid, edit steps)
  for _ in problem.offers {
    invariant sweep.is_sound(problem, decisions, @unpaid) and sweep.room == room
    invariant sweep.has_lost_none(problem, @unpaid) and steps >= old steps

    (total, offer) = sweep.queue.pop(is_sooner) else break
    needs = problem.offers[offer].needs
    if needs.any(key => sweep.zone.has(key)) { continue }
    sweep.total = total
    missing = needs.first_where(key => not @supply.has(key)) else return sweep
    sweep.add_to_zone(missing, problem, decisions, @unpaid, edit steps)
  }

  none
}

fn Sweep.add_to_zone(
  edit self,
  field: Int,
  problem: Problem,
  decisions: [Decision],
  unpaid: [Int],
  edit steps: Int,
) {
  proved require @is_sound(problem, decisions, unpaid)
  proved require 0 <= field < problem.givers.size and not @zone.has(field)
  proved require every offer, _ in @entries {
    @has_track_of(problem, unpaid, offer)
      or (problem.offers[offer].needs.has(field) and @total == @due(unpaid, offer))
  }

  claim @is_sound(problem, decisions, unpaid) and @has_lost_none(problem, unpaid)
  claim @room == old @room and steps >= old steps

  @zone[field] = @total
  steps = steps.saturating_add(problem.givers[field].size)
  for offer in problem.givers[field] {
    invariant @is_sound(problem, decisions, unpaid) and @has_lost_none(problem, unpaid)
    invariant @room == old @room and steps >= old steps

    if decisions[offer] == :refused or @entries.has(offer) { continue }
    @entries[offer] = @total
    key_steps = problem.offers[offer].needs.size / fields_per_step
    steps = steps.saturating_add(steps_per_entry + key_steps)
    if unpaid[offer] <= @room - @total { @queue.push((@total + unpaid[offer], offer), is_sooner) }
  }
}

// What was paid while an offer was in the cut.
fn Sweep.share_of(self, problem: Problem, offer: Int) -> Int {
  proved require 0 <= offer < problem.offers.size
    and @entries.get(offer) is some(added)
    and added >= 0
  claim 0 <= result <= max(@total - @entries[offer], 0)
  claim every key in problem.offers[offer].needs {
    if @zone.get(key) is some(added) { result <= max(added - @entries[offer], 0) }
  }

  var until = @total
  for key in problem.offers[offer].needs {
    if @zone.get(key) is some(added) { until = min(until, added) }
  }

  if until > @entries[offer] { until - @entries[offer] } else { 0 }
}

// Counts a sweep's total once, and takes each offer's share of it off that offer.
fn Bound.pay(edit self, problem: Problem, decisions: ProofOnly<[Decision]>, sweep: Sweep) {
  proved require @is_sound(problem, decisions) and sweep.is_payable(problem, decisions, @unpaid)
  proved require @cost + sweep.total <= Int.max_value()
  claim @cost == old @cost + sweep.total
  claim @is_sound(problem, decisions)

  @cost += sweep.total
  var paid_for = List<Int>()
  for offer, _ in sweep.entries {
    invariant every each, amount in old @unpaid {
      0 <= @unpaid[each] <= amount
        and paid_for.has(each) == (amount > 0 and @unpaid[each] == 0)
        and if _rest.has(each) { @unpaid[each] == amount }
    }

    if @unpaid[offer] == 0 { continue }
    @unpaid[offer] -= sweep.share_of(problem, offer)
    if @unpaid[offer] == 0 { paid_for.push(offer) }
  }

  @supply.allow(problem, paid_for)
}
