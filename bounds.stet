// Finds a cost that no solution in a branch of the search is below, by dual ascent.

import ./problem { Problem, Supply }
import ./proofs/lists { are_positions }
import ./steps { Steps }

part proofs/bounds

// What one branch of the search has decided about an offer.
pub type Decision = open | taken | refused

pub data Bound {
  // No solution in the branch is cheaper than this.
  cost: Int,
  // The part of each offer's cost that the bound doesn't count.
  unpaid: List<Int>,
  // What the offers that are fully paid for supply.
  supply: Supply,
}

// Bounds a branch, or returns none if it has no solution for `most` or less. The
// bound's supply has every goal, unless the steps reached `limit` first.
pub fn lower_bound(
  problem: Problem,
  decisions: [Decision],
  most: Int,
  limit: Int,
  edit steps: Steps,
) -> Bound? {
  proved require decisions.size == problem.offers.size
  claim if result is some(bound) { bound.is_sound(problem, decisions) and bound.cost <= most }

  var bound = first_bound(problem, decisions)
  if bound.cost > most { return none }
  for goal in problem.goals {
    while not bound.supply.has(goal) {
      decreases Int.max_value() - steps.total

      if steps.total >= limit { return bound }
      steps.count(:start_sweep)
      sweep = try bound.sweep_from(goal, problem, decisions, most - bound.cost, edit steps)
      bound.pay(problem, proof_only(decisions), sweep)
    }
  }

  bound
}

// Counts just the offers that the branch has taken.
fn first_bound(problem: Problem, decisions: [Decision]) -> Bound {
  proved require decisions.size == problem.offers.size
  claim result.is_sound(problem, decisions)

  var cost = 0, unpaid = problem.offers.map(offer => offer.cost), paid_for = List<Int>()
  for offer, decision in decisions {
    invariant cost == range_list(0, offer).sum(each => taken_cost(problem, decisions, each))
    invariant cost >= 0 and cost + unpaid.sum() <= Int.max_value()
    invariant are_positions(paid_for, offer)

    if decision == :taken { cost += replace(edit unpaid[offer], 0) }
    if decision != :refused and unpaid[offer] == 0 { paid_for.push(offer) }
  }

  Bound { cost, unpaid, supply: Supply.of(problem, paid_for) }
}

// A run of payments toward one goal.
//
// The zone is a set of fields that has the goal. A solution has to get its first field in the zone
// from an offer that needs none of them, and those offers are the cut. So a payment can be counted
// once and taken off all of the cut's offers, and no part of a cost is counted twice.
data Sweep {
  total: Int = 0,
  // The most that the total may come to.
  room: Int,
  // The zone's fields and the offers that give them, each with the total at which it was added. An
  // offer is in the cut from then until it needs a field of the zone.
  zone: Map<Int, Int> = Map(),
  entries: Map<Int, Int> = Map(),
  // The offers that there's room to pay off, each after the total that would do it.
  queue: Heap<(Int, Int)> = Heap(),
}

fn is_sooner(a: (Int, Int), b: (Int, Int)) -> Bool { a < b }

// Pays off the cut's offers in turn. Each adds a key that it lacks to the zone, until one lacks
// none. It returns none if that would take more than `room`.
//
// As in Dijkstra's algorithm, each offer is queued just once. So the work doesn't grow with the
// number of payments, which is far higher when costs are finer.
fn Bound.sweep_from(
  self,
  goal: Int,
  problem: Problem,
  decisions: [Decision],
  room: Int,
  edit steps: Steps,
) -> Sweep? {
  proved require @is_sound(problem, decisions) and problem.goals.has(goal) and room >= 0
  claim steps.total >= old steps.total
  claim if result is some(sweep) {
    sweep.is_payable(problem, decisions, @unpaid) and sweep.total <= room
  }

  var sweep = Sweep { room }
  sweep.add_to_zone(goal, problem, decisions, @unpaid, edit steps)
  for _ in problem.offers {
    invariant sweep.is_sound(problem, decisions, @unpaid) and sweep.room == room
    invariant sweep.has_lost_none(problem, @unpaid) and steps.total >= old steps.total

    (total, offer) = sweep.queue.pop(is_sooner) else break
    needs = problem.offers[offer].needs
    if needs.any(key => sweep.zone.has(key)) { continue }
    sweep.total = total
    missing = needs.first_where(key => not @supply.has(key)) else return sweep
    sweep.add_to_zone(missing, problem, decisions, @unpaid, edit steps)
  }

  none
}

fn Sweep.add_to_zone(
  edit self,
  field: Int,
  problem: Problem,
  decisions: [Decision],
  unpaid: [Int],
  edit steps: Steps,
) {
  proved require @is_sound(problem, decisions, unpaid)
  proved require 0 <= field < problem.givers.size and not @zone.has(field)
  proved require every offer, _ in @entries {
    @has_track_of(problem, unpaid, offer)
      or (problem.offers[offer].needs.has(field) and @total == @due(unpaid, offer))
  }

  claim @is_sound(problem, decisions, unpaid) and @has_lost_none(problem, unpaid)
  claim @room == old @room and steps.total >= old steps.total

  @zone[field] = @total
  steps.count(:add_field(problem.givers[field].size))
  for offer in problem.givers[field] {
    invariant @is_sound(problem, decisions, unpaid) and @has_lost_none(problem, unpaid)
    invariant @room == old @room and steps.total >= old steps.total

    if decisions[offer] == :refused or @entries.has(offer) { continue }
    @entries[offer] = @total
    steps.count(:track_offer(problem.offers[offer].needs.size))
    if unpaid[offer] <= @room - @total { @queue.push((@total + unpaid[offer], offer), is_sooner) }
  }
}

// What was paid while an offer was in the cut.
fn Sweep.share_of(self, problem: Problem, offer: Int) -> Int {
  proved require 0 <= offer < problem.offers.size
    and @entries.get(offer) is some(added)
    and added >= 0
  claim 0 <= result <= max(@total - @entries[offer], 0)
  claim every key in problem.offers[offer].needs {
    if @zone.get(key) is some(added) { result <= max(added - @entries[offer], 0) }
  }

  var until = @total
  for key in problem.offers[offer].needs {
    if @zone.get(key) is some(added) { until = min(until, added) }
  }

  if until > @entries[offer] { until - @entries[offer] } else { 0 }
}

// Counts a sweep's total once, and takes each offer's share of it off that offer.
fn Bound.pay(edit self, problem: Problem, decisions: ProofOnly<[Decision]>, sweep: Sweep) {
  proved require @is_sound(problem, decisions) and sweep.is_payable(problem, decisions, @unpaid)
  proved require @cost + sweep.total <= Int.max_value()
  claim @cost == old @cost + sweep.total
  claim @is_sound(problem, decisions)

  @cost += sweep.total
  var paid_for = List<Int>()
  for offer, _ in sweep.entries {
    invariant every each, amount in old @unpaid {
      0 <= @unpaid[each] <= amount
        and paid_for.has(each) == (amount > 0 and @unpaid[each] == 0)
        and if _rest.has(each) { @unpaid[each] == amount }
    }

    if @unpaid[offer] == 0 { continue }
    @unpaid[offer] -= sweep.share_of(problem, offer)
    if @unpaid[offer] == 0 { paid_for.push(offer) }
  }

  @supply.allow(problem, paid_for)
}

// The claims above are written in these terms.

pub spec fn taken_cost(problem: Problem, decisions: [Decision], offer: Int) -> Int {
  if decisions.get(offer) == :taken { problem.cost(offer) } else { 0 }
}

// Whether the cost covers the taken offers, and the supply is from just those that are paid for.
pub spec fn Bound.is_sound(self, problem: Problem, decisions: [Decision]) -> Bool {
  decisions.size == problem.offers.size
    and @unpaid.size == problem.offers.size
    and @supply.is_complete(problem)
    and (every offer, amount in @unpaid {
      amount >= 0 and @supply.allowed.has(offer) == (decisions[offer] != :refused and amount == 0)
    })
    and @cost >= range_list(0, decisions.size).sum(offer => taken_cost(problem, decisions, offer))
    and @cost >= 0
}
