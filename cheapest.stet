// Searches for the cheapest solution to a problem, by branch and bound.
//
// Picking the cheapest route to each field by itself would miss a source that serves several. The
// whole problem includes set cover, so it's NP-hard, and the search has a limit.

import ./problem { Problem, Supply }

pub data Solution { chosen: List<Int>, is_cheapest: Bool }

// What one branch of the search has decided about an offer.
type Decision = open | taken | refused

// Returns the best solution found in about `limit` steps. The problem has to have one, and the
// first is found whatever the limit.
pub fn solve(problem: Problem, limit: Size) -> Solution {
  var search = Search { branches: [List.filled(problem.offers.size, Decision.open)] }
  while search.branches.pop() is some(decisions) {
    search.explore(problem, decisions)
    if search.steps >= limit { break }
  }

  Solution {
    chosen: search.best else panic("only reachable fields are made goals"),
    is_cheapest: search.branches.is_empty(),
  }
}

type Search {
  // The branches that may still hold a better solution.
  branches: List<List<Decision>>,
  best: List<Int>? = none,
  // Roughly, the number of times that an offer has been looked at.
  steps: Int = 0,
}

// Tries one solution from a branch, and splits the branch in two if it may hold a better one.
fn Search.explore(edit self, problem: Problem, take decisions: List<Decision>) {
  bound = lower_bound(problem, decisions, edit @steps) else return
  if not @could_beat_best(problem, bound.cost) { return }

  chosen = problem.solution_in(bound.supply)
  @steps += chosen.size * problem.offers.size
  if @could_beat_best(problem, problem.cost_of(chosen)) { @best = chosen }
  if not @could_beat_best(problem, bound.cost) { return }

  // A solution that uses an offer costs at least the bound plus what's unpaid of that offer.
  room = problem.cost_of(@best else chosen) - bound.cost
  for offer, unpaid in bound.unpaid {
    if unpaid >= room { decisions[offer] = :refused }
  }

  open = chosen.filter(offer => decisions[offer] == :open)
  pivot = open.max_by(offer => problem.offers[offer].cost)
    else panic("the bound covers the taken offers, and this solution costs more")

  for decision in [Decision.taken, Decision.refused] {
    decisions[pivot] = decision
    @branches.push(decisions)
  }
}

fn Search.could_beat_best(self, problem: Problem, cost: Int) -> Bool {
  if @best is some(best) { cost < problem.cost_of(best) } else { true }
}

data Bound {
  // No solution in the branch is cheaper than this.
  cost: Int,
  // The part of each offer's cost that the bound doesn't count.
  unpaid: List<Int>,
  // What the offers that are fully paid for supply, which includes every goal.
  supply: Supply,
}

// Bounds a branch by dual ascent, or returns none if it has no solution. It keeps finding a cut,
// which is a set of offers that every solution uses one of, and pays off the cheapest of them. That
// payment is taken off all of the cut's offers, so no part of a cost is counted twice.
fn lower_bound(problem: Problem, decisions: [Decision], edit steps: Int) -> Bound? {
  var cost = 0, unpaid = problem.offers.map(offer => offer.cost), paid_for = List<Int>()
  for offer, decision in decisions {
    if decision == :taken { cost += replace(edit unpaid[offer], 0) }
    if decision != :refused and unpaid[offer] == 0 { paid_for.push(offer) }
  }

  steps += decisions.size
  var bound = Bound { cost, unpaid, supply: Supply.of(problem, paid_for) }
  for goal in problem.goals {
    while not bound.supply.has(goal) {
      cut = find_cut(problem, decisions, bound, goal, edit steps)
      payment = try cut.map(offer => bound.unpaid[offer]).min()
      bound.cost += payment
      for offer in cut { bound.unpaid[offer] -= payment }
      bound.supply.allow(problem, cut.filter(offer => bound.unpaid[offer] == 0))
    }
  }

  bound
}

// Returns offers that aren't paid for, one of which is in every solution of the branch.
//
// It grows a zone of unsupplied fields back from the goal, until each paid offer that gives one of
// them also needs one. A solution has to get its first field in the zone from an offer that needs
// none of them, and those offers are the cut.
fn find_cut(
  problem: Problem,
  decisions: [Decision],
  bound: Bound,
  goal: Int,
  edit steps: Int,
) -> List<Int> {
  var zone = Set.of([goal]), entries = Set<Int>(), next = 0
  while next < zone.size {
    givers = problem.givers[zone.key_at(next)]
    next += 1
    steps += givers.size
    for offer in givers {
      needs = problem.offers[offer].needs
      if decisions[offer] == :refused or needs.any(key => zone.has(key)) { continue }
      if bound.unpaid[offer] > 0 {
        entries.add(offer)
      } else {
        missing = needs.first_where(key => not bound.supply.has(key))
        zone.add(missing else panic("a paid offer with all of its keys has supplied its fields"))
      }
    }
  }

  entries.into_list().filter(offer => not problem.offers[offer].needs.any(key => zone.has(key)))
}
