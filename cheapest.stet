// Searches for the cheapest solution to a problem, by branch and bound.
//
// Picking the cheapest route to each field by itself would miss a source that serves several. The
// whole problem includes set cover, so it's NP-hard, and the search has a limit.

import ./bounds { Decision, lower_bound, taken_cost }
import ./problem { Problem, cost_fits, solution_is_supplied }
import ./proofs/lists { are_positions, some_positions_cost_less }
import ./routes
import ./steps { Steps }

part proofs/cheapest

pub data Solution { chosen: List<Int>, is_cheapest: Bool }

// Whatever the limit, the first bound may take this many passes over the offers, and one more for
// each offer of the solution to beat. That's enough for several sweeps of the widest sources.
const first_passes = 64

// Returns the best solution found in about `limit` steps. The one to beat has the cheap route to
// each goal, so none that's dearer is returned. The first branch has steps of its own.
pub fn solve(problem: Problem, limit: Size) -> Solution {
  proved require problem.is_solution(range_list(0, problem.offers.size))
  claim are_positions(result.chosen, problem.offers.size) and problem.is_solution(result.chosen)

  cheap_routes = routes.cheap(problem)
  proof solution_is_supplied(problem, cheap_routes, range_list(0, problem.offers.size))
  separate = problem.trace_back(cheap_routes)
  proof cost_fits(problem, separate)
  var search = Search { branches: [], best: separate, steps: Steps.new(problem) }
  first_limit = search.steps.per_pass.saturating_mul(first_passes + separate.size)
  search.explore(problem, List.filled(problem.offers.size, Decision.open), first_limit)

  // The routes may have offers to spare. Finding those is slow, so it's done only if they've won.
  if search.best == separate { search.best = problem.solution_in(cheap_routes) }

  search.run(problem, enough: -1, limit: limit)
  Solution { chosen: search.best else never, is_cheapest: search.branches.is_empty() }
}

pub data Finding {
  chosen: List<Int>?,
  // Whether the search ruled out every solution that's cheaper and isn't above its ceiling.
  is_final: Bool,
  steps: Int,
}

// Looks for the cheapest solution that isn't above `ceiling`, for about `limit` steps. It settles
// for the first that costs `enough` or less.
pub fn solve_within(problem: Problem, ceiling: Int, enough: Int, limit: Size) -> Finding {
  claim if result.chosen is some(chosen) { problem.is_solution_within(chosen, ceiling) }

  var search = Search {
    branches: [List.filled(problem.offers.size, Decision.open)],
    steps: Steps.new(problem),
    ceiling,
  }

  search.run(problem, enough, limit)
  Finding { is_final: search.branches.is_empty(), chosen: search.best, steps: search.steps.total }
}

type Search {
  // The branches that may still hold a better solution.
  branches: List<List<Decision>>,
  best: List<Int>? = none,
  // A solution that costs more than this is of no use.
  ceiling: Int = Int.max_value(),
  steps: Steps,
}

// Explores branches until the steps reach `limit`, or the best solution costs `enough` or less.
fn Search.run(edit self, problem: Problem, enough: Int, limit: Size) {
  proved require @is_sound(problem)
  claim @is_sound(problem) and @ceiling == old @ceiling
  claim if old @best is not none { @best is not none }

  // Each branch takes at least a step.
  for _ in 0..limit {
    if @steps.total >= limit or (@best is some(best) and problem.cost_of(best) <= enough) { break }
    decisions = @branches.pop() else break
    @explore(problem, decisions, limit)
  }
}

// Tries one solution from a branch, and splits the branch in two if it may hold a better one. If
// the steps reach `limit` before there's a solution to try, the branch is put back.
fn Search.explore(edit self, problem: Problem, take decisions: List<Decision>, limit: Int) {
  proved require @is_sound(problem) and decisions.size == problem.offers.size
  claim @is_sound(problem) and @ceiling == old @ceiling
  claim if old @best is not none { @best is not none }

  @steps.count(:passes(1))
  bound = lower_bound(problem, decisions, @most(problem), limit, edit @steps) else return
  if not problem.goals.all(goal => bound.supply.has(goal)) {
    @branches.push(decisions)
    return
  }

  // Leaving out a solution's spare offers takes about a pass for each that it has.
  chosen = problem.solution_in(bound.supply)
  @steps.count(:passes(chosen.size))
  if problem.cost_of(chosen) <= @most(problem) { @best = chosen }
  if bound.cost > @most(problem) { return }

  proof some_is_not_taken(problem, decisions, chosen)
  spec before = decisions

  // A solution that uses an offer costs at least the bound plus what's unpaid of that offer.
  room = @most(problem) - bound.cost
  for offer, unpaid in bound.unpaid {
    invariant decisions.size == before.size
    invariant every each in chosen { decisions[each] == before[each] }

    if unpaid > room { decisions[offer] = :refused }
  }

  // The bound covers the taken offers, and this solution costs more, so it has an open one.
  open = chosen.filter(offer => decisions[offer] == :open)
  pivot = open.max_by(offer => problem.offers[offer].cost) else never

  for decision in [Decision.taken, Decision.refused] {
    decisions[pivot] = decision
    @branches.push(decisions)
  }
}

// The most that a solution can cost and still be of use.
fn Search.most(self, problem: Problem) -> Int {
  proved require @is_sound(problem)
  claim result
    == if @best is some(best) { best.sum(offer => problem.cost(offer)) - 1 } else { @ceiling }

  if @best is some(best) { problem.cost_of(best) - 1 } else { @ceiling }
}
