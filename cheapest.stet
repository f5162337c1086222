// Searches for the cheapest solution to a problem, by branch and bound.
//
// Picking the cheapest route to each field by itself would miss a source that serves several. The
// whole problem includes set cover, so it's NP-hard, and the search has a limit.

import ./bounds { Decision, lower_bound, taken_cost }
import ./problem { Problem, solution_is_supplied }
import ./proofs/lists { are_positions, some_positions_cost_less }
import ./routes
import ./steps { Steps }

part proofs/cheapest

pub data Finding {
  chosen: List<Int>?,
  // Whether the search ruled out every solution that's cheaper and isn't above its ceiling.
  is_final: Bool,
  steps: Int,
}

// Whatever the limit, the first bound may take this many passes over the offers, and one more for
// each offer of the solution to beat. That's enough for several sweeps of the widest sources.
const first_passes = 64

// Finds the best solution that it can in about `limit` steps, and none that's dearer than taking
// the cheap route to each goal.
pub fn solve(problem: Problem, limit: Size) -> Finding {
  proved require problem.is_solution(range_list(0, problem.offers.size))
  claim result.chosen is some(chosen)
    and are_positions(chosen, problem.offers.size)
    and problem.is_solution(chosen)

  cheap_routes = routes.cheap(problem)
  proof solution_is_supplied(problem, cheap_routes, range_list(0, problem.offers.size))
  by_routes = problem.trace_back(cheap_routes)

  // The first branch has steps of its own, so that even a limit of 0 has a chance to beat the
  // routes.
  var search = Search { ceiling: problem.cost_of(by_routes) - 1, steps: Steps.new(problem) }
  first_limit = search.steps.per_pass.saturating_mul(first_passes + by_routes.size)
  search.explore(problem, first_branch(problem), first_limit)

  // The routes may have offers to spare. Finding those is slow, so it's done only if they've won.
  if search.best is none { search.keep(problem, problem.solution_in(cheap_routes)) }

  search.run(problem, limit)
  search.finding()
}

// Looks for the cheapest solution that isn't above `ceiling`, for about `limit` steps. If it's
// given `enough`, it settles for the first that costs no more than that.
pub fn solve_within(problem: Problem, ceiling: Int, limit: Size, enough: Int? = none) -> Finding {
  claim if result.chosen is some(chosen) { problem.is_solution_within(chosen, ceiling) }

  var search = Search { branches: [first_branch(problem)], ceiling, steps: Steps.new(problem) }
  search.run(problem, limit, enough)
  search.finding()
}

fn first_branch(problem: Problem) -> List<Decision> {
  List.filled(problem.offers.size, Decision.open)
}

type Search {
  // The branches that may still hold a better solution.
  branches: List<List<Decision>> = [],
  best: List<Int>? = none,
  // A solution that costs more than this is of no use. It's lowered each time that one is found.
  ceiling: Int,
  steps: Steps,
}

fn Search.finding(take self) -> Finding {
  Finding { is_final: @branches.is_empty(), chosen: @best, steps: @steps.total }
}

// Makes a solution the one to beat.
fn Search.keep(edit self, problem: Problem, take chosen: List<Int>) {
  proved require are_positions(chosen, problem.offers.size)

  @ceiling = problem.cost_of(chosen) - 1
  @best = chosen
}

// Explores branches until the steps reach `limit`, or the best solution costs `enough` or less.
fn Search.run(edit self, problem: Problem, limit: Size, enough: Int? = none) {
  proved require @is_sound(problem)
  claim @is_sound(problem) and @is_no_worse_than(old self)

  // Each branch takes at least a step.
  for _ in 0..limit {
    if @steps.total >= limit { break }
    if enough is some(cost) and @best is some(best) and problem.cost_of(best) <= cost { break }
    decisions = @branches.pop() else break
    @explore(problem, decisions, limit)
  }
}

// Tries one solution from a branch, and splits the branch in two if it may hold a better one. If
// the steps reach `limit` before there's a solution to try, the branch is put back.
fn Search.explore(edit self, problem: Problem, take decisions: List<Decision>, limit: Int) {
  proved require @is_sound(problem) and decisions.size == problem.offers.size
  claim @is_sound(problem) and @is_no_worse_than(old self)

  @steps.count(:passes(1))
  bound = lower_bound(problem, decisions, @ceiling, limit, edit @steps) else return
  if not problem.goals.all(goal => bound.supply.has(goal)) {
    @branches.push(decisions)
    return
  }

  // Leaving out a solution's spare offers takes about a pass for each that it has.
  chosen = problem.solution_in(bound.supply)
  @steps.count(:passes(chosen.size))
  if problem.cost_of(chosen) <= @ceiling { @keep(problem, chosen) }
  if bound.cost > @ceiling { return }

  proof some_is_not_taken(problem, decisions, chosen)

  // A solution that uses an offer costs at least the bound plus what's unpaid of that offer.
  room = @ceiling - bound.cost
  for offer, unpaid in bound.unpaid {
    if unpaid > room { decisions[offer] = :refused }
  }

  // The bound covers the taken offers, and this solution costs more, so it has an open one.
  open = chosen.filter(offer => decisions[offer] == :open)
  pivot = open.max_by(offer => problem.offers[offer].cost) else never

  for decision in [Decision.taken, Decision.refused] {
    decisions[pivot] = decision
    @branches.push(decisions)
  }
}
