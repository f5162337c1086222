import random
import ./helpers { no_limit }
import ./problem { Offer }

// Each offer gives two of three goals, so the first bound is below what any solution costs.
fn triangle() -> Problem {
  Problem.new(
    3,
    [
      Offer { needs: [], gives: [0, 1], cost: 2 },
      Offer { needs: [], gives: [1, 2], cost: 2 },
      Offer { needs: [], gives: [0, 2], cost: 2 },
    ],
    [0, 1, 2],
  )
}

test "a search that's cut short still has a solution, and doesn't call it the cheapest" {
  hurried = solve(triangle(), 0)
  expect hurried.chosen?.size == 2 and not hurried.is_final
  patient = solve(triangle(), no_limit)
  expect patient.chosen?.size == 2 and patient.is_final
}

test "the largest costs don't overflow" {
  third = Int.max_value() / 3
  problem =
    Problem.new(3, triangle().offers.map(offer => Offer { ..offer, cost: third }), [0, 1, 2])
  expect solve(problem, no_limit).chosen is some(chosen) and problem.cost_of(chosen) == 2 * third
}

// The model: asks any chosen offer that it can, over and over.
fn supplied_by(offers: [Offer], chosen: [Int]) -> Set<Int> {
  var fields = Set<Int>()
  for _ in chosen {
    for at in chosen {
      if offers[at].needs.all(key => fields.has(key)) { fields.extend(offers[at].gives) }
    }
  }

  fields
}

fn is_solution(problem: Problem, chosen: [Int]) -> Bool {
  supplied_by(problem.offers, chosen).has_all(Set.of(problem.goals))
}

fn lowest_cost_of_any_subset(problem: Problem) -> Int {
  all = List.filled_by(problem.offers.size, at => at)
  var lowest = Int.max_value()
  for bits in 0..(1 << all.size) {
    subset = all.filter(at => ((bits >> at) & 1) == 1)
    cost = subset.sum(at => problem.offers[at].cost)
    if cost < lowest and is_solution(problem, subset) { lowest = cost }
  }

  lowest
}

fn random_problem(seed: u64) -> Problem {
  var rng = random.new(seed)
  field_count = 4 + rng.below(6)
  cost_limit = if rng.below(2) == 0 { 3 } else { 20 }
  offers = List.filled_by(6 + rng.below(5), _ => Offer {
    needs: Set.of(List.filled_by(rng.below(3), _ => rng.below(field_count))).into_list(),
    gives: Set.of(List.filled_by(1 + rng.below(4), _ => rng.below(field_count))).into_list(),
    cost: rng.below(cost_limit),
  })

  reachable = supplied_by(offers, List.filled_by(offers.size, at => at))
  Problem.new(field_count, offers, reachable.keys().filter(_ => rng.below(4) > 0))
}

test "the search agrees with trying every subset, at any limit" {
  set_time_limit(120s)
  var improved = 0
  for seed in 0..2000 {
    problem = random_problem(u64(seed))
    lowest = lowest_cost_of_any_subset(problem)
    var with_less = Int.max_value()
    for limit in [0, 100, no_limit] {
      finding = solve(problem, limit)
      chosen = finding.chosen else panic("there's always a solution")
      expect problem.cost_of(chosen) <= replace(edit with_less, problem.cost_of(chosen))
      expect is_solution(problem, chosen)
      expect not chosen.any(spare => is_solution(problem, chosen.filter(at => at != spare)))
      expect finding.is_final or limit != no_limit
      if problem.cost_of(chosen) != lowest {
        expect not finding.is_final
        improved += 1
      }
    }
  }

  // The problems have to be hard enough that the first solution is sometimes not the best.
  expect improved >= 50
}

test "a search under a ceiling finds a solution just when one fits, or else isn't final" {
  set_time_limit(120s)
  var cut_short = 0
  for seed in 0..500 {
    problem = random_problem(u64(seed))
    lowest = lowest_cost_of_any_subset(problem)
    for ceiling in [lowest - 1, lowest, lowest + 3, Int.max_value()] {
      for limit in [0, 1, no_limit] {
        Finding { chosen, is_final, .. } = solve_within(problem, ceiling, limit)
        expect is_final or limit != no_limit
        if chosen is some(found) {
          expect is_solution(problem, found) and problem.cost_of(found) <= ceiling
          expect problem.cost_of(found) == lowest or not is_final
        } else if ceiling >= lowest {
          expect not is_final
          if limit > 0 { cut_short += 1 }
        }
      }
    }
  }

  // The problems have to be hard enough that the first solution sometimes doesn't fit.
  expect cut_short >= 10
}

test "a search stops at a solution that's cheap enough" {
  settled = solve_within(triangle(), 9, no_limit, enough: 4)
  expect settled.chosen?.size == 2 and not settled.is_final
  expect solve_within(triangle(), 9, no_limit, enough: 3).steps > settled.steps
}

// Only one dear offer needs no key, so a bound has to pay its way through most of the others.
fn deep_problem(seed: u64, top: Int) -> Problem {
  var rng = random.new(seed)
  most_keys = 1 + rng.below(3)
  offers = List.filled_by(600, _ => Offer {
    needs: Set.of(List.filled_by(1 + rng.below(most_keys), _ => rng.below(200))).into_list(),
    gives: Set.of(List.filled_by(1 + rng.below(12), _ => rng.below(200))).into_list(),
    cost: 1 + rng.below(1_000_000) * top / 1_000_000,
  })

  way_in = Offer { needs: [], gives: List.filled_by(20, at => 199 - at), cost: 3 * top }
  Problem.new(200, offers + [way_in], [0, 1, 2])
}

test "a search runs over its limit by just a pass, a reading of the offers and one tidying" {
  for seed in 0..20 {
    for top in [20, 10_000, 1_000_000_000] {
      problem = deep_problem(u64(seed), top)
      reading = problem.offers.sum(offer => offer.gives.size)
      for limit in [1, 5000, 50_000] {
        finding = solve_within(problem, Int.max_value(), limit)

        // Tidying a solution takes a pass for each of its offers, and none here has 40.
        tidying = if finding.chosen is none { 0 } else { 40 }
        expect finding.steps <= limit + reading + (1 + tidying) * Steps.new(problem).per_pass
      }
    }
  }
}
