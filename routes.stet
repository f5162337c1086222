// Finds a way to every field at once, with no search.
//
// Routes are a supply in which every offer is allowed. The way to a field is its supplier, the
// suppliers of that offer's keys, and so on.

import ./problem { Problem, Supply }
import ./proofs/lists { are_positions }

// Returns the routes with the lowest separate costs, which are usually cheap.
pub fn cheap(problem: Problem) -> Supply {
  claim result.allows_all(problem)

  in_order_of(problem, separate_costs(problem).offers)
}

// Returns routes that keep to the preferred offers wherever those lead.
pub fn through(problem: Problem, preferred: Set<Int>) -> Supply {
  claim result.allows_all(problem)

  in_order_of(problem, List.filled_by(problem.offers.size, offer => Int(not preferred.has(offer))))
}

// Adds up the goals' separate costs. That may stop at the largest Int, which no solution is above.
pub fn separate_cost(problem: Problem) -> Int {
  costs = separate_costs(problem).fields
  var total = 0
  for goal in problem.goals { total = total.saturating_add(costs[goal]) }
  total
}

// Returns a cost for each field that no way to it is below, by counting just its dearest keys.
pub fn floors(problem: Problem) -> List<Int> {
  claim result.size == problem.givers.size

  estimate(problem, (a, b) => max(a, b)).fields
}

// Each offer and each field pays for all of its own keys, as if no two keys shared a lookup.
fn separate_costs(problem: Problem) -> Estimates {
  estimate(problem, (a, b) => a.saturating_add(b))
}

fn in_order_of(problem: Problem, ranks: [Int]) -> Supply {
  proved require ranks.size == problem.offers.size
  claim result.allows_all(problem)

  order = List.filled_by(ranks.size, offer => offer).sorted_by(offer => ranks[offer])
  var supply = Supply.of(problem, [])
  for at, offer in order {
    invariant supply.is_complete(problem) and supply.allowed == order[..at]

    supply.allow(problem, [offer])
  }

  supply
}

// What each offer and each field costs with its keys. It's the largest Int for one that can't be
// reached, or whose estimate is beyond that.
data Estimates { offers: List<Int>, fields: List<Int> }

// Dijkstra's algorithm, in which an offer waits for all of its keys and combines their costs.
fn estimate(problem: Problem, combine: fn(Int, Int) -> Int) -> Estimates {
  claim result.offers.size == problem.offers.size and result.fields.size == problem.givers.size

  var offers = List.filled(problem.offers.size, Int.max_value())
  var fields = List.filled(problem.givers.size, Int.max_value())
  var waits = problem.offers.map(offer => offer.needs.size), ready = Heap<(Int, Int)>()
  for at, offer in problem.offers {
    invariant every entry in ready.items() { 0 <= entry.1 < problem.offers.size }

    if offer.needs.is_empty() { ready.push((offer.cost, at), is_cheaper) }
  }

  // Each offer becomes ready just once.
  for _ in problem.offers {
    invariant every entry in ready.items() { 0 <= entry.1 < problem.offers.size }

    (cost, offer) = ready.pop(is_cheaper) else break
    offers[offer] = cost
    for field in problem.offers[offer].gives {
      invariant every entry in ready.items() { 0 <= entry.1 < problem.offers.size }

      if fields[field] <= cost { continue }
      fields[field] = cost
      for user in problem.users[field] {
        invariant every entry in ready.items() { 0 <= entry.1 < problem.offers.size }

        if waits[user] > 1 {
          waits[user] -= 1
        } else {
          var keys_cost = 0
          for key in problem.offers[user].needs { keys_cost = combine(keys_cost, fields[key]) }
          ready.push((keys_cost.saturating_add(problem.offers[user].cost), user), is_cheaper)
        }
      }
    }
  }

  Estimates { offers, fields }
}

// Orders the offers that are ready. Each is a cost with its keys, and then the offer's number.
fn is_cheaper(a: (Int, Int), b: (Int, Int)) -> Bool { a < b }
