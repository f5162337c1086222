// Why a supply's counts are right, and why its suppliers are a solution.

part of problem

pub proof fn cost_fits(problem: Problem, chosen: [Int]) {
  require are_positions(chosen, problem.offers.size)
  claim 0 <= chosen.sum(offer => problem.cost(offer)) <= Int.max_value()

  some_positions_cost_less(chosen, problem.offers.size, offer => problem.cost(offer))
  costs_add_up(problem, problem.offers.size)
}

proof fn costs_add_up(problem: Problem, count: Int) {
  require 0 <= count <= problem.offers.size
  claim range_list(0, count).sum(offer => problem.cost(offer))
    == problem.offers[..count].sum(offer => offer.cost)

  if count > 0 { costs_add_up(problem, count - 1) }
}

spec fn lacking(keys: [Int], suppliers: [Int?]) -> Int {
  keys.count(key => suppliers.get(key) is not some(some(_)))
}

proof fn one_less_is_lacking(keys: [Int], suppliers: [Int?], field: Int, offer: Int) {
  require has_no_repeats(keys), 0 <= field < suppliers.size, suppliers[field] is none
  claim lacking(keys, suppliers.with_item_at(field, offer))
    == lacking(keys, suppliers) - Int(keys.has(field))

  if keys.size > 0 {
    one_less_is_lacking(keys[..keys.size - 1], suppliers, field, offer)
  }
}

// Whether the counts are right, each field came from an asked offer that gives it, and each offer
// was asked after those that supplied its keys.
spec fn Supply.is_sound(self, problem: Problem) -> Bool {
  @waits.size == problem.offers.size
    and @suppliers.size == problem.givers.size
    and (every at, offer in problem.offers {
      @waits[at] == lacking(offer.needs, @suppliers) + Int(not @allowed.has(at))
    })
    and (every field, supplier in @suppliers {
      if supplier is some(offer) { @asked.has(offer) and problem.offers[offer].gives.has(field) }
    })
    and every at, offer in @asked {
      every key in problem.offers[offer].needs {
        @suppliers[key] is some(supplier) and @asked[..at].has(supplier)
      }
    }
}

// Whether the first offers that were asked have given all of their fields.
spec fn Supply.has_given(self, problem: Problem, count: Int) -> Bool {
  every at, offer in @asked {
    if at < count and problem.offers.get(offer) is some(asked) {
      every field in asked.gives { @gave(field) }
    }
  }
}

// Whether these offers include the supplier of each key that one of them was asked with.
spec fn Supply.is_traced(self, problem: Problem, chosen: [Int]) -> Bool {
  every at, offer in problem.offers {
    if chosen.has(at) and @asked.has(at) {
      every key in offer.needs { @is_from(chosen, key) }
    }
  }
}

pub spec fn Supply.is_from(self, chosen: [Int], field: Int) -> Bool {
  @suppliers.get(field) is some(some(offer)) and chosen.has(offer)
}

// Offers are a solution if they include the goals' suppliers, their keys' suppliers, and so on.
proof fn suppliers_solve(problem: Problem, supply: Supply, chosen: [Int]) {
  require supply.is_sound(problem), supply.is_traced(problem, chosen)
  claim every fields: Fields {
    if problem.is_stuck(chosen, fields) {
      every field in 0..problem.givers.size {
        if supply.is_from(chosen, field) { fields.numbers.has(field) }
      }
    }
  } by {
    if problem.is_stuck(chosen, fields) {
      all_give_before_stuck(problem, supply, chosen, fields, supply.asked.size)
    }
  }
}

// Wherever such offers get stuck, each has given its fields, by induction on the order of asking.
proof fn all_give_before_stuck(
  problem: Problem,
  supply: Supply,
  chosen: [Int],
  fields: Fields,
  count: Int,
) {
  require supply.is_sound(problem), supply.is_traced(problem, chosen)
  require problem.is_stuck(chosen, fields), 0 <= count <= supply.asked.size
  claim every offer in supply.asked[..count] {
    if chosen.has(offer) {
      every field in problem.offers[offer].gives { fields.numbers.has(field) }
    }
  }

  if count > 0 {
    all_give_before_stuck(problem, supply, chosen, fields, count - 1)
  }
}

// A complete supply is stuck, so it has every goal if it allows a solution.
pub proof fn solution_is_supplied(problem: Problem, supply: Supply, chosen: [Int]) {
  require supply.is_complete(problem), every offer in chosen { supply.allowed.has(offer) }
  claim if problem.is_solution(chosen) {
    every goal in problem.goals { supply.gave(goal) }
  }

  spec all = range_list(0, problem.givers.size)
  spec had = Fields { numbers: all.filter(field => supply.gave(field)) }
  prove every field in 0..problem.givers.size {
    all[field] == field and had.numbers.has(field) == supply.gave(field)
  }

  prove every at, offer in problem.offers {
    if chosen.has(at) and every key in offer.needs { supply.gave(key) } { supply.asked.has(at) }
  }

  prove problem.is_stuck(chosen, had)
}

// A supply that allows a way has all of its fields, by induction on the order of the routes.
pub proof fn way_is_supplied(
  problem: Problem,
  routes: Supply,
  way: [Int],
  before: Supply,
  after: Supply,
  count: Int,
) {
  require routes.is_sound(problem), routes.is_way(problem, before, way)
  require after.is_complete(problem), every offer in way { after.allowed.has(offer) }
  require every field in 0..problem.givers.size { after.gave(field) or not before.gave(field) }
  require 0 <= count <= routes.asked.size
  claim every offer in routes.asked[..count] {
    if way.has(offer) {
      every field in problem.offers[offer].gives { after.gave(field) }
    }
  }

  if count > 0 {
    way_is_supplied(problem, routes, way, before, after, count - 1)
    spec last = routes.asked[count - 1]
    prove if way.has(last) {
      every key in problem.offers[last].needs { after.gave(key) }
    }
  }
}
