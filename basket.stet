// Collects offers a field at a time, by fixed routes, for as long as they fit a budget.

import ./problem { Problem, Supply }
import ./proofs/lists { are_positions }

pub type Basket {
  routes: Supply,
  pub readonly budget: Int,
  chosen: Set<Int>,
  pub readonly cost: Int,
  pub readonly supply: Supply,
  // What the basket would cost with each supplier that didn't fit. One supplier may have thousands
  // of wanted fields, and its way is traced once for them all.
  too_dear: Map<Int, Int> = Map(),
}
  claim @cost <= @budget and every _, cost in @too_dear { cost > @budget }

pub fn Basket.new(problem: Problem, take routes: Supply, chosen: [Int], budget: Int) -> Basket {
  proved require routes.is_complete(problem) and are_positions(chosen, problem.offers.size)
  proved require chosen.sum(offer => problem.price(offer)) <= budget

  Basket {
    routes,
    budget,
    chosen: Set.of(chosen),
    cost: problem.cost_of(chosen),
    supply: Supply.of(problem, chosen),
  }
}

// Returns what the basket costs with a way to this field, and adds that way if it fits.
pub fn Basket.try_adding(edit self, problem: Problem, field: Int) -> Int {
  if @supply.has(field) { return @cost }
  supplier = @routes.suppliers[field] else never
  if @too_dear.get(supplier) is some(cost) { return cost }

  extra = @way_to(problem, supplier).filter(offer => not @chosen.has(offer))
  cost = @cost + problem.cost_of(extra)
  if cost > @budget {
    @too_dear[supplier] = cost
  } else {
    @chosen.extend(extra)
    @cost = cost
    @supply.allow(problem, extra)
    @too_dear = Map()
  }

  cost
}

// Returns a supplier, those of its keys that the basket lacks, and so on.
fn Basket.way_to(self, problem: Problem, supplier: Int) -> List<Int> {
  var way = Set.of([supplier]), next = 0
  while next < way.size {
    decreases Size.largest() - next

    for key in problem.offers[way.key_at(next)].needs {
      if not @supply.has(key) { way.add(@routes.suppliers[key] else never) }
    }

    next += 1
  }

  way.into_list()
}
