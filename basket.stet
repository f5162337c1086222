// Collects offers a field at a time, by fixed routes, for as long as they fit a budget.

import ./problem { Problem, Supply, cost_fits, way_is_supplied }
import ./proofs/lists { are_positions }

pub type Basket {
  pub readonly routes: Supply,
  pub readonly budget: Int,
  chosen: Set<Int>,
  pub readonly cost: Int,
  pub readonly supply: Supply,
  // What the basket would cost with each supplier that didn't fit. One supplier may have thousands
  // of wanted fields, and its way is traced once for them all.
  too_dear: Map<Int, Int> = Map(),
}
  claim @cost <= @budget and every _, cost in @too_dear { cost > @budget }

pub fn Basket.new(problem: Problem, take routes: Supply, chosen: [Int], budget: Int) -> Basket {
  proved require routes.is_complete(problem) and are_positions(chosen, problem.offers.size)
  proved require chosen.sum(offer => problem.cost(offer)) <= budget
  claim result.is_sound(problem) and result.budget == budget and result.supply.allowed == chosen
  claim identical(result.routes, old routes)

  Basket {
    routes,
    budget,
    chosen: Set.of(chosen),
    cost: problem.cost_of(chosen),
    supply: Supply.of(problem, chosen),
  }
}

// Returns what the basket costs with a way to this field, and adds that way if it fits.
pub fn Basket.try_adding(edit self, problem: Problem, field: Int) -> Int {
  proved require @is_sound(problem) and @routes.gave(field)
  claim @is_sound(problem) and @budget == old @budget and identical(@routes, old @routes)
  claim (result <= @budget) == @supply.gave(field)
  claim every each in 0..problem.givers.size { @supply.gave(each) or not (old @supply).gave(each) }

  if @supply.has(field) { return @cost }
  supplier = @routes.suppliers[field] else never
  if @too_dear.get(supplier) is some(cost) { return cost }

  way = @way_to(problem, supplier)
  extra = way.filter(offer => not @chosen.has(offer))
  proof cost_fits(problem, @supply.allowed + extra)
  cost = @cost + problem.cost_of(extra)
  if cost > @budget {
    @too_dear[supplier] = cost
  } else {
    spec before = @supply
    @chosen.extend(extra)
    @cost = cost
    @supply.allow(problem, extra)
    @too_dear = Map()
    proof way_is_supplied(problem, @routes, way, before, @supply, @routes.asked.size)
  }

  cost
}

// Returns a supplier, those of its keys that the basket lacks, and so on.
fn Basket.way_to(self, problem: Problem, supplier: Int) -> List<Int> {
  proved require @is_sound(problem) and @routes.asked.has(supplier)
  claim are_positions(result, problem.offers.size) and result.has(supplier)
  claim @routes.is_way(problem, @supply, result)

  var way = Set.of([supplier]), next = 0
  while next < way.size {
    invariant 0 <= next <= way.size and way.has(supplier)
    invariant every offer in way { @routes.asked.has(offer) }
    invariant every offer in way.keys()[..next] {
      every key in problem.offers[offer].needs { @is_had_by(way, key) }
    }

    decreases Size.largest() - next

    spec start = way.keys()
    keys = problem.offers[way.key_at(next)].needs
    for at, key in keys {
      invariant start.is_prefix_of(way.keys()) and way.has(supplier)
      invariant every offer in start[..next] {
        every each in problem.offers[offer].needs { @is_had_by(way, each) }
      }

      invariant every each in keys[..at] { @is_had_by(way, each) }

      if not @supply.has(key) { way.add(@routes.suppliers[key] else never) }
    }

    next += 1
  }

  way.into_list()
}

// The claims above are written in these terms.

// Whether the supply and the cost are those of the chosen offers.
pub spec fn Basket.is_sound(self, problem: Problem) -> Bool {
  @routes.is_complete(problem)
    and @supply.is_complete(problem)
    and are_positions(@supply.allowed, problem.offers.size)
    and (every offer: Int { @chosen.has(offer) == @supply.allowed.has(offer) })
    and @cost == @supply.allowed.sum(offer => problem.cost(offer))
}

spec fn Basket.is_had_by(self, way: Set<Int>, key: Int) -> Bool {
  @supply.gave(key) or (@routes.suppliers.get(key) is some(some(offer)) and way.has(offer))
}
