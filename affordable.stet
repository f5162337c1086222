// Picks the goals that a budget allows, in their order of priority, and prices the rest.
//
// A goal is first tried by routes, which takes no search. Only one that doesn't fit that way is
// searched for, and all of those searches share one limit.

import ./basket { Basket }
import ./cheapest { Finding }
import ./problem { Problem, Supply }
import ./proofs/lists { are_positions }
import ./routes

// The cost of the cheapest way that was found to a goal that's passed over.
pub data Quote {
  goal: Int,
  price: Int,
  // Whether there's known to be no cheaper way of the kind that was looked for.
  is_final: Bool,
}

pub data Picks {
  // All of the goals that the chosen offers supply.
  taken: List<Int>,
  chosen: List<Int>,
  // Whether no goal that's passed over would fit, and no cheaper offers supply those taken.
  is_cheapest: Bool,
  // If nothing is taken, this has the price of each goal by itself.
  quotes: List<Quote>,
}

// Takes each goal in turn if it fits along with those already taken. `guide` is a solution for all
// of the goals, whose routes are the best ones when the budget nearly covers it.
pub fn pick(
  take problem: Problem,
  goals: [Int],
  guide: Set<Int>,
  budget: Int,
  limit: Size,
) -> Picks {
  cheap_routes = routes.cheap(problem)
  var picker = Picker {
    baskets: [
      Basket.new(problem, cheap_routes, [], budget),
      Basket.new(problem, routes.through(problem, guide), [], budget),
    ],
    floors: routes.floors(problem),
    cheap_routes,
    problem,
    budget,
    steps_left: limit,
  }

  is_exact = picker.go_through(goals, :fit).all(quote => quote.is_final)
  if picker.taken.is_empty() {
    // Prices get just the steps that are left over. They may yet find a goal that fits.
    quotes = picker.go_through(goals, :lowest_price)
    if picker.taken.is_empty() {
      return Picks { taken: [], chosen: [], is_cheapest: is_exact, quotes }
    }
  }

  picker.finish(goals, is_exact)
}

// What to search for, when a goal doesn't fit by routes.
type Aim = fit | lowest_price

type Picker {
  // Its goals are those of the latest search.
  problem: Problem,
  budget: Int,
  cheap_routes: Supply,
  floors: List<Int>,
  taken: List<Int> = [],
  // Each of these supplies all of the goals that are taken.
  baskets: List<Basket>,
  steps_left: Size,
}

// Returns a quote for each goal that it passes over.
fn Picker.go_through(edit self, goals: [Int], aim: Aim) -> List<Quote> {
  var quotes = List<Quote>()
  for goal in goals {
    quote = @try_adding(goal, if @taken.is_empty() { aim } else { :fit })
    if quote.price > @budget {
      quotes.push(quote)
    } else {
      @taken.push(goal)
      @baskets.retain(basket => basket.supply.has(goal))
    }
  }

  quotes
}

// Prices a goal along with those taken. If that fits, then at least one basket now supplies it.
fn Picker.try_adding(edit self, goal: Int, aim: Aim) -> Quote {
  var price = Int.max_value()
  for edit basket in @baskets { price = min(price, basket.try_adding(@problem, goal)) }
  if price <= @budget { return Quote { goal, price, is_final: false } }

  ceiling = if aim == :fit { @budget } else { price - 1 }
  if @floors[goal] > ceiling { return Quote { goal, price, is_final: true } }
  if @steps_left == 0 { return Quote { goal, price, is_final: false } }

  // One hard goal mustn't use up the steps that easy ones after it need.
  @problem.aim_at(@taken + [goal])
  finding = @search(ceiling, enough: @budget, limit: @steps_left.ceil_div(2))
  if finding.chosen is some(chosen) {
    price = @problem.cost_of(chosen)
    if price <= @budget {
      @baskets = [Basket.new(@problem, @cheap_routes, chosen, @budget)]
    }
  }

  Quote { goal, price, is_final: finding.is_final }
}

// Makes the cheapest plan for the goals taken, and for any others that come with them.
fn Picker.finish(edit self, goals: [Int], is_exact: Bool) -> Picks {
  supply = copy (@baskets.min_by(basket => basket.cost) else never).supply
  @problem.aim_at(goals.filter(goal => supply.has(goal)))
  first = @problem.solution_in(supply)
  finding = @search(@problem.cost_of(first) - 1, enough: -1, limit: @steps_left)
  chosen = finding.chosen else first
  supplied = Supply.of(@problem, chosen)
  Picks {
    taken: goals.filter(goal => supplied.has(goal)),
    chosen,
    is_cheapest: is_exact and finding.is_final,
    quotes: [],
  }
}

fn Picker.search(edit self, ceiling: Int, enough: Int, limit: Size) -> Finding {
  finding = cheapest.solve_within(@problem, ceiling, enough, limit)
  @steps_left -= finding.steps.clamp(0, @steps_left)
  finding
}
