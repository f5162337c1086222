// Picks the goals that a budget allows, in their order of priority, and prices the rest.
//
// A goal is first tried by routes, which takes no search. Only one that doesn't fit that way is
// searched for, and all of those searches share one limit.

import ./basket { Basket }
import ./cheapest { Finding }
import ./problem { Problem, Supply, solution_is_supplied }
import ./proofs/lists { are_positions, part_costs_less }
import ./routes

// The cost of the cheapest way that was found to a goal that's passed over.
pub data Quote {
  goal: Int,
  price: Int,
  // Whether there's known to be no cheaper way of the kind that was looked for.
  is_final: Bool,
}

pub data Picks {
  // All of the goals that the chosen offers supply.
  taken: List<Int>,
  chosen: List<Int>,
  // Whether no goal that's passed over would fit, and no cheaper offers supply those taken.
  is_cheapest: Bool,
  // If nothing is taken, this has the price of each goal by itself.
  quotes: List<Quote>,
}

// Takes each goal in turn if it fits along with those already taken. `guide` is a solution for all
// of the goals, whose routes are the best ones when the budget nearly covers it.
pub fn pick(
  take problem: Problem,
  goals: [Int],
  guide: Set<Int>,
  budget: Int,
  limit: Size,
) -> Picks {
  proved require budget >= 0 and problem.is_solution(range_list(0, problem.offers.size))
  proved require every goal in goals { problem.goals.has(goal) }
  claim result.is_within(old problem, goals, budget)
  claim every quote in result.quotes { goals.has(quote.goal) and quote.price > budget }
  claim if result.taken.is_empty() {
    every goal in goals { result.quotes.any(quote => quote.goal == goal) }
  }

  cheap_routes = routes.cheap(problem)
  guided_routes = routes.through(problem, guide)
  proof solution_is_supplied(problem, cheap_routes, range_list(0, problem.offers.size))
  proof solution_is_supplied(problem, guided_routes, range_list(0, problem.offers.size))
  var picker = Picker {
    baskets: [
      Basket.new(problem, cheap_routes, [], budget),
      Basket.new(problem, guided_routes, [], budget),
    ],
    floors: routes.floors(problem),
    cheap_routes,
    problem,
    budget,
    steps_left: limit,
  }

  is_exact = picker.go_through(goals, :fit).all(quote => quote.is_final)
  if picker.taken.is_empty() {
    // Prices get just the steps that are left over. They may yet find a goal that fits.
    quotes = picker.go_through(goals, :lowest_price)
    if picker.taken.is_empty() {
      return Picks { taken: [], chosen: [], is_cheapest: is_exact, quotes }
    }
  }

  picker.finish(goals, is_exact)
}

// What to search for, when a goal doesn't fit by routes.
type Aim = fit | lowest_price

type Picker {
  // Its goals are those of the latest search.
  problem: Problem,
  budget: Int,
  cheap_routes: Supply,
  floors: List<Int>,
  taken: List<Int> = [],
  // Each of these supplies all of the goals that are taken.
  baskets: List<Basket>,
  steps_left: Size,
}

// Returns a quote for each goal that it passes over.
fn Picker.go_through(edit self, goals: [Int], aim: Aim) -> List<Quote> {
  proved require @is_sound(goals)
  claim @is_sound(goals) and @has_terms_of(old self)
  claim every quote in result { goals.has(quote.goal) and quote.price > @budget }
  claim if @taken.is_empty() {
    every goal in goals { result.any(quote => quote.goal == goal) }
  }

  var quotes = List<Quote>()
  for at, goal in goals {
    // Until a goal is taken, every one has a quote, and that's for the goal by itself.
    invariant if @taken.is_empty() { quotes.map(quote => quote.goal) == goals[..at] }

    quote = @try_adding(proof_only(goals), goal, if @taken.is_empty() { aim } else { :fit })
    if quote.price > @budget { quotes.push(quote) } else { @take_goal(proof_only(goals), goal) }
  }

  quotes
}

// A basket that couldn't afford the goal has no more use.
fn Picker.take_goal(edit self, goals: ProofOnly<[Int]>, goal: Int) {
  proved require @is_sound(goals) and goals.has(goal)
  proved require any basket in @baskets { basket.supply.gave(goal) }
  claim @is_sound(goals) and @has_terms_of(old self) and not @taken.is_empty()

  prove @baskets.count(basket => basket.supply.gave(goal)) > 0
  @taken.push(goal)
  @baskets.retain(basket => basket.supply.has(goal))
  prove @baskets.size > 0
}

// Prices a goal along with those taken. If that fits, then at least one basket now supplies it.
fn Picker.try_adding(edit self, goals: ProofOnly<[Int]>, goal: Int, aim: Aim) -> Quote {
  proved require @is_sound(goals) and goals.has(goal)
  claim @is_sound(goals) and @has_terms_of(old self) and @taken == old @taken
  claim result.goal == goal
  claim result.price > @budget or any basket in @baskets { basket.supply.gave(goal) }

  var price = Int.max_value()
  for at in 0..@baskets.size {
    invariant @is_sound(goals) and @baskets.size == old @baskets.size
    invariant at == 0 or price > @budget or any basket in @baskets { basket.supply.gave(goal) }
    invariant at > 0 or price == Int.max_value()

    price = min(price, @baskets[at].try_adding(@problem, goal))
  }

  if price <= @budget { return Quote { goal, price, is_final: false } }

  ceiling = if aim == :fit { @budget } else { price - 1 }
  if @floors[goal] > ceiling { return Quote { goal, price, is_final: true } }
  if @steps_left == 0 { return Quote { goal, price, is_final: false } }

  // One hard goal mustn't use up the steps that easy ones after it need.
  @problem.aim_at(@taken + [goal])
  finding = @search(ceiling, @steps_left.ceil_div(2), enough: @budget)
  if finding.chosen is some(chosen) {
    price = @problem.cost_of(chosen)
    if price <= @budget {
      basket = Basket.new(@problem, @cheap_routes, chosen, @budget)
      proof solution_is_supplied(@problem, basket.supply, chosen)
      @baskets = [basket]
    }
  }

  Quote { goal, price, is_final: finding.is_final }
}

// Makes the cheapest plan for the goals taken, and for any others that come with them.
fn Picker.finish(edit self, goals: [Int], is_exact: Bool) -> Picks {
  proved require @is_sound(goals) and not @taken.is_empty()
  claim result.is_within(old @problem, goals, old @budget)
  claim not result.taken.is_empty() and result.quotes.is_empty()

  supply = copy (@baskets.min_by(basket => basket.cost) else never).supply
  prove supply.allowed.sum(offer => @problem.cost(offer)) <= @budget
  @problem.aim_at(supply.among(goals))
  prove @problem.goals.has(@taken[0])
  first = @problem.solution_in(supply)
  proof part_costs_less(first, supply.allowed, offer => @problem.cost(offer))
  finding = @search(@problem.cost_of(first) - 1, @steps_left)
  chosen = finding.chosen else first
  taken = @problem.supplied_among(chosen, goals)
  Picks { taken, chosen, is_cheapest: is_exact and finding.is_final, quotes: [] }
}

fn Picker.search(edit self, ceiling: Int, limit: Size, enough: Int? = none) -> Finding {
  claim identical(self, Picker { ..old self, steps_left: @steps_left })
  claim if result.chosen is some(chosen) { @problem.is_solution_within(chosen, ceiling) }

  finding = cheapest.solve_within(@problem, ceiling, limit, enough)
  @steps_left -= finding.steps.clamp(0, @steps_left)
  finding
}

// The claims above are written in these terms.

// Whether the chosen offers fit the budget, and lead to the goals that are taken.
pub spec fn Picks.is_within(self, problem: Problem, goals: [Int], budget: Int) -> Bool {
  are_positions(@chosen, problem.offers.size)
    and @chosen.sum(offer => problem.cost(offer)) <= budget
    and problem.leads_to(@chosen, @taken)
    and every goal in @taken { goals.has(goal) }
}

spec fn Picker.is_sound(self, goals: [Int]) -> Bool {
  @floors.size == @problem.givers.size
    and @cheap_routes.is_complete(@problem)
    and (every goal in goals { @cheap_routes.gave(goal) })
    and (every goal in @taken { goals.has(goal) })
    and @baskets.size > 0
    and every basket in @baskets {
      basket.is_sound(@problem)
        and basket.budget == @budget
        and (every goal in goals { basket.routes.gave(goal) })
        and every goal in @taken { basket.supply.gave(goal) }
    }
}

spec fn Picker.has_terms_of(self, other: Picker) -> Bool {
  @problem.offers == other.problem.offers and @budget == other.budget
}
