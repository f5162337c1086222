import ./cheapest
import ./helpers { no_limit }
import ./problem { Offer }

fn pick_from(offers: [Offer], goals: [Int], budget: Int, limit: Size) -> Picks {
  problem = Problem.new(8, offers, goals)
  guide = cheapest.solve(problem, no_limit).chosen else panic("there's always a solution")
  pick(problem, goals, Set.of(guide), budget, limit)
}

// Fields 0 and 1 cost 2 each or 3 together, and field 2 costs 9.
fn pair() -> List<Offer> {
  [
    Offer { needs: [], gives: [0], cost: 2 },
    Offer { needs: [], gives: [1], cost: 2 },
    Offer { needs: [], gives: [0, 1], cost: 3 },
    Offer { needs: [], gives: [2], cost: 9 },
  ]
}

test "goals are taken in order, and one that doesn't fit holds up none after it" {
  expect pick_from(pair(), [2, 1, 0], 2, no_limit)
    == Picks { taken: [1], chosen: [1], is_cheapest: true, quotes: [] }
  expect pick_from(pair(), [2, 1, 0], 11, no_limit).taken == [2, 1]
  expect pick_from(pair(), [2, 1, 0], 4, no_limit).chosen == [2]
}

test "the guide's routes are tried even with no search" {
  picks = pick_from(pair(), [0, 1, 2], 3, limit: 0)
  expect picks.taken == [0, 1] and picks.chosen == [2]
}

test "a goal that fits by no route is found by the search, or else the plan isn't the cheapest" {
  offers = pair() + [Offer { needs: [], gives: [0, 1, 2], cost: 10 }]
  expect pick_from(offers, [0, 1, 2], 3, no_limit)
    == Picks { taken: [0, 1], chosen: [2], is_cheapest: true, quotes: [] }
  expect pick_from(offers, [0, 1, 2], 3, limit: 0)
    == Picks { taken: [0], chosen: [0], is_cheapest: false, quotes: [] }
}

// Field 3 needs both of the pair, and the guide gets them from a source that also gives field 2.
fn pair_as_keys() -> List<Offer> {
  pair() + [
    Offer { needs: [0, 1], gives: [3], cost: 1 },
    Offer { needs: [], gives: [0, 1, 2], cost: 10 },
  ]
}

test "when nothing fits, each goal has its lowest price, or one that isn't called so" {
  nine = Quote { goal: 2, price: 9, is_final: true }
  expect pick_from(pair_as_keys(), [3, 2], 1, no_limit).quotes
    == [Quote { goal: 3, price: 4, is_final: true }, nine]
  expect pick_from(pair_as_keys(), [3, 2], 1, limit: 0).quotes
    == [Quote { goal: 3, price: 5, is_final: false }, nine]
}

test "at any limit, a goal is either taken or priced above the budget" {
  picks = pick_from(pair_as_keys(), [3, 2], 4, limit: each(0..100))
  expect picks.taken == [3]
    or (not picks.is_cheapest and picks.quotes.map(quote => quote.price) == [5, 9])
}
