import ./problem { Offer }
import ./routes

// Fields 1 and 2 each need field 0 as a key, and field 3 needs them both.
fn diamond() -> Problem {
  Problem.new(
    4,
    [
      Offer { needs: [], gives: [0], cost: 10 },
      Offer { needs: [0], gives: [1], cost: 2 },
      Offer { needs: [0], gives: [2], cost: 3 },
      Offer { needs: [1, 2], gives: [3], cost: 1 },
    ],
    [],
  )
}

fn basket_with(budget: Int) -> Basket { Basket.new(diamond(), routes.cheap(diamond()), [], budget) }

test "a key is paid for once, within a way and between ways" {
  var at_once = basket_with(16), by_steps = basket_with(16)
  expect at_once.try_adding(diamond(), 3) == 16 and at_once.supply.has(3)
  expect [1, 0, 2, 3].map(field => by_steps.try_adding(diamond(), field)) == [12, 12, 15, 16]
}

test "a way that doesn't fit is priced, and none of it is added" {
  var basket = basket_with(15)
  expect basket.try_adding(diamond(), 3) == 16 and basket.try_adding(diamond(), 3) == 16
  expect basket.cost == 0 and not basket.supply.has(0)
  expect basket.try_adding(diamond(), 2) == 13 and basket.cost == 13
}

test "a way that didn't fit is priced again once the basket has changed" {
  offers = [
    Offer { needs: [], gives: [0], cost: 4 },
    Offer { needs: [0], gives: [1], cost: 3 },
    Offer { needs: [], gives: [0, 2], cost: 5 },
  ]

  problem = Problem.new(3, offers, [])
  var basket = Basket.new(problem, routes.cheap(problem), [], 6)
  expect [1, 2, 1].map(field => basket.try_adding(problem, field)) == [7, 5, 8]
}
