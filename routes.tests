import ./problem { Offer }

// Field 2 can be had for 7 through both of the others, or for 9 by itself. Field 3 can't be had.
fn two_keys(direct_cost: Int = 9) -> Problem {
  Problem.new(
    4,
    [
      Offer { needs: [], gives: [2], cost: direct_cost },
      Offer { needs: [0, 1], gives: [2], cost: 1 },
      Offer { needs: [], gives: [0], cost: 2 },
      Offer { needs: [], gives: [1], cost: 4 },
      Offer { needs: [3], gives: [3, 2], cost: 0 },
    ],
    [],
  )
}

test "a cheap route counts the cost of every key" {
  expect cheap(two_keys(8)).suppliers == [2, 3, 1, none]
  expect cheap(two_keys(6)).suppliers == [2, 3, 0, none]
}

test "a route keeps to the preferred offers, and takes others where those don't lead" {
  expect through(two_keys(), Set.of([1, 2, 3])).suppliers == [2, 3, 1, none]
  expect through(two_keys(), Set.of([0])).suppliers == [2, 3, 0, none]
}

test "a separate cost counts a key again for each goal that it leads to" {
  var problem = two_keys()
  problem.aim_at([1, 2])
  expect separate_cost(problem) == 4 + 7
}

test "a floor counts only the dearest key" {
  expect floors(two_keys()) == [2, 4, 5, Int.max_value()]
}

test "there's a route even where keys are counted more often than an Int can hold" {
  offers = List.filled_by(80, step => Offer {
    needs: if step == 0 { [] } else { [2 * step - 2, 2 * step - 1] },
    gives: [2 * step, 2 * step + 1],
    cost: 1,
  })

  problem = Problem.new(160, offers, [])
  expect cheap(problem).suppliers[159] == 79 and floors(problem)[159] == 80
}
