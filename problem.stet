// The choice of sources as a problem on numbers, with the known fields left out.

// A source that could be asked. Neither list has a field twice.
pub data Offer { needs: List<Int>, gives: List<Int>, cost: Int }

// A solution is a set of offers that can be asked in some order, and that supplies every goal.
pub type Problem {
  pub readonly offers: List<Offer>,
  pub readonly goals: List<Int>,
  // For each field, the offers that give it and those that need it.
  pub readonly givers: List<List<Int>>,
  users: List<List<Int>>,
}

pub fn Problem.new(field_count: Size, take offers: List<Offer>, take goals: List<Int>) -> Problem {
  var givers = List.filled(field_count, List<Int>()), users = List.filled(field_count, List<Int>())
  for at, offer in offers {
    for field in offer.gives { givers[field].push(at) }
    for field in offer.needs { users[field].push(at) }
  }

  Problem { offers, goals, givers, users }
}

pub fn Problem.cost_of(self, chosen: [Int]) -> Int { chosen.sum(offer => @offers[offer].cost) }

// Returns a solution from within a supply that has every goal. It has no offer to spare.
pub fn Problem.solution_in(self, supply: Supply) -> List<Int> {
  var chosen = @trace_back(supply)
  for offer in chosen.sorted_by(each => -@offers[each].cost) {
    others = chosen.filter(other => other != offer)
    if @is_solved_by(others) { chosen = others }
  }

  chosen
}

fn Problem.is_solved_by(self, chosen: [Int]) -> Bool {
  supply = Supply.of(self, chosen)
  @goals.all(goal => supply.has(goal))
}

// Returns the offers that supplied the goals, those that supplied their keys, and so on.
fn Problem.trace_back(self, supply: Supply) -> List<Int> {
  var is_needed = List.filled(@givers.size, false), chosen = List<Int>()
  for goal in @goals { is_needed[goal] = true }
  for offer in reverse supply.asked {
    if @offers[offer].gives.any(field => is_needed[field] and supply.suppliers[field] == offer) {
      chosen.push(offer)
      for key in @offers[offer].needs { is_needed[key] = true }
    }
  }

  chosen
}

// Splits a solution into rounds, with each offer in the first round in which its keys are known.
pub fn Problem.rounds(self, chosen: [Int]) -> List<List<Int>> {
  supply = Supply.of(self, chosen)
  var rounds = List<List<Int>>(), known_from = List.filled(@givers.size, 0)
  for offer in supply.asked {
    round = @offers[offer].needs.map(key => known_from[key]).max() else 0
    if round == rounds.size { rounds.push([]) }
    rounds[round].push(offer)
    for field in @offers[offer].gives {
      if supply.suppliers[field] == offer { known_from[field] = round + 1 }
    }
  }

  rounds.map(round => round.sorted())
}

// What comes of asking every allowed offer as soon as its keys are supplied.
pub type Supply {
  // For each offer, the number of keys that it lacks, plus one until it's allowed.
  waits: List<Int>,
  // For each field, the first offer that gave it.
  suppliers: List<Int?>,
  asked: List<Int>,
}

pub fn Supply.of(problem: Problem, allowed: [Int]) -> Supply {
  var supply = Supply {
    waits: problem.offers.map(offer => offer.needs.size + 1),
    suppliers: List<Int?>.filled(problem.givers.size, none),
    asked: [],
  }

  supply.allow(problem, allowed)
  supply
}

pub fn Supply.has(self, field: Int) -> Bool { @suppliers[field] is not none }

// Allows offers that weren't allowed before. It works breadth first, which `rounds` relies on.
pub fn Supply.allow(edit self, problem: Problem, offers: [Int]) {
  var next = @asked.size
  for offer in offers { @end_a_wait(offer) }
  while next < @asked.size {
    offer = @asked[next]
    next += 1
    for field in problem.offers[offer].gives {
      if @has(field) { continue }
      @suppliers[field] = offer
      for user in problem.users[field] { @end_a_wait(user) }
    }
  }
}

fn Supply.end_a_wait(edit self, offer: Int) {
  @waits[offer] -= 1
  if @waits[offer] == 0 { @asked.push(offer) }
}
