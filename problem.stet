// The choice of sources as a problem on numbers, with the expected fields left out.

import ./proofs/lists { are_positions, has_no_repeats, some_positions_cost_less }

part proofs/problem

// A source that could be asked.
pub data Offer { needs: List<Int>, gives: List<Int>, cost: Int }

// A solution is a set of offers that can be asked in some order, and that supplies every goal.
pub type Problem {
  pub readonly offers: List<Offer>,
  pub readonly goals: List<Int>,
  // For each field, the offers that give it and those that need it.
  pub readonly givers: List<List<Int>>,
  pub readonly users: List<List<Int>>,
}
  claim @users.size == @givers.size and is_well_posed(@givers.size, @offers, @goals)
  claim every field, givers in @givers {
    are_positions(givers, @offers.size)
      and every at, offer in @offers { givers.has(at) == offer.gives.has(field) }
  }
  claim every field, users in @users {
    are_positions(users, @offers.size)
      and every at, offer in @offers { users.has(at) == offer.needs.has(field) }
  }

// Whether every field exists, no offer lists one twice, and no sum of costs can overflow.
pub spec fn is_well_posed(field_count: Int, offers: [Offer], goals: [Int]) -> Bool {
  (every goal in goals { 0 <= goal < field_count })
    and (every offer in offers {
      are_positions(offer.needs, field_count)
        and are_positions(offer.gives, field_count)
        and offer.cost >= 0
    })
    and offers.sum(offer => offer.cost) <= Int.max_value()
}

pub fn Problem.new(field_count: Size, take offers: List<Offer>, take goals: List<Int>) -> Problem {
  proved require is_well_posed(field_count, offers, goals)
  claim result.offers == old offers and result.goals == old goals
  claim result.givers.size == field_count

  var givers = List.filled(field_count, List<Int>()), users = List.filled(field_count, List<Int>())
  for at, offer in offers {
    // Each index lists just the earlier offers that it should.
    invariant every field, listed in givers {
      are_positions(listed, at)
        and every other in 0..at { listed.has(other) == offers[other].gives.has(field) }
    }

    // The same goes for the keys.
    invariant every field, listed in users {
      are_positions(listed, at)
        and every other in 0..at { listed.has(other) == offers[other].needs.has(field) }
    }

    list_under(edit givers, offer.gives, at)
    list_under(edit users, offer.needs, at)
  }

  Problem { offers, goals, givers, users }
}

fn list_under(edit index: List<List<Int>>, fields: [Int], offer: Int) {
  proved require are_positions(fields, index.size)
  claim index.size == old index.size
  claim every field, listed in old index {
    index[field] == if fields.has(field) { listed + [offer] } else { listed }
  }

  for field in fields { index[field].push(offer) }
}

// Changes the goals, and keeps the offers.
pub fn Problem.aim_at(edit self, take goals: List<Int>) {
  proved require every goal in goals { 0 <= goal < @givers.size }
  claim @goals == old goals and @offers == old @offers
  claim @givers == old @givers and @users == old @users

  @goals = goals
}

pub fn Problem.cost_of(self, chosen: [Int]) -> Int {
  proved require are_positions(chosen, @offers.size)
  claim result == chosen.sum(offer => @cost(offer)) and result >= 0

  proof cost_fits(self, chosen)
  proof some_positions_cost_less(chosen, @offers.size, offer => @cost(offer))
  proof costs_add_up(self, @offers.size)
  chosen.sum(offer => @offers[offer].cost)
}

// Returns a solution from within a supply that has every goal. It has no offer to spare.
pub fn Problem.solution_in(self, supply: Supply) -> List<Int> {
  proved require supply.is_complete(self) and every goal in @goals { supply.gave(goal) }
  claim are_positions(result, @offers.size) and @is_solution(result)
  claim every offer in result { supply.allowed.has(offer) }

  var chosen = @trace_back(supply)
  for offer in chosen.sorted_by(each => -@offers[each].cost) {
    invariant are_positions(chosen, @offers.size) and @is_solution(chosen)

    others = chosen.filter(other => other != offer)
    if @is_solved_by(others) { chosen = others }
  }

  chosen
}

// Returns those of some fields that the chosen offers supply.
pub fn Problem.supplied_among(self, chosen: [Int], fields: [Int]) -> List<Int> {
  proved require are_positions(chosen, @offers.size)
  proved require every field in fields { 0 <= field < @givers.size }
  claim @leads_to(chosen, result) and every field in result { fields.has(field) }
  claim if @is_solution(chosen) {
    every goal in @goals { result.has(goal) == fields.has(goal) }
  }

  supply = Supply.of(self, chosen)
  proof suppliers_solve(self, supply, chosen)
  proof solution_is_supplied(self, supply, chosen)
  supply.among(fields)
}

fn Problem.is_solved_by(self, chosen: [Int]) -> Bool {
  proved require are_positions(chosen, @offers.size)
  claim if result { @is_solution(chosen) }

  supply = Supply.of(self, chosen)
  proof suppliers_solve(self, supply, chosen)
  @goals.all(goal => supply.has(goal))
}

// Returns the offers that supplied the goals, those that supplied their keys, and so on.
pub fn Problem.trace_back(self, supply: Supply) -> List<Int> {
  proved require supply.is_complete(self) and every goal in @goals { supply.gave(goal) }
  claim are_positions(result, @offers.size) and @is_solution(result)
  claim every offer in result { supply.allowed.has(offer) }

  var is_needed = List.filled(@givers.size, false), chosen = List<Int>()
  mark(edit is_needed, @goals)
  for at, offer in reverse supply.asked {
    invariant is_needed.size == @givers.size and every goal in @goals { is_needed[goal] }
    invariant has_no_repeats(chosen) and every each in chosen { supply.asked[at..].has(each) }
    invariant every each in chosen {
      every key in @offers[each].needs { is_needed[key] }
    }

    invariant every field, supplier in supply.suppliers {
      if is_needed[field] {
        supplier is some(each) and (chosen.has(each) or supply.asked[..at].has(each))
      }
    }

    if @offers[offer].gives.any(field => is_needed[field] and supply.suppliers[field] == offer) {
      chosen.push(offer)
      mark(edit is_needed, @offers[offer].needs)
    }
  }

  proof suppliers_solve(self, supply, chosen)
  chosen
}

fn mark(edit is_needed: List<Bool>, fields: [Int]) {
  proved require every field in fields { 0 <= field < is_needed.size }
  claim is_needed.size == old is_needed.size
  claim every field, was in old is_needed { is_needed[field] == (was or fields.has(field)) }

  for field in fields { is_needed[field] = true }
}

// Splits a solution into rounds, with each offer in the first round in which its keys are known.
pub fn Problem.rounds(self, chosen: [Int]) -> List<List<Int>> {
  proved require are_positions(chosen, @offers.size)
  claim every round in result {
    every offer in round { 0 <= offer < @offers.size }
  }

  supply = Supply.of(self, chosen)
  var rounds = List<List<Int>>(), known_from = List.filled(@givers.size, 0)
  for offer in supply.asked {
    invariant known_from.size == @givers.size
    invariant every first in known_from { 0 <= first <= rounds.size }
    invariant every listed in rounds {
      every each in listed { 0 <= each < @offers.size }
    }

    round = @offers[offer].needs.map(key => known_from[key]).max() else 0
    if round == rounds.size { rounds.push([]) }
    rounds[round].push(offer)
    for field in @offers[offer].gives {
      if supply.suppliers[field] == offer { known_from[field] = round + 1 }
    }
  }

  rounds.map(round => round.sorted())
}

// What comes of asking every allowed offer as soon as its keys are supplied.
pub type Supply {
  // For each offer, the number of keys that it lacks, plus one until it's allowed.
  waits: List<Size>,
  // For each field, the first offer that gave it.
  pub readonly suppliers: List<Int?>,
  pub readonly asked: List<Int>,
  pub readonly allowed: ProofOnly<List<Int>> = proof_only([]),
}
  claim are_positions(@asked, @waits.size)
  claim every offer, count in @waits { count >= 0 and @asked.has(offer) == (count == 0) }

pub fn Supply.of(problem: Problem, allowed: [Int]) -> Supply {
  proved require are_positions(allowed, problem.offers.size)
  claim result.is_complete(problem) and result.allowed == allowed

  var supply = Supply {
    waits: problem.offers.map(offer => offer.needs.size + 1),
    suppliers: List<Int?>.filled(problem.givers.size, none),
    asked: [],
  }

  supply.allow(problem, allowed)
  supply
}

pub fn Supply.has(self, field: Int) -> Bool {
  proved require 0 <= field < @suppliers.size
  claim result == @gave(field)

  @suppliers[field] is not none
}

// Returns those of some fields that it has.
pub fn Supply.among(self, fields: [Int]) -> List<Int> {
  proved require every field in fields { 0 <= field < @suppliers.size }
  claim every field: Int { result.has(field) == (fields.has(field) and @gave(field)) }

  fields.filter(field => @has(field))
}

// Allows offers that weren't allowed before. It works breadth first, which `rounds` relies on.
pub fn Supply.allow(edit self, problem: Problem, offers: [Int]) {
  proved require @is_complete(problem) and are_positions(offers, problem.offers.size)
  proved require every offer in offers { not @allowed.has(offer) }
  claim @is_complete(problem) and @allowed == old @allowed + offers
  claim every field in 0..problem.givers.size { @gave(field) or not (old self).gave(field) }

  var next = @asked.size
  @allowed = proof_only(@allowed + offers)
  @end_waits(offers)
  while next < @asked.size {
    invariant 0 <= next <= @asked.size and @is_sound(problem) and @has_given(problem, next)
    decreases Size.largest() - next

    @receive(problem, @asked[next])
    next += 1
  }
}

// Takes in the fields of an offer that has been asked.
fn Supply.receive(edit self, problem: Problem, offer: Int) {
  proved require @is_sound(problem) and @asked.has(offer)
  claim @is_sound(problem) and @allowed == old @allowed and (old @asked).is_prefix_of(@asked)
  claim every field in 0..problem.givers.size { @gave(field) or not (old self).gave(field) }
  claim every field in problem.offers[offer].gives { @gave(field) }

  for field in problem.offers[offer].gives {
    invariant @is_sound(problem) and @allowed == old @allowed and (old @asked).is_prefix_of(@asked)

    if @has(field) { continue }
    spec before = @suppliers
    @suppliers[field] = offer
    prove every each in problem.offers {
      lacking(each.needs, @suppliers) == lacking(each.needs, before) - Int(each.needs.has(field))
    } by {
      one_less_is_lacking(each.needs, before, field, offer)
    }

    @end_waits(problem.users[field])
  }
}

fn Supply.end_waits(edit self, offers: [Int]) {
  proved require are_positions(offers, @waits.size) and every offer in offers { @waits[offer] > 0 }
  claim @waits.size == old @waits.size and (old @asked).is_prefix_of(@asked)
  claim every offer, count in old @waits { @waits[offer] == count - Int(offers.has(offer)) }
  claim @suppliers == old @suppliers and @allowed == old @allowed

  for offer in offers {
    @waits[offer] -= 1
    if @waits[offer] == 0 { @asked.push(offer) }
  }
}

// The claims above are written in these terms.

pub spec fn Problem.cost(self, offer: Int) -> Int { @offers.get(offer)?.cost else 0 }

pub spec data Fields { numbers: List<Int> }

// Whether asking these offers could add nothing to these fields.
pub spec fn Problem.is_stuck(self, offers: [Int], fields: Fields) -> Bool {
  every at, offer in @offers {
    if offers.has(at) and every key in offer.needs { fields.numbers.has(key) } {
      every field in offer.gives { fields.numbers.has(field) }
    }
  }
}

// Whether asking these offers can't get stuck before it has each of these fields.
pub spec fn Problem.leads_to(self, offers: [Int], goals: [Int]) -> Bool {
  every fields: Fields {
    if @is_stuck(offers, fields) {
      every goal in goals { fields.numbers.has(goal) }
    }
  }
}

pub spec fn Problem.is_solution(self, offers: [Int]) -> Bool { @leads_to(offers, @goals) }

pub spec fn Problem.is_solution_within(self, offers: [Int], ceiling: Int) -> Bool {
  are_positions(offers, @offers.size)
    and @is_solution(offers)
    and offers.sum(offer => @cost(offer)) <= ceiling
}

pub spec fn Supply.gave(self, field: Int) -> Bool { @suppliers.get(field) is some(some(_)) }

// Whether every offer that could be asked has been, and has given its fields.
pub spec fn Supply.is_complete(self, problem: Problem) -> Bool {
  @is_sound(problem) and @has_given(problem, @asked.size)
}

pub spec fn Supply.allows_all(self, problem: Problem) -> Bool {
  @is_complete(problem) and every offer in 0..problem.offers.size { @allowed.has(offer) }
}

// Whether each of these offers was asked with keys that are either had or from another of them.
pub spec fn Supply.is_way(self, problem: Problem, had: Supply, way: [Int]) -> Bool {
  every offer in way {
    @asked.has(offer)
      and problem.offers.get(offer) is some(each)
      and every key in each.needs { had.gave(key) or @is_from(way, key) }
  }
}
