// Counts a search's work in steps, which take about the same time however wide the sources are.

import ./problem { Problem }

pub type Work =
  // Looking at every offer, this many times.
  | passes(Size)
  | start_sweep
  // Adding a field to a sweep's zone, which reads the offers that give it.
  | add_field(givers: Size)
  // Having a sweep keep track of an offer.
  | track_offer(keys: Size)

// Looking at an offer takes a step, and one more for every so many of its fields.
const fields_per_step = 16

const steps_to_track_offer = 4

// This has a `where`, and not a claim, so that `stet add` can see that a bound's loop ends.
pub type Steps {
  // It's only compared with a limit, so it may stop at the largest Int.
  pub readonly total: Int = 0,
  pub readonly per_pass: Int,
} where per_pass >= 0

pub fn Steps.new(problem: Problem) -> Steps {
  var per_pass = problem.offers.size
  for offer in problem.offers {
    per_pass = per_pass.saturating_add((offer.needs.size + offer.gives.size) / fields_per_step)
  }

  Steps { per_pass }
}

pub fn Steps.count(edit self, work: Work) {
  claim @total >= old @total
  claim if work is :start_sweep { @total == min(old @total + 1, Int.max_value()) }

  @total = @total.saturating_add(match work {
    :passes(count) => @per_pass.saturating_mul(count)
    :start_sweep => 1
    :add_field(givers) => givers
    :track_offer(keys) => steps_to_track_offer + keys / fields_per_step
  })
}
