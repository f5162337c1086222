// Examples of gatherings with a budget, through the public interface.

import gather { BudgetTooLow, Catalog, Gathering, OverBudget, Plan, Source, Unfinished }
import random
import /bench/drawing { overlapping }
import /helpers { shown, source }
import ./run { Run }

fn services() -> List<Source> {
  [
    source("crm", "id", "name phone email", 2),
    source("billing", "id", "email balance", 5),
    source("broker", "email", "phone", 40),
    source("loyalty", "email", "tier", 1),
    source("bureau", "name", "score", 150),
  ]
}

fn start(wanted: Str, budget: Int?, sources: [Source] = services()) -> Run {
  Run.new(sources, wanted, budget)
}

test "a field that doesn't fit is priced, and is bought once the budget covers that price" {
  var run = start("score phone tier", 10)
  expect run.gathering.plan()
    == Plan { rounds: [["crm"], ["loyalty"]], cost: 3, is_cheapest: true, passed_over: ["score"] }
  expect run.rounds() == "crm, loyalty"
  expect run.outcome() == "phone tier for 3\nscore is over budget: it would cost 150 more"
  expect run.gathering.finish().over_budget
    == [OverBudget { field: "score", price: 150, is_lowest: true }]

  run.gathering.set_budget(152)
  expect run.rounds() == ""
  run.gathering.set_budget(153)
  expect run.gathering.finish() fails Unfinished { fields: ["score"], waiting_for: [] }
  expect run.rounds() == "bureau"
  expect run.outcome() == "score phone tier for 153"
}

test "the order of the request is its priority" {
  var run = start("balance tier", 5)
  expect run.rounds() == "billing"
  expect run.outcome() == "balance for 5\ntier is over budget: it would cost 1 more"

  run = start("tier balance", 5)
  expect run.rounds() == "crm, loyalty"
  expect run.outcome() == "tier for 3\nbalance is over budget: it would cost 5 more"
}

test "a field is taken if any plan fits, even one that gets the earlier fields another way" {
  var run = start("tier balance", 6)
  expect run.rounds() == "billing, loyalty"
  expect run.outcome() == "tier balance for 6"
}

fn with_crm_down(budget: Int) -> Text {
  var run = start("phone tier", budget)
  expect run.ask() == "crm"
  run.gathering.answer("crm", :failed("down"))
  "{run.rounds()}: {run.outcome()}"
}

test "after a setback, the fields are chosen again with what's left" {
  expect with_crm_down(10)
    == "billing, loyalty: tier for 8\nphone is over budget: it would cost 40 more"
  expect with_crm_down(47)
    == "billing, broker: phone for 47\ntier is over budget: it would cost 1 more"
  expect with_crm_down(48) == "billing, broker loyalty: phone tier for 48"
}

test "a field that was passed over is taken when an earlier one becomes unreachable" {
  var run = start("score balance", 152)
  plan = run.gathering.plan()
  expect shown(plan.rounds) == "crm, bureau" and plan.passed_over == ["balance"]
  expect run.ask() == "crm"
  run.answer("crm", without: "name")
  expect run.rounds() == "billing"
  expect run.outcome()
    == "balance for 7\n"
      + "score is unreachable: bureau needs name to give score; crm answered without name"
}

test "a budget of 0 buys only what's free" {
  fax = "fax is unreachable: no source gives fax"
  tier = "tier is over budget: it would cost 3 more"
  var run = start("id fax tier phone", 0)
  expect run.outcome() == "id for 0\n{fax}\n{tier}\nphone is over budget: it would cost 2 more"
  expect run.rounds() == ""

  run = start("id fax tier phone", 0, services() + [source("cache", "id", "phone", 0)])
  expect run.rounds() == "cache"
  expect run.outcome() == "id phone for 0\n{fax}\n{tier}"
}

test "lookups that are out are paid for, and a budget below that is refused" {
  var run = start("phone balance", 7)
  expect run.ask() == "crm billing" and run.gathering.spent() == 7
  expect run.gathering.set_budget(6) fails BudgetTooLow { budget: 6, spent: 7 }
  expect run.gathering.set_budget(-1) fails BudgetTooLow { budget: -1, spent: 7 }
  run.answer("billing")
  expect run.gathering.finish() fails Unfinished { fields: ["phone"], waiting_for: [] }
  run.gathering.answer("crm", :not_found)
  expect run.rounds() == ""
  expect run.outcome() == "balance for 7\nphone is over budget: it would cost 40 more"
  expect "{BudgetTooLow { budget: 6, spent: 7 }}" == "a budget of 6 is below the 7 already spent"
}

test "a budget can be set on the way, and a copy has its own" {
  var run = start("score tier", none)
  expect run.ask() == "crm"
  run.answer("crm")
  var rich = copy run
  run.gathering.set_budget(3)
  rich.gathering.set_budget(Int.max_value())
  expect run.rounds() == "loyalty" and rich.rounds() == "loyalty bureau"
  expect run.outcome() == "tier for 3\nscore is over budget: it would cost 150 more"
  expect rich.outcome() == "score tier for 153"
}

test "a field that was passed over is no longer named once it's unreachable" {
  var run = start("score tier balance", 3)
  expect run.ask() == "crm" and run.gathering.plan().passed_over == ["score", "balance"]
  run.answer("crm", without: "name")
  expect run.gathering.plan().passed_over == ["balance"]
}

test "a price counts on a lookup that's out, until it's answered without the key" {
  var run = start("tier", none)
  expect run.ask() == "crm"
  run.gathering.set_budget(2)
  expect run.ask() == ""
  expect run.outcome() == " for 2\ntier is over budget: it would cost 1 more"
  run.answer("crm", without: "email")
  expect run.outcome() == " for 2\ntier is over budget: it would cost 6 more"
}

test "costs and a budget as large as an Int don't overflow" {
  most = Int.max_value()
  sources = [source("a", "id", "key", most - 1), source("b", "key", "goal", 1)]
  var run = start("goal", most - 1, sources)
  expect run.gathering.set_budget(Int.min_value()) fails BudgetTooLow { .. }
  expect run.outcome() == " for 0\ngoal is over budget: it would cost {most} more"
  run.gathering.set_budget(most)
  expect run.rounds() == "a, b" and run.outcome() == "goal for {most}"
}

test "each price is for its field alone, so two that share a key cost less than their sum" {
  sources = [
    source("crm", "id", "name email", 2),
    source("billing", "id", "email balance", 5),
    source("loyalty", "email", "tier"),
    source("bureau", "name", "score", 150),
  ]

  var run = start("tier score tier", 0, sources)
  expect run.gathering.finish().over_budget == [
    OverBudget { field: "tier", price: 3, is_lowest: true },
    OverBudget { field: "score", price: 152, is_lowest: true },
  ]

  run.gathering.set_budget(153)
  expect run.rounds() == "crm, loyalty bureau" and run.outcome() == "tier score for 153"
}

test "a field that's hard to price leaves steps for an easy one after it" {
  var rng = random.new(1)
  sources = overlapping(edit rng, 400, 200) + [
    Source { name: "hard", needs: List.filled_by(80, at => "f{at}"), gives: ["score"] },
    Source { name: "a", gives: ["a"], cost: 2 },
    Source { name: "b", gives: ["b"], cost: 2 },
    Source { name: "both", gives: ["a", "b"], cost: 3 },
    Source { name: "easy", needs: ["a", "b"], gives: ["tier"] },
  ]

  known = Map.of(List.filled_by(5, at => "f{at}"), field => (field, 0))
  var gathering = Gathering<Int>.new(Catalog.new(sources), ["score", "tier"], known, 200_000)
  gathering.set_budget(0)
  [score, tier] = gathering.finish().over_budget else panic("both are over budget")
  expect not score.is_lowest and tier == OverBudget { field: "tier", price: 4, is_lowest: true }
}
