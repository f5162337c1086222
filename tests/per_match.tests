// Examples of sources that are paid per match, through the public interface.

import gather { BudgetTooLow, Plan, Source }
import /helpers { per_match, shown, source }
import ./run { Run }

fn vendors() -> List<Source> {
  [
    source("crm", "id", "name email", 2),
    per_match("finder", "email", "phone", 30),
    per_match("broker", "email", "phone", 40),
    source("bureau", "name", "score", 35),
  ]
}

// Goes as far as handing out the lookup from finder.
fn with_finder_out(wanted: Str = "phone", budget: Int? = none) -> Run {
  var run = Run.new(vendors(), wanted, budget)
  expect run.ask() == "crm"
  run.answer("crm")
  expect run.ask() == "finder"
  run
}

test "a match is planned at its full cost, and is charged once, when it's answered" {
  var run = Run.new(vendors(), "phone", none)
  expect run.gathering.plan() == Plan { rounds: [["crm"], ["finder"]], cost: 32, is_cheapest: true }
  expect run.ask() == "crm" and run.gathering.spent() == 2
  run.answer("crm")
  expect run.ask() == "finder" and run.gathering.spent() == 2
  run.answer("finder")
  expect run.gathering.spent() == 32 and run.outcome() == "phone for 32"

  expect run.gathering.answer(
    "finder",
    each(:found(Map()), :not_found, :failed("late")),
  ) fails :already_answered("finder")
  expect run.gathering.answer("broker", :found(Map())) fails :not_asked("broker")
  expect run.gathering.spent() == 32 and run.outcome() == "phone for 32"
}

test "a lookup that finds nothing or fails is free, and can't be turned into a match" {
  var run = with_finder_out()
  run.gathering.answer("finder", each(:not_found, :failed("timed out")))
  expect run.answer("finder") fails :already_answered("finder")
  expect run.rounds() == "broker" and run.outcome() == "phone for 42"
}

test "a field that every vendor misses is explained as usual" {
  var run = with_finder_out()
  run.gathering.answer("finder", :not_found)
  expect run.ask() == "broker"
  run.gathering.answer("broker", :failed("timed out"))
  expect run.outcome()
    == " for 2\nphone is unreachable: "
      + "finder found nothing for phone; broker failed to give phone (timed out)"
}

test "an answer that's found is a match, even with no fields" {
  var run = with_finder_out()
  run.gathering.answer("finder", :found(Map()))
  expect run.gathering.spent() == 32
  expect run.rounds() == "broker" and run.outcome() == "phone for 72"
}

test "a source that's paid per match gets no preference, and the others are charged for a miss" {
  var run = Run.new(vendors() + [source("directory", "email", "phone", 29)], "phone", none)
  expect run.gathering.plan()
    == Plan { rounds: [["crm"], ["directory"]], cost: 31, is_cheapest: true }
  expect run.ask() == "crm"
  run.answer("crm")
  expect run.ask() == "directory"
  run.gathering.answer("directory", :not_found)
  expect run.rounds() == "finder" and run.outcome() == "phone for 61"
}

test "a match is waited for and charged, even if its field has come from elsewhere" {
  sources = [per_match("finder", "id", "phone", 30), source("crm", "id", "name", 2)]
  var run = Run.new(sources + [source("archive", "id", "name phone", 50)], "phone name", none)
  expect run.ask() == "finder crm"
  run.gathering.answer("crm", :not_found)
  expect run.rounds() == "archive" and run.refusal() == "still waiting for finder"
  expect run.gathering.record().keys() == ["phone", "name"] and run.gathering.spent() == 52
  run.answer("finder")
  expect run.outcome() == "phone name for 82"
}

test "a miss leaves its money for the next vendor" {
  var run = with_finder_out(budget: 42)
  run.gathering.answer("finder", each(:not_found, :failed("timed out")))
  expect run.rounds() == "broker" and run.outcome() == "phone for 42"

  run = with_finder_out(budget: 41)
  run.gathering.answer("finder", :not_found)
  expect run.rounds() == ""
    and run.outcome() == " for 2\nphone is over budget: it would cost 40 more"
}

test "a miss leaves its money for a field that was passed over" {
  plan = Run.new(vendors(), "phone score", 40).gathering.plan()
  expect shown(plan.rounds) == "crm, finder" and plan.passed_over == ["score"]

  var run = with_finder_out("phone score", 40)
  run.gathering.answer("finder", :not_found)
  expect run.rounds() == "bureau"
  expect run.outcome() == "score for 37\nphone is over budget: it would cost 40 more"
}

test "nothing else can use the money for a lookup that may still match" {
  var run = with_finder_out("phone score", 40)
  expect run.gathering.spent() == 2 and run.gathering.held() == 30
  run.gathering.set_budget(66)
  expect run.ask() == "" and run.gathering.plan().passed_over == ["score"]
  run.answer("finder")
  expect run.gathering.spent() == 32 and run.gathering.held() == 0
  expect run.rounds() == ""
  expect run.outcome() == "phone for 32\nscore is over budget: it would cost 35 more"
}

test "a budget that a match would break is refused, until that lookup has missed" {
  var run = with_finder_out()
  expect run.gathering.set_budget(31) fails BudgetTooLow { budget: 31, spent: 2 }
  expect run.gathering.set_budget(2) fails BudgetTooLow { budget: 2, spent: 2 }
  expect "{BudgetTooLow { budget: 2, spent: 2 }}"
    == "a budget of 2 doesn't cover the 2 already spent and the lookups that are out"

  run.gathering.set_budget(32)
  run.gathering.answer("finder", :not_found)
  expect run.gathering.held() == 0
  run.gathering.set_budget(2)
}

test "a miss frees its money even if its field has come from elsewhere" {
  sources = [
    per_match("finder", "id", "phone", 30),
    source("crm", "id", "name", 2),
    source("archive", "id", "name phone", 50),
    source("bureau", "name", "score", 25),
  ]

  var run = Run.new(sources, "phone name score", 82)
  expect run.ask() == "finder crm"
  run.gathering.answer("crm", :not_found)
  expect run.rounds() == "archive"
  expect run.refusal() == "still waiting for finder"
  expect run.gathering.spent() == 52 and run.gathering.plan().passed_over == ["score"]
  run.gathering.answer("finder", each(:not_found, :failed("timed out")))
  expect run.rounds() == "bureau" and run.outcome() == "phone name score for 77"
}

test "a miss and a match with costs as large as an Int don't overflow" {
  most = Int.max_value()
  sources = [per_match("a", "id", "goal", most / 2), per_match("b", "id", "goal", most / 2 + 1)]
  var run = Run.new(sources, "goal", most / 2 + 1)
  expect run.ask() == "a"
  run.gathering.answer("a", :not_found)
  expect run.rounds() == "b" and run.outcome() == "goal for {most / 2 + 1}"
}

// Only dialer has a use for finder's phone, and it needs crm's email too.
fn with_dialer(take finder: Source = per_match("finder", "id", "phone", 30)) -> List<Source> {
  [
    source("crm", "id", "name email", 2),
    finder,
    source("dialer", "phone email", "carrier", 1),
    source("bureau", "name", "score", 35),
  ]
}

fn with_finder_not_needed() -> Run {
  var run = Run.new(with_dialer(), "carrier score", 40)
  expect run.ask() == "crm finder" and run.refusal() == "still gathering carrier"
  run.answer("crm", without: "email")
  expect run.ask() == "" and run.refusal() == "still waiting for finder"
  run
}

test "finishing waits for money that's held, so the total has a late match" {
  var run = with_finder_not_needed()
  run.answer("finder")
  expect run.outcome()
    == " for 32\ncarrier is unreachable: dialer needs email to give carrier; "
      + "crm answered without email\nscore is over budget: it would cost 35 more"
  expect run.gathering.finish().is_sure
}

test "finishing waits for money that's held, so a late miss can buy a field" {
  var run = with_finder_not_needed()
  run.gathering.answer("finder", :not_found)
  expect run.rounds() == "bureau"
  expect run.outcome()
    == "score for 37\ncarrier is unreachable: dialer needs phone and email to give carrier; "
      + "finder found nothing for phone; crm answered without email"
  expect run.gathering.finish().is_sure
}

fn with_carrier_lost(finder: Source) -> Run {
  var run = Run.new(with_dialer(finder), "carrier", none)
  expect run.ask() == "crm finder"
  run.answer("crm", without: "email")
  run
}

test "with no budget too, finishing waits for just those lookups that hold money" {
  var run = with_carrier_lost(per_match("finder", "id", "phone", 30))
  expect run.refusal() == "still waiting for finder"
  run.gathering.answer("finder", :failed("down"))
  expect run.gathering.finish().spent == 2

  expect with_carrier_lost(source("finder", "id", "phone", 30)).gathering.finish().spent == 32
  expect with_carrier_lost(per_match("finder", "id", "phone", 0)).gathering.finish().spent == 2
}

test "the lookups that hold money are named in the order declared, not the order handed out" {
  sources = [
    per_match("late", "key", "a", 3),
    per_match("early", "id", "b", 4),
    source("login", "id", "key"),
    source("crm", "id", "c"),
    source("joiner", "a b c", "goal"),
  ]

  var run = Run.new(sources, "goal", none)
  expect run.ask() == "early login crm"
  run.answer("login")
  expect run.ask() == "late"
  run.gathering.answer("crm", :not_found)
  expect run.refusal() == "still waiting for late, early"
}
