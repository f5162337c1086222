// Examples of gatherings with no budget, through the public interface.

import gather { Answer, AnswerError, Catalog, Gathering, Lookup, Plan, Source }
import tasks
import /helpers { source }
import ./run { Run }

test "names that differ only in their case are different names" {
  sources = [source("crm", "id", "email"), source("CRM", "id", "Email", 2)]
  var run = Run.new(sources, "Email EMAIL", none)
  expect run.ask() == "CRM"
  expect run.answer("crm") fails AnswerError.not_asked("crm")
  run.gathering.answer("CRM", :found(Map.of_pairs([("email", 1), ("Email", 2)])))
  expect run.outcome() == "Email for 2\nEMAIL is unreachable: no source gives EMAIL"
}

fn plan_with_direct_at(cost: Int) -> Plan {
  sources = [
    source("direct", "id", "tier", cost),
    source("crm", "id", "email"),
    source("members", "email", "member"),
    source("loyalty", "member", "tier"),
  ]

  Run.new(sources, "tier", none).gathering.plan()
}

test "the cheapest plan is chosen, even if it takes more rounds" {
  expect plan_with_direct_at(4)
    == Plan { rounds: [["crm"], ["members"], ["loyalty"]], cost: 3, is_cheapest: true }
  expect plan_with_direct_at(2) == Plan { rounds: [["direct"]], cost: 2, is_cheapest: true }
}

test "answering a whole round before asking for the next lets one source cover for two" {
  sources = [
    source("a", "id", "name"),
    source("b", "id", "phone"),
    source("c", "id", "name", 3),
    source("d", "id", "phone", 3),
    source("bundle", "id", "name phone", 4),
  ]

  var patient = Run.new(sources, "name phone", none)
  expect patient.ask() == "a b"
  patient.gathering.answer("a", :failed("down"))
  var hasty = copy patient
  patient.gathering.answer("b", :failed("down"))
  expect patient.rounds() == "bundle" and patient.outcome() == "name phone for 6"

  expect hasty.rounds() == "c"
  hasty.gathering.answer("b", :failed("down"))
  expect hasty.rounds() == "d" and hasty.outcome() == "name phone for 8"
  expect patient.gathering.finish().is_sure and hasty.gathering.finish().is_sure
}

test "a source that found nothing isn't tried again with another version of its key" {
  sources = [
    source("crm", "id", "name email", 2),
    source("billing", "id", "email balance", 5),
    source("loyalty", "email", "tier"),
    source("bureau", "name", "score", 150),
  ]

  (old_email, new_email) = (1, 2)
  var run = Run.new(sources, "name balance email tier", none)
  expect run.ask() == "crm billing"
  run.gathering.answer("billing", :found(Map.of_pairs([("email", old_email), ("balance", 0)])))
  expect run.gathering.next_round() is some([lookup])
    and lookup.source == "loyalty"
    and lookup.keys["email"] == old_email
  run.gathering.answer("loyalty", :not_found)
  run.gathering.answer("crm", :found(Map.of_pairs([("name", 0), ("email", new_email)])))
  expect run.ask() == "" and run.gathering.record()["email"] == old_email
  expect run.outcome()
    == "name balance email for 8\ntier is unreachable: loyalty found nothing for tier"
}

test "gatherings that share a catalog don't affect each other" {
  catalog = Catalog.new([
    Source { name: "cache", needs: ["id"], gives: ["score"] },
    Source { name: "database", needs: ["id"], gives: ["score"], cost: 9 },
  ])

  scores = tasks.map([1, 2, 3, 4], id => {
    var gathering = Gathering<Int>.new(catalog, ["score"], Map.of_pairs([("id", id)]))
    while gathering.next_round() is some(round) {
      answers = tasks.map(round, lookup => ask_slowly(lookup))
      for at, lookup in round { gathering.answer(lookup.source, answers[at]) }
    }

    gathering.finish().record["score"]
  })

  expect scores == [100, 2, 300, 4]
}

// The cache has only the even ids.
fn ask_slowly(lookup: Lookup<Int>) -> Answer<Int> {
  id = lookup.keys["id"]
  _ = tasks.sleep(10ms * id)
  if lookup.source == "database" { return :found(Map.of_pairs([("score", id * 100)])) }
  if id % 2 == 0 { :found(Map.of_pairs([("score", id)])) } else { :not_found }
}
