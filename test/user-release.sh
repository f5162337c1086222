#!/bin/sh
# Adds the package to new programs and releases them. A user's release proves the generic code again
# for their own type of value, so it can fail even though every proof here passes.
set -eu
package=$PWD
scratch=$(mktemp -d)
trap 'rm -rf "$scratch"' EXIT
cd "$scratch"

stet new . tool empty
stet add "$package" local/gather > added.txt 2>&1 || { cat added.txt; exit 1; }
if grep -E 'panic|guard|terminate' added.txt; then
  echo "adding the package gives the warning above"
  exit 1
fi

# Takes the type of the values, and one such value.
release_with() {
  cat > src/main.stet <<EOF
import local/gather { Catalog, Gathering, Source }

pub type Value = number(F64) | words(List<Text>)

fn main() {
  bureau = Source { name: "bureau", needs: ["id"], gives: ["score"], cost: 150 }
  catalog = Catalog.new([Source { name: "crm", needs: ["id"], gives: ["email", "phone"] }, bureau])
  value: $1 = $2
  var gathering = Gathering<$1>.new(catalog, ["email", "phone"], Map.of_pairs([("id", value)]))
  Console.print("cost {gathering.plan().cost}")
  while gathering.next_round() is some(round) {
    for lookup in round { gathering.answer(lookup.source, :found(Map.of_pairs([("email", value)]))) }
  }

  outcome = gathering.finish()
  Console.print("{outcome.record.keys().join(" ")}; {outcome.unreachable.size} unreachable")

  var capped = Gathering<$1>.new(catalog, ["score"], Map.of_pairs([("id", value)]))
  capped.set_budget(10)
  for quote in capped.finish().over_budget { Console.print("{quote}, with {capped.spent()} spent") }

  vendors = Catalog.new([Source { ..bureau, is_paid_per_match: true }])
  var billed = Gathering<$1>.new(vendors, ["score"], Map.of_pairs([("id", value)]))
  _ = billed.next_round()
  Console.print("{billed.held()} held")
  billed.answer("bureau", :not_found)
  Console.print("{billed.spent()} spent on a miss")
}
EOF
  stet release
  test "$(out/main)" = "cost 1
email; 1 unreachable
score is over budget: it would cost 150 more, with 0 spent
150 held
0 spent on a miss"
}

release_with Text '"ada"'
release_with Value ':number(7.5)'
