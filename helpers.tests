// Shorthand for tests, in which a list of names is written as words.

import ./catalog { Source }
import ./gather { Gathering }

// A search limit that no test reaches.
pub const no_limit = 1 << 56

pub fn names(words: Str) -> List<Text> { words.words().map(word => "{word}") }

pub fn source(name: Str, needs: Str, gives: Str, cost: Int = 1) -> Source {
  Source { name, needs: names(needs), gives: names(gives), cost }
}

pub fn per_match(name: Str, needs: Str, gives: Str, cost: Int) -> Source {
  Source { ..source(name, needs, gives, cost), is_paid_per_match: true }
}

// Writes rounds as in "a b, c".
pub fn shown(rounds: [List<Text>]) -> Text { rounds.map(round => round.join(" ")).join(", ") }

// Takes the next round, and returns its sources as in "a b".
pub fn ask(edit gathering: Gathering<Int>) -> Text {
  (gathering.next_round() else []).map(lookup => lookup.source).join(" ")
}

pub fn without_repeats(names: [Text]) -> List<Text> {
  var kept = List<Text>()
  for name in names { kept.push_unique(name) }
  kept
}
