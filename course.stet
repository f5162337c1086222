// Which plan a gathering follows, and when that plan is dropped.
//
// The plan with no budget, or unbudgeted plan, is followed whenever it fits what's left. While it
// doesn't, a selection of the fields is followed in its place. Each is kept for as long as it's of
// use, since a second search takes time, and may not find as good a plan.

part of gather

// The plans that are in force.
data Course {
  unbudgeted: Unbudgeted,
  // There's one only if the unbudgeted plan doesn't fit.
  selection: Frozen<Selection>? = none,
}

// The plan that lookups are handed out from.
fn Course.followed(self) -> read Choice {
  if @selection is some(selection) { selection.choice } else { @unbudgeted.choice.value }
}

data Unbudgeted {
  choice: Frozen<Choice>,
  // How many sources had been asked when it was chosen or last followed. Any that have been asked
  // since then were for a selection.
  asked_before: Size,
}

// What a gathering keeps of its course between calls.
type Plans {
  unbudgeted: Unbudgeted? = none,
  selection: Frozen<Selection>? = none,
  // Whether the course has to be decided again. A plan that's still here may then be taken up.
  must_decide: Bool = true,
}

// A new budget drops the selection, so that the fields are chosen again from the first.
fn Plans.note_budget(edit self) {
  @selection = none
  @must_decide = true
}

// An answer drops each plan that relies on a field that it lacks. If it frees money that was held,
// it drops the selection too, since a field that was passed over may now fit.
fn Plans.note_answer(edit self, lacking: [Text], frees_money: Bool) {
  if @unbudgeted is some(unbudgeted) and unbudgeted.choice.relies_on_any(lacking) {
    @unbudgeted = none
    @must_decide = true
  }

  if @selection is some(selection) and (frees_money or selection.relies_on_any(lacking)) {
    @selection = none
    @must_decide = true
  }
}

// Returns the plans to keep after a round on this course, when so many sources have been asked.
fn Course.after_round(take self, asked_count: Size) -> Plans {
  if @selection is none { @unbudgeted.asked_before = asked_count }
  Plans { unbudgeted: @unbudgeted, selection: @selection, must_decide: false }
}

// Returns the course that was last decided on, if it still stands.
fn Gathering.course_in_force(self) -> Course? {
  if @plans.must_decide { return none }
  if @plans.selection is some(selection) and @has_used_up(selection.value) { return none }
  Course { unbudgeted: try @plans.unbudgeted, selection: @plans.selection }
}

// A selection ends once the fields that it took have all come. Another then has to price the rest.
fn Gathering.has_used_up(self, selection: Selection) -> Bool {
  not selection.taken.is_empty() and selection.taken.all(field => @values.has(field))
}

// Decides on a course, and searches only for a plan that wasn't kept.
fn Gathering.decide(self, expected: Set<Text>) -> Course {
  proved require @is_expected(expected)
  claim @can_take(result)

  unbudgeted = match @plans.unbudgeted {
    some(earlier) if @is_worth_keeping(earlier, expected) => earlier
    else => @choose(expected)
  }

  budget = @budget else return Course { unbudgeted }
  left = subtract(budget, @committed)
  if unbudgeted.choice.cost_of_rest(@catalog, @asked) <= left { return Course { unbudgeted } }
  if @plans.selection is some(selection) and not @has_used_up(selection.value) {
    return Course { unbudgeted, selection }
  }

  Course { unbudgeted, selection: @select(expected, unbudgeted.choice.value, left) }
}

// Whether the unbudgeted plan is still of use, after whatever selections have bought in its place.
fn Gathering.is_worth_keeping(self, unbudgeted: Unbudgeted, expected: Set<Text>) -> Bool {
  proved require @catalog.has_each_once(unbudgeted.choice.sources)

  Unbudgeted { choice, asked_before } = unbudgeted
  if @asked.size == asked_before { return true }

  // If they bought a lookup outside it, some of its own may be spare.
  own = choice.sources.count(name => @asked.position(name) is some(at) and at >= asked_before)
  if @asked.size > asked_before + own { return false }

  // They may have bought just its bargains, and left a rest that costs more than its fields do.
  choice.is_cheapest
    or choice.cost_of_rest(@catalog, @asked)
      <= planning.separate_cost(@catalog, @wanted, expected, @asked)
}

fn Gathering.choose(self, expected: Set<Text>) -> Unbudgeted {
  proved require @is_expected(expected)
  claim @leads_to_all(result.choice.value)

  choice = planning.choose(@catalog, @wanted, expected, @asked, @search_limit)
  proof counting_on_is_safe(self, expected, choice.sources)
  Unbudgeted { choice: Frozen.of(choice), asked_before: @asked.size }
}

fn Gathering.select(self, expected: Set<Text>, unbudgeted: Choice, left: Int) -> Frozen<Selection> {
  proved require @is_expected(expected) and @budget is some(budget) and left == budget - @committed
  claim @can_follow(result.value) and not @has_used_up(result.value)

  selection =
    planning.select(@catalog, @missing(), expected, @asked, unbudgeted, left, @search_limit)
  proof counting_on_is_safe(self, expected, selection.choice.sources)

  // A user's release has to prove the claim afresh. These steps keep that well within its limit.
  prove every field in selection.taken {
    not @values.has(field) and @is_coming(selection.choice.sources, field)
  }

  prove not @has_used_up(selection)
  prove if selection.taken.is_empty() {
    every field in @wanted { selection.prices.has(field) or not @is_open(field) }
  }

  Frozen.of(selection)
}

// The claims about a course are written in these terms.

// Whether the course that was last decided on still stands.
spec fn Gathering.is_decided(self) -> Bool {
  not @plans.must_decide
    and @plans.unbudgeted is not none
    and if @plans.selection is some(selection) { not @has_used_up(selection.value) }
}

// Whether the plan that was last decided on is called the cheapest.
spec fn Gathering.keeps_the_cheapest(self) -> Bool {
  @plans.unbudgeted is some(unbudgeted) and match @plans.selection {
    some(selection) => selection.choice.is_cheapest
    none => unbudgeted.choice.is_cheapest
  }
}

// Whether a course's unbudgeted plan leads to every wanted field that can still be had, and the
// plan that it follows fits the budget.
spec fn Gathering.can_take(self, course: Course) -> Bool {
  @leads_to_all(course.unbudgeted.choice.value)
    and if course.selection is some(selection) {
      @can_follow(selection.value) and not @has_used_up(selection.value)
    } else {
      @can_afford(cost_of_rest(@catalog, course.unbudgeted.choice.sources, @asked))
    }
}
