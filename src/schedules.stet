// A customer's schedule: each day on which their deck changes, compared with the day before.
import json { Json }
import time { Date }
import ./deck_edits { are_the_edits, is_edited }
import ./decks { is_deck, row_on }
import ./edits { Edits }
import ./ranges
import ./schedule_limits { Limits }
import ./sheets { Digits, Rate, Sheet }
import ./staging { Day, Offer }
import ./tree { next_below_is_in_range, Tree }
import ./wire { ChangeView, EditsBody }

pub data Step is Json { date: Date, edits: EditsBody, changes: List<ChangeView> }

// This is what `review.review_of` claims of a draft and its base.
spec fn Step.compares(self, before: Sheet, after: Sheet) -> Bool {
  @edits.leads(before, after)
    and every number: Digits { wire.are_the_changes(@changes, before, after, number) }
}

spec fn Step.is_true_of(self, history: [Offer]) -> Bool {
  day = @date.day_number()
  eve = Day.of(day - 1) else return false
  any before: Sheet, after: Sheet {
    is_deck(before, history, eve)
      and is_deck(after, history, day)
      and before != after
      and @compares(before, after)
  }
}

// There's a step, in order, for just those of the days whose deck differs from the day before's,
// and it compares the two.
pub spec fn are_the_steps(steps: [Step], history: [Offer], since: Day, until: Day) -> Bool {
  (every step in steps {
    since <= step.date.day_number() <= until and step.is_true_of(history)
  })
    and (every i in 1..steps.size { steps[i - 1].date.day_number() < steps[i].date.day_number() })
    and every day: Day, prefix: Digits {
      if since <= day <= until and is_edited(history, prefix, day) {
        any step in steps { step.date.day_number() == day }
      }
    }
}

// There can be many steps, so this only looks at the rows that differ and at those below them.
fn Step.of(day: Day, before: Sheet, after: Sheet, differences: Edits, tree: Tree) -> Step {
  proved require tree.holds(before) and tree.holds(after)
  proved require every prefix: Digits {
    differences.has(prefix) == (before.get(prefix) != after.get(prefix))
  }

  proved require every prefix, rate in differences { rate == after.get(prefix) }
  claim result.date.day_number() == day and result.compares(before, after)

  changes = ranges.compare_at(before, after, Set.of(differences.keys()))
  var exceptions = Map<Digits, List<Digits>>()
  for prefix, _ in changes {
    invariant every done, _ in changes { _rest.has(done) or exceptions.has(done) }
    invariant every done, others in exceptions {
      every other: Digits {
        others.has(other) == ranges.is_exception(before, after, done, other)
      }
    }

    longer = tree.next_listed(before, after, prefix)
    prove every other: Digits {
      longer.has(other) == ranges.is_exception(before, after, prefix, other)
    } by {
      next_below_is_in_range(before, after, prefix, other)
    }

    exceptions[prefix] = longer
  }

  Step {
    date: Date.from_day_number(day),
    edits: EditsBody.of(differences),
    changes: wire.describe_ranges(before, after, changes, exceptions),
  }
}

// The edits of the steps that `steps_of` gives, without the work or the memory that their changes
// take.
pub fn edits_of(history: [Offer], since: Day, until: Day, limits: Limits) -> Map<Day, Edits> {
  claim if succeeds { are_the_edits(result, history, since, until) }

  deck_edits.find(history, since, until, limits).by_day
}

// Applies each day's edits in turn, and compares the decks on either side of them.
pub fn steps_of(history: [Offer], since: Day, until: Day, limits: Limits) -> List<Step> {
  claim if succeeds { are_the_steps(result, history, since, until) }

  deck_edits.Found { by_day, offers, tree } = deck_edits.find(history, since, until, limits)
  days = by_day.keys().sorted()
  prove every day: Day { days.has(day) == by_day.has(day) }
  prove every j in 0..days.size {
    every i in 0..j { days[i] < days[j] }
  }

  eve: Day = (days.first() else return []) - 1
  proof decks.rows_are_in_tree(offers, tree)

  var steps = List<Step>(), before = decks.deck_from(offers, tree, eve), exceptions = 0
  for at, day in days {
    invariant tree.holds(before)
      and is_deck(before, history, if at == 0 { eve } else { days[at - 1] })
    invariant every step in steps {
      at > 0 and since <= step.date.day_number() <= days[at - 1] and step.is_true_of(history)
    }

    invariant every i in 1..steps.size {
      steps[i - 1].date.day_number() < steps[i].date.day_number()
    }

    invariant every done in days[..at] {
      any step in steps { step.date.day_number() == done }
    }

    // Nothing was edited since the last step, so `before` is yesterday's deck.
    spec last: Day = if at == 0 { eve } else { days[at - 1] }
    prove every other: Day {
      if last < other < day { not days.has(other) }
    }

    prove every other: Day, prefix: Digits {
      if last < other < day { not is_edited(history, prefix, other) }
    }

    prove every prefix: Digits { before.get(prefix) == row_on(history, prefix, day - 1) } by {
      a_row_lasts(history, prefix, last, day - 1)
    }

    differences = by_day[day]
    after = edits.applied(before, differences)
    prove is_deck(after, history, day)
    spec edited = differences.entry_list()[0].key
    prove differences.has(edited) and before.get(edited) != after.get(edited)
    step = Step.of(day, before, after, differences, tree)
    exceptions += step.changes.sum(change => change.except.size)
    limits.check_exceptions(exceptions)
    prove step.is_true_of(history)
    steps.push(step)
    before = after
  }

  steps
}

proof fn a_row_lasts(history: [Offer], prefix: Digits, from: Day, to: Day) {
  require from <= to
  require every day: Day {
    if from < day <= to { not is_edited(history, prefix, day) }
  }

  claim row_on(history, prefix, to) == row_on(history, prefix, from)
  decreases to - from

  if from < to { a_row_lasts(history, prefix, from, to - 1) }
}

// The row that a switch has for a prefix, if it began with `first` and has applied the steps that
// are due by this day.
spec fn replayed(steps: [Step], prefix: Digits, first: Rate?, day: Day) -> Rate? {
  step = steps.last() else return first
  if step.date.day_number() <= day {
    if step.edits.set.first_where(one => one.prefix == "{prefix}") is some(row) { return row.rate }
    if any removed in step.edits.remove { removed == "{prefix}" } { return none }
  }

  replayed(steps[..steps.size - 1], prefix, first, day)
}

pub proof fn the_steps_reproduce_each_deck(
  steps: [Step],
  history: [Offer],
  eve: Day,
  since: Day,
  until: Day,
  prefix: Digits,
  day: Day,
) {
  require since == eve + 1, eve <= until, eve <= day, are_the_steps(steps, history, since, until)
  claim replayed(steps, prefix, row_on(history, prefix, eve), day)
    == row_on(history, prefix, min(day, until))

  if steps.last() is some(step) {
    due = step.date.day_number()
    earlier = steps[..steps.size - 1]
    prove every one in earlier { one.date.day_number() < due }
    the_steps_reproduce_each_deck(earlier, history, eve, since, due - 1, prefix, day)
    if due <= day { a_row_lasts(history, prefix, due, min(day, until)) }
  } else {
    a_row_lasts(history, prefix, eve, min(day, until))
  }
}
