import error
import ./samples { DaysUpTo, last_day, offer, SampleHistory }

// Compares each day's deck with the day before's, as a review would.
fn model_steps(history: [Offer], since: Day, until: Day) -> List<Step> {
  var steps = List<Step>()
  for day in since..=until {
    (before, after) = (decks.deck_on(history, day - 1), decks.deck_on(history, day))
    if before == after { continue }
    steps.push(Step {
      date: Date.from_day_number(day),
      edits: EditsBody.between(before, after),
      changes: wire.describe_changes(before, after),
    })
  }

  steps
}

const roomy = Limits { rows: 1_000, single_step_rows: 1_000, exceptions: 1_000 }

test "the steps are what a review would make of each day's deck and the one before" (
  sample: SampleHistory,
  since: DaysUpTo<15>,
  more_days: DaysUpTo<15>,
) {
  (history, until) = (sample.history(), since + more_days)
  expect steps_of(history, since, until, roomy) == model_steps(history, since, until)
  expect steps_of(history, -1, last_day, roomy) == model_steps(history, -1, last_day)
}

test "several steps are refused just when they edit too many rows, and one step has its own limit" (
  sample: SampleHistory,
  since: DaysUpTo<15>,
  more_days: DaysUpTo<15>,
) {
  (history, until) = (sample.history(), since + more_days)
  steps = model_steps(history, since, until)
  rows = steps.sum(step => step.edits.set.size + step.edits.remove.size)
  expect steps_of(history, since, until, Limits { ..roomy, rows }) == steps
  if steps.size > 1 {
    expect steps_of(history, since, until, Limits { ..roomy, rows: rows - 1 }) fails error.Error {
      status: 409,
      ..,
    }
  } else {
    expect steps_of(history, since, until, Limits { ..roomy, rows: 0, single_step_rows: rows })
      == steps
    if rows > 0 {
      too_few = Limits { ..roomy, single_step_rows: rows - 1 }
      expect steps_of(history, since, until, too_few) fails error.Error { status: 409, .. }
      expect edits_of(history, since, until, too_few) fails error.Error { status: 409, .. }
    }
  }
}

test "steps are refused just when they list too many exceptions" (sample: SampleHistory) {
  history = sample.history()
  steps = model_steps(history, 0, last_day)
  exceptions = steps.sum(step => step.changes.sum(change => change.except.size))
  expect steps_of(history, 0, last_day, Limits { ..roomy, exceptions }) == steps
  if exceptions > 0 {
    too_few = Limits { ..roomy, exceptions: exceptions - 1 }
    expect steps_of(history, 0, last_day, too_few) fails error.Error { status: 409, .. }
  }
}

test "the edits alone are those of the steps, and are only refused for their rows" (
  sample: SampleHistory,
  since: DaysUpTo<15>,
  more_days: DaysUpTo<15>,
) {
  (history, until) = (sample.history(), since + more_days)
  steps = model_steps(history, since, until)
  rows = steps.sum(step => step.edits.set.size + step.edits.remove.size)
  expect edits_of(history, since, until, Limits { ..roomy, rows, exceptions: 0 })
    == Map.of(steps, step => (step.date.day_number(), step.edits.edits()))
  if steps.size > 1 {
    too_few = Limits { ..roomy, rows: rows - 1 }
    expect edits_of(history, since, until, too_few) fails error.Error { status: 409, .. }
  }
}

test "a prefix that no sheet edits joins the deck when it stops being redundant" {
  history = [
    offer(0, Map.of_pairs([(44, 2), (447, 2)])),
    offer(5, Map.of_pairs([(44, 1), (447, 2)])),
  ]
  [step] = steps_of(history, 1, 99, roomy) else panic("there should be one step")
  expect step.edits.set.map(row => row.prefix) == ["44", "447"]
  expect step.changes.size == 1 and step.changes[0].except == ["447"]
}

test "a change's exceptions pass over a prefix that neither deck lists" {
  history = [
    offer(0, Map.of_pairs([(44, 2), (447, 2), (4479, 5)])),
    offer(5, Map.of_pairs([(44, 1), (447, 1), (4479, 5)])),
  ]
  [step] = steps_of(history, 1, 99, roomy) else panic("there should be one step")
  expect step.changes.size == 1 and step.changes[0].except == ["4479"]
}

test "each limit's refusal says what to do instead" {
  history = [
    offer(1, Map.of_pairs([(44, 2), (447, 5), (448, 5)])),
    offer(5, Map.of_pairs([(44, 1), (447, 5), (448, 5)])),
  ]

  (limits, until, message) = each(
    (Limits { ..roomy, rows: 3 }, 5, "these steps edit more than 3 rows, so ask for fewer days"),
    (
      Limits { ..roomy, single_step_rows: 2 },
      1,
      "the step at 1970-01-02T00:00:00.000Z edits more than 2 rows, so load that day's deck",
    ),
    (
      Limits { ..roomy, exceptions: 3 },
      5,
      "these steps list more than 3 prefixes in `except`, so ask for fewer days, or for CSV",
    ),
  )

  _ = steps_of(history, 1, until, limits) catch refusal {
    expect refusal.client_code() == "schedule_too_large" and refusal.public_message() == message
    return
  }

  panic("the schedule wasn't refused")
}
