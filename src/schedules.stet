// A customer's schedule: each day on which their deck changes, compared with the day before.
import json { Json }
import time { Date }
import ./decks
import ./edits
import ./deck_edits
import ./staging { Day, Offer }
import ./tree { Tree }
import ./wire { ChangeView, EditsBody }

pub data Step is Json { date: Date, edits: EditsBody, changes: List<ChangeView> }

pub fn steps_of(history: [Offer], since: Day, until: Day, max_rows: Int) -> List<Step> {
  days = deck_edits.turning_days(history, since, until)
  eve = (days.first() else return []) - 1
  offers = staging.in_play(history, since: eve, until: until)
  tree = Tree.of(decks.prefixes_of_any(offers))
  by_day = deck_edits.edits_by_day(offers, tree, days, max_rows)

  var steps = List<Step>(), before = decks.deck_on(offers, eve)
  for day in days {
    differences = by_day.get(day) else continue
    after = edits.applied(before, differences)
    steps.push(Step {
      date: Date.from_day_number(day),
      edits: EditsBody.between(before, after),
      changes: wire.describe_changes(before, after),
    })

    before = after
  }

  steps
}
