// A customer's schedule: each day on which their deck changes, compared with the day before.
import json { Json }
import time { Date }
import ./decks
import ./edits { Edits }
import ./ranges
import ./sheets { Sheet }
import ./deck_edits
import ./staging { Day, Offer }
import ./tree { Tree }
import ./wire { ChangeView, EditsBody }

pub data Step is Json { date: Date, edits: EditsBody, changes: List<ChangeView> }

// There can be many steps, so this only looks at the rows that differ and at those below them.
fn Step.of(day: Day, before: Sheet, after: Sheet, differences: Edits, tree: Tree) -> Step {
  changes = ranges.compare_at(before, after, Set.of(differences.keys()))
  exceptions = Map.of(changes.keys(), prefix => (prefix, tree.next_listed(before, after, prefix)))
  Step {
    date: Date.from_day_number(day),
    edits: EditsBody.of(differences),
    changes: wire.describe_ranges(before, after, changes, exceptions),
  }
}

pub fn steps_of(history: [Offer], since: Day, until: Day, max_rows: Int) -> List<Step> {
  days = deck_edits.turning_days(history, since, until)
  eve = (days.first() else return []) - 1
  offers = staging.in_play(history, since: eve, until: until)
  tree = decks.tree_of(offers)
  by_day = deck_edits.edits_by_day(offers, tree, days, max_rows)

  var steps = List<Step>(), before = decks.deck_from(offers, tree, eve)
  for day in days {
    differences = by_day.get(day) else continue
    after = edits.applied(before, differences)
    steps.push(Step.of(day, before, after, differences, tree))
    before = after
  }

  steps
}
