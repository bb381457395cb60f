// How large a schedule may be, so that building it fits in one request's memory.
import error
import time { Date }
import ./edits { Edits }
import ./staging { Day }

// `rows` is how many rows several steps may edit in all, and `single_step_rows` how many a lone one
// may. An edit can change a range that has a whole deck as its `except`, so `exceptions` is how
// many of those the steps may list.
pub data Limits { rows: Int, single_step_rows: Int, exceptions: Int }

// Tests pass smaller ones.
pub const for_routes = Limits { rows: 250_000, single_step_rows: 1_000_000, exceptions: 8_500_000 }

fn too_large(take advice: error.Sentence) -> error.Error {
  error.conflict(advice, code: "schedule_too_large")
}

// `rows` is how many edits there are in `by_day`, which needn't be complete yet.
pub fn Limits.check_edits(self, by_day: Map<Day, Edits>, rows: Int) {
  if by_day.size > 1 and rows > @rows {
    fail too_large("these steps edit more than {@rows} rows, so ask for fewer days")
  }

  if by_day.size == 1 and rows > @single_step_rows {
    // An error's sentence can hold a moment, but not a date.
    due = Date.from_day_number(by_day.keys()[0]).start_of_day()
    fail too_large(
      "the step at {due} edits more than {@single_step_rows} rows, so load that day's deck"
    )
  }
}

pub fn Limits.check_exceptions(self, exceptions: Int) {
  if exceptions > @exceptions {
    fail too_large(
      "these steps list more than {@exceptions} prefixes in `except`, so ask for fewer days, or for CSV"
    )
  }
}
