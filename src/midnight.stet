// A change is dated as it begins, and can't be read until it's on disk. If midnight falls in
// between, a reply that left it out would tell of a yesterday that's about to change. So once the
// date has changed, readers wait for the changes that began before it did.
import error
import tasks
import time { Date }
import ./route_limits { max_wait_at_midnight }
import ./staging { Day }

const change_ended = tasks.Notify.new()

pub locked port Saving = ChangesUnderWay

// The day on which each change began, by its ticket.
pub port type ChangesUnderWay { began_on: Map<Int, Day> = Map(), last_ticket: Int = 0 }

pub fn ChangesUnderWay.new() -> ChangesUnderWay { ChangesUnderWay {} }

internal fn ChangesUnderWay.begin(edit self, today: Day) -> Int {
  @last_ticket += 1
  @began_on[@last_ticket] = today
  @last_ticket
}

internal fn ChangesUnderWay.end(edit self, ticket: Int) {
  _ = @began_on.swap_remove(ticket)
  change_ended.wake_all()
}

internal fn ChangesUnderWay.has_any_before(self, today: Day) -> Bool {
  @began_on.any((_, day) => day < today)
}

// Hold one from before a change reads the clock until it's saved or refused.
pub unique type UnderWay { ticket: Int } cleanup Saving.end(ticket)

pub fn begin_change() -> UnderWay {
  // Put nothing between getting the ticket and wrapping it, or a request that's stopped there would
  // leave its change under way for good.
  UnderWay { ticket: Saving.begin(staging.day_of(Clock.now())) }
}

// Returns the date, once nothing more can be saved with an earlier one. A change that hasn't begun
// yet will read the clock later than this did.
pub fn settled_today() -> Date {
  var today = time.date(Clock.now())
  is_settled = change_ended.wait_until(max_wait_at_midnight, () => {
    today = time.date(Clock.now())
    not Saving.has_any_before(today.day_number())
  })

  if not is_settled {
    fail error.unavailable("a change from yesterday is still being saved", code: "busy")
  }

  today
}
