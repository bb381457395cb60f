// A reply about a whole sheet can take a second and hundreds of megabytes to build. If a crowd of
// them began together, few would finish, so they take turns.
import error
import server/http { Request }
import server/slots
import ./state { database, State }

const max_at_once = 4

// This is less than the time limit in `wire.whole_sheets`, to leave time for the work.
const max_wait = 100s

pub fn read<T: Copy + Owned>(request: Request, reply: pure fn(State) -> T fails error.Error) -> T {
  slots.run_when_free(
    "whole sheets",
    () => max_at_once,
    max_wait,
    () => database.read(request, reply),
  ) else fail error.unavailable("too many large replies are waiting", code: "busy")
}
