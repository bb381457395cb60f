// A reply about a whole sheet can take a second and hundreds of megabytes to build. If a crowd of
// them began together, few would finish, so they take turns.
import error
import time { Date }
import server/http { Request }
import server/slots
import ./records
import ./route_limits { max_wait_for_turn }
import ./state { State }

const max_at_once = 4

fn in_turn<T>(work: fn() -> T fails error.Error) -> T {
  slots.run_when_free("whole sheets", () => max_at_once, max_wait_for_turn, work)
    else fail error.unavailable("too many large replies are waiting", code: "busy")
}

pub fn read<T: Copy + Owned>(request: Request, reply: pure fn(State) -> T fails error.Error) -> T {
  in_turn(() => records.read(request, reply))
}

// A wait can run past midnight, so this reads the date when it reads the state.
pub fn read_today<T: Copy + Owned>(
  request: Request,
  reply: pure fn(State, Date) -> T fails error.Error,
) -> T {
  in_turn(() => records.read_today(request, reply))
}
