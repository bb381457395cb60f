// How every route reads and changes the stored data. package.stet leaves them no other way.
import error
import runtime
import time { Date }
import server/http { Request, Response }
import server/saved_state { Author, Tx }
import ./midnight
import ./room
import ./state { database, State }

pub inline fn write(
  request: Request,
  by: any Author,
  change: fn(edit State, edit Tx) -> Response fails error.Error,
) -> Response {
  memory = runtime.read(:memory_limit)
  _under_way = midnight.begin_change()
  database.write(request, by, (state, tx) => {
    bytes_before = room.bytes_used(state)
    response = change(edit state, edit tx)
    if memory is some(limit) {
      room.check_growth(bytes_before, room.bytes_used(state), limit)
    }

    response
  })
}

pub fn read<T: Copy + Owned>(request: Request, reply: pure fn(State) -> T fails error.Error) -> T {
  read_today(request, (state, _) => reply(state))
}

pub fn read_today<T: Copy + Owned>(
  request: Request,
  reply: pure fn(State, Date) -> T fails error.Error,
) -> T {
  today = midnight.settled_today()
  database.read(request, state => reply(state, today))
}
