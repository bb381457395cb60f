// How every route reads and changes the stored data. package.stet leaves them no other way.
import error
import time { Date }
import server/http { Request, Response }
import server/saved_state { Author, Tx }
import ./midnight
import ./state { database, State }

pub inline fn write(
  request: Request,
  by: any Author,
  change: fn(edit State, edit Tx) -> Response fails error.Error,
) -> Response {
  _under_way = midnight.begin_change()
  database.write(request, by, change)
}

pub fn read<T: Copy + Owned>(request: Request, reply: pure fn(State) -> T fails error.Error) -> T {
  read_today(request, (state, _) => reply(state))
}

pub fn read_today<T: Copy + Owned>(
  request: Request,
  reply: pure fn(State, Date) -> T fails error.Error,
) -> T {
  today = midnight.settled_today()
  database.read(request, state => reply(state, today))
}
