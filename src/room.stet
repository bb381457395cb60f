// How much may be stored. The store's own limit is three quarters of the memory, but that's also
// where large replies are stopped, so this one has to come well before it.
//
// It counts the rows instead of measuring the process, so that the answer doesn't depend on other
// requests, and is the same after a restart. test/filling.stet checks the sizes below.
import error
import ./sheets { Sheet }
import ./state { State }

const prefix_bytes = 40
const notice_bytes = 80
const record_bytes = 2_048  // a key or a customer, or a sheet or a draft without its prefixes

// The one key of an index that adds up a whole table.
pub const all_rows = 0

// Building the largest notice takes about 220 MB. A server that's too small for that may only store
// so little that its notices are smaller.
pub fn max_bytes(memory: Int) -> Int { max(memory / 3 * 2 - (256 << 20), memory / 32) }

// A map's capacity doubles as it grows.
pub fn sheet_bytes(sheet: Sheet) -> Size {
  var capacity = 1
  while capacity < sheet.size { capacity *= 2 }
  record_bytes + capacity * prefix_bytes
}

pub fn bytes_used(state: State) -> Int {
  // A new table won't compile until it's counted here.
  State { publications, drafts, keys, customers, notices, latest_day: _ } = state

  publications.sum_by(it => it.bytes, all_rows)
    + drafts.sum_by(it => it.bytes, all_rows)
    + notices.size() * notice_bytes
    + (keys.size() + customers.size()) * record_bytes
}

// Data that's already over the limit may stay as large, or shrink.
pub fn check_growth(bytes_before: Int, bytes_after: Int, memory: Int) {
  if bytes_after > max(bytes_before, max_bytes(memory)) {
    fail error.with_client_message(
      error.new(507, "the stored data has reached its limit", code: "storage_full"),
      "the server is full, so discard a draft or restart it with more memory",
    )
  }
}
