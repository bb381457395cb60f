// What a request may use, and the waits that have to fit inside its time.
import server/http

// For a route that reads, sends or compares whole sheets.
pub const whole_sheets = http.Options {
  max_body: 32 << 20,
  cpu: 10s,
  memory: 1 << 30,
  time_limit: 2m,
}

// This is less than the time limit above, to leave time for the work.
pub const max_wait_for_turn = 100s

// Any read may wait at midnight, so this is less than the 30 seconds that the other routes get.
pub const max_wait_at_midnight = 25s
