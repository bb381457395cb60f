// A scene has no memory limit, so slow/full.stet and test/filling.stet are what fill a server.

const largest_sheet = 2_048 + (10 << 20)

expect max_bytes(2_000_000_000) / largest_sheet == 101

expect [512 << 20, 1 << 30, 2 << 30, 4 << 30].map(memory => max_bytes(memory) / largest_sheet)
  == [8, 42, 110, 247]

test "a sheet's prefixes are rounded up to a power of two" {
  for (prefixes, counted) in [(0, 1), (1, 1), (3, 4), (1_024, 1_024), (1_025, 2_048)] {
    sheet: Sheet = Map.of_pairs(List.filled_by(prefixes, i => (i + 1, 1)))
    expect sheet_bytes(sheet) == 2_048 + counted * 40
  }
}

test "more memory never lowers the limit" (memory: Size, more: Size) {
  expect max_bytes(memory) <= max_bytes(memory + more)
}

test "only a change that grows the data past the limit is refused" {
  (memory, limit) = (2 << 30, max_bytes(2 << 30))
  check_growth(0, limit, memory)
  expect check_growth(0, limit + 1, memory) fails error.Error { status: 507, .. }
  check_growth(limit + 9, limit + 9, memory)
  check_growth(limit + 9, limit + 8, memory)
  expect check_growth(limit + 9, limit + 10, memory) fails error.Error { status: 507, .. }
}
