test "dialing order is the order of the prefixes as text" (some_prefixes: List<Digits>) {
  prefixes = some_prefixes + [5, 447, 4400, 440, 44, 100_000_000_000_000, 1, 999_999_999_999_999]
  expect in_dialing_order(prefixes) == prefixes.sorted_by(prefix => "{prefix}")
}
