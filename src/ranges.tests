import ./samples { model_price, numbers, SampleSheet }

const uk: Sheet = Map.of_pairs([(44, 0.05), (447, 0.01)])

// The change that's reported for the one range that differs from `uk`.
fn only_change(take rows: List<(Digits, Rate)>, prefix: Digits) -> PriceChange {
  changes = compare(uk, Map.of_pairs(rows))
  expect changes.keys() == [prefix]
  changes[prefix]
}

test "removing a cheap prefix is a hidden increase" {
  change = only_change([(44, 0.05)], 447)
  expect change == PriceChange { old_rate: 0.01, new_rate: 0.05, cause: :prefix_removed }
  expect change.is_hidden_increase()
}

test "adding a dear prefix is a hidden increase" {
  change = only_change([(44, 0.05), (447, 0.01), (4479, 0.02)], 4479)
  expect change == PriceChange { old_rate: 0.01, new_rate: 0.02, cause: :prefix_added }
  expect change.is_hidden_increase()
}

test "a higher rate on the same row is an increase, but not a hidden one" {
  change = only_change([(44, 0.06), (447, 0.01)], 44)
  expect change.kind() is :increase
    and change.cause is :repriced
    and not change.is_hidden_increase()
}

test "adding a cheap prefix is a decrease" {
  change = only_change([(44, 0.05), (447, 0.01), (441, 0)], 441)
  expect change.kind() is :decrease and not change.is_rise() and not change.is_hidden_increase()
}

test "losing a rate is a rise, and gaining one isn't" {
  lost = only_change([(447, 0.01)], 44)
  expect lost.kind() is :withdrawn and lost.is_rise()
  gained = only_change([(44, 0.05), (447, 0.01), (33, 9)], 33)
  expect gained.kind() is :new_destination and not gained.is_rise()
}

test "adding a redundant prefix changes nothing" {
  expect compare(uk, Map.of_pairs([(44, 0.05), (447, 0.01), (4479, 0.01)])).is_empty()
}

test "a number is in one reported range if its price changed, and otherwise in none" (
  old_sample: SampleSheet,
  new_sample: SampleSheet,
) {
  (before, after) = (old_sample.sheet(), new_sample.sheet())
  longer = exceptions(before, after)
  for number in numbers {
    reported = compare(before, after).filter((prefix, _) => {
      is_excepted = longer.get(prefix) is some(others)
        and others.any(other => "{number}".starts_with("{other}"))
      "{number}".starts_with("{prefix}") and not is_excepted
    })

    prices = (model_price(before, number), model_price(after, number))
    found = reported.map((_, change) => (change.old_rate, change.new_rate))
    expect if prices.0 == prices.1 { found.is_empty() } else { found == [prices] }
  }
}
