import ./samples { model_price, numbers, SampleSheet }

const uk: Sheet = Map.of_pairs([(44, 0.01), (447, 0.09), (4479, 0.01)])

test "the longest listed prefix prices a number" {
  expect rate_for(uk, 442071234567) == 0.01
  expect rate_for(uk, 447812345678) == 0.09
  expect longest_match(uk, 447912345678) == 4479
  expect rate_for(uk, 4) is none and rate_for(uk, 33123456789) is none
}

test "prices agree with matching the digits as text" (sample: SampleSheet) {
  for number in numbers {
    expect rate_for(sample.sheet(), number) == model_price(sample.sheet(), number)
  }
}

test "a prefix is only redundant beside the nearest shorter one" {
  expect without_redundant(uk) == uk
}

test "a chain of equal rates keeps only its shortest prefix" {
  chain: Sheet = Map.of_pairs([(4479, 0.01), (44, 0.01), (447, 0.01)])
  expect without_redundant(chain).keys() == [44]
}

test "removing redundant prefixes keeps every price" (sample: SampleSheet) {
  pruned = without_redundant(sample.sheet())
  for number in numbers {
    expect model_price(pruned, number) == model_price(sample.sheet(), number)
  }
}
