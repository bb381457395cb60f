import ./samples { model_price, numbers, SampleHistory }

test "a deck prices every number as the lookup does, and has no redundant prefix" (
  sample: SampleHistory,
) {
  history = sample.history()
  for day in -1..=samples.last_day {
    deck = deck_on(history, day)
    for number in numbers {
      expect model_price(deck, number) == staging.rate_on(history, number, day)
    }

    expect deck.all((prefix, rate) => prefix < 10 or model_price(deck, prefix / 10) != rate)
  }
}
