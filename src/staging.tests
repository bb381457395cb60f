import ./samples { model_rate_on, numbers, SampleSheet }

// A sheet with one rate for every number under 44, or with no rates, on seven days' notice.
fn offer(day: Day, rate: Rate?) -> Offer {
  var sheet = Sheet()
  if rate is some(listed) { sheet[44] = listed }
  Offer { sheet: Frozen.of(sheet), notice: Terms { notice_days: 7 }.notice(day) }
}

fn rates(history: [Offer], days: [Day]) -> List<Text> {
  days.map(
    day => rate_on(history, 4420, day).map(rate => rate.text().without_trailing_zeros()) else "none"
  )
}

test "the first sheet and a decrease apply at once" {
  expect rates([offer(1, 20), offer(10, 15)], [0, 1, 9, 10, 99]) == ["none", "20", "20", "15", "15"]
}

test "an increase waits for seven whole days" {
  expect rates([offer(0, 10), offer(10, 20)], [10, 17, 18]) == ["10", "10", "20"]
}

test "a withdrawal waits as an increase does" {
  expect rates([offer(0, 10), offer(10, none)], [17, 18]) == ["10", "none"]
}

test "a number that's priced again by the day of its withdrawal keeps its rate until the new one's" {
  days: List<Day> = [17, 18, 25, 26]
  expect rates([offer(0, 10), offer(10, none), offer(18, 50)], days) == ["10", "10", "10", "50"]
  expect rates([offer(0, 10), offer(10, none), offer(18, 5)], days) == ["10", "5", "5", "5"]
}

test "a number that has gone a whole day without a rate is a new destination" {
  expect rates([offer(0, 10), offer(10, none), offer(19, 50)], [17, 18, 19]) == ["10", "none", "50"]
}

test "a second increase has its own notice period" {
  history = [offer(0, 10), offer(10, 20), offer(13, 30)]
  expect rates(history, [17, 18, 20, 21]) == ["10", "20", "20", "30"]
}

test "trimming a pending increase doesn't bring it forward" {
  history = [offer(0, 10), offer(10, 20), offer(13, 15)]
  expect rates(history, [13, 17, 18, 21]) == ["10", "10", "15", "15"]
}

test "an increase that's taken back in time never applies" {
  history = [offer(0, 10), offer(10, 20), offer(13, 10)]
  expect rates(history, [13, 18, 21]) == ["10", "10", "10"]
}

test "undoing a decrease on the same day is an increase" {
  history = [offer(0, 10), offer(10, 5), offer(10, 10)]
  expect rates(history, [9, 10, 17, 18]) == ["10", "5", "5", "10"]
}

test "a longer notice period applies at once, and a shorter one waits out the old" {
  month = Terms { notice_days: 30 }
  expect month.with_notice_days(60, 100).notice(100).increases_on == 161

  shortened = month.with_notice_days(7, 100)
  expect [100, 123, 124].map(day => shortened.notice(day).increases_on) == [131, 131, 132]
  expect shortened.with_notice_days(0, 101).notice(101).increases_on == 131
}

type FewDays = Int where 0 <= it <= 3

test "a customer pays the lowest price of any sheet that was current during their notice period" (
  notice_days: FewDays,
  steps: List<(FewDays, SampleSheet)>,
) {
  var history = List<Offer>(), today = 0
  for (gap, sample) in steps.first_items(6) {
    today += gap
    history.push(Offer {
      sheet: Frozen.of(sample.sheet()),
      notice: Terms { notice_days }.notice(today),
    })
  }

  published = history.map(each_offer => (Int(each_offer.notice.issued_on), each_offer.sheet.value))
  for day in 0..today + 6 {
    for number in numbers {
      expect rate_on(history, number, day) == model_rate_on(published, notice_days, number, day)
    }
  }
}

type Amount = Int where 1 <= it <= 4

test "a rate only goes up to one that the customer has known of for their whole notice period" (
  notice_days: FewDays,
  steps: [(FewDays, Amount?); 5],
) {
  var history = List<Offer>(), told = List<(Int, Rate)>(), today = 0
  for (gap, amount) in steps {
    today += gap
    rate = amount.map(units => Rate.units(units))
    history.push(Offer { ..offer(today, rate), notice: Terms { notice_days }.notice(today) })
    if rate is some(listed) { told.push((today, listed)) }
  }

  for day in 1..today + 6 {
    was = rate_on(history, 4420, day - 1) else continue
    now = rate_on(history, 4420, day) else continue
    if now > was {
      expect told.any(((told_on, rate)) => told_on + notice_days + 1 == day and now <= rate)
    }
  }
}
