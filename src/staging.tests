import ./samples { DaysUpTo, model_rate_on, numbers, offer, SampleSheet }

// A sheet with one rate for every number under 44, or with no rates.
fn sheet_with(rate: Rate?) -> Sheet {
  var sheet = Sheet()
  if rate is some(listed) { sheet[44] = listed }
  sheet
}

// Each sheet's day, and its one rate.
type Published = List<(Day, Rate?)>

// What a customer on seven days' notice pays on each of the days.
fn rates(published: Published, days: [Day]) -> List<Text> {
  history = published.map(((day, rate)) => offer(day, sheet_with(rate)))
  days.map(
    day => rate_on(history, 4420, day).map(rate => rate.text().without_trailing_zeros()) else "none"
  )
}

test "the first sheet and a decrease apply at once" {
  expect rates([(1, 20), (10, 15)], [0, 1, 9, 10, 99]) == ["none", "20", "20", "15", "15"]
}

test "an increase waits for seven whole days" {
  expect rates([(0, 10), (10, 20)], [10, 17, 18]) == ["10", "10", "20"]
}

test "a withdrawal waits as an increase does" {
  expect rates([(0, 10), (10, none)], [17, 18]) == ["10", "none"]
}

test "a number that's priced again by the day of its withdrawal keeps its rate until the new one's" {
  days: List<Day> = [17, 18, 25, 26]
  expect rates([(0, 10), (10, none), (18, 50)], days) == ["10", "10", "10", "50"]
  expect rates([(0, 10), (10, none), (18, 5)], days) == ["10", "5", "5", "5"]
}

test "a number that has gone a whole day without a rate is a new destination" {
  expect rates([(0, 10), (10, none), (19, 50)], [17, 18, 19]) == ["10", "none", "50"]
}

test "a second increase has its own notice period" {
  published: Published = [(0, 10), (10, 20), (13, 30)]
  expect rates(published, [17, 18, 20, 21]) == ["10", "20", "20", "30"]
}

test "trimming a pending increase doesn't bring it forward" {
  published: Published = [(0, 10), (10, 20), (13, 15)]
  expect rates(published, [13, 17, 18, 21]) == ["10", "10", "15", "15"]
}

test "an increase that's taken back in time never applies" {
  published: Published = [(0, 10), (10, 20), (13, 10)]
  expect rates(published, [13, 18, 21]) == ["10", "10", "10"]
}

test "undoing a decrease on the same day is an increase" {
  published: Published = [(0, 10), (10, 5), (10, 10)]
  expect rates(published, [9, 10, 17, 18]) == ["10", "5", "5", "10"]
}

test "a longer notice period applies at once, and a shorter one waits out the old" {
  month = Terms { notice_days: 30 }
  expect month.with_notice_days(60, 100).notice(100).increases_on == 161

  shortened = month.with_notice_days(7, 100)
  expect [100, 123, 124].map(day => shortened.notice(day).increases_on) == [131, 131, 132]
  expect shortened.with_notice_days(0, 101).notice(101).increases_on == 131
}

test "a customer pays the lowest price of any sheet that was current during their notice period" (
  notice_days: DaysUpTo<3>,
  steps: List<(DaysUpTo<3>, SampleSheet)>,
) {
  var history = List<Offer>(), today = 0
  for (gap, sample) in steps.first_items(6) {
    today += gap
    history.push(offer(today, sample.sheet(), notice_days))
  }

  published = history.map(each_offer => (Int(each_offer.notice.issued_on), each_offer.sheet.value))
  for day in 0..today + 6 {
    for number in numbers {
      expect rate_on(history, number, day) == model_rate_on(published, notice_days, number, day)
    }
  }
}

type Amount = Int where 1 <= it <= 4

test "a rate only goes up to one that the customer has known of for their whole notice period" (
  notice_days: DaysUpTo<3>,
  steps: [(DaysUpTo<3>, Amount?); 5],
) {
  var history = List<Offer>(), told = List<(Int, Rate)>(), today = 0
  for (gap, amount) in steps {
    today += gap
    rate = amount.map(units => Rate.units(units))
    history.push(offer(today, sheet_with(rate), notice_days))
    if rate is some(listed) { told.push((today, listed)) }
  }

  for day in 1..today + 6 {
    was = rate_on(history, 4420, day - 1) else continue
    now = rate_on(history, 4420, day) else continue
    if now > was {
      expect told.any(((told_on, rate)) => told_on + notice_days + 1 == day and now <= rate)
    }
  }
}
