// Runs the server beside a plain model of NOTES.md, with customers who join late and change their
// notice periods, and sheets that name dates. Nothing here calls the server's pricing code.
import json { Json }
import sim
import server/scenarios { day, move_clock, power_loss, start, TestClient }
import ./samples { DaysUpTo, model_apply, model_price, model_rows, numbers, SampleSheet }
import ./scenes {
  date_of, draft_of, earliest_increase, manager, new_customer, own, publish, rate, with_server,
}
import ./sheets { Digits, Rate, Sheet }
import ./switches { Schedule }
import ./wire { EditsBody, SheetBody }

with scenarios

data Told { version: Int, sheet: Sheet, issued_on: Int, increases_on: Int }

// `periods` has each notice period that they've had, and the day on which it began. `named` has
// each date that a sheet has named since they joined.
data Account {
  client: TestClient,
  periods: List<(Int, Int)>,
  named: List<Int> = [],
  told: List<Told> = [],
}

// Each named date has to come, and each period has to pass, counted from the last day on which it
// applied.
fn Account.earliest_increase(self, today: Int) -> Int {
  var earliest = @named.max() else 0
  for at, (notice_days, _) in @periods {
    last_day = @periods.get(at + 1)?.1 else today
    earliest = max(earliest, last_day + notice_days + 1)
  }

  earliest
}

fn Account.tell(edit self, version: Int, sheet: Sheet, today: Int) {
  @told.push(Told { version, sheet, issued_on: today, increases_on: @earliest_increase(today) })
}

// Whether this sheet leaves the number with no rate, and another has priced it in time.
fn Account.is_called_off(self, told: Told, number: Digits) -> Bool {
  model_price(told.sheet, number) is none and @told.any(later => {
    later.version > told.version
      and later.issued_on <= told.increases_on
      and model_price(later.sheet, number) is not none
  })
}

// A sheet's price is on offer from its first day, until a later sheet's notice period has ended.
fn Account.pays(self, number: Digits, on: Int) -> Rate? {
  var prices = List<Rate>()
  for at, told in @told {
    is_replaced =
      @told[at + 1..].any(later => later.increases_on <= on and not @is_called_off(later, number))
    if told.issued_on <= on and not is_replaced and model_price(told.sheet, number) is some(price) {
      prices.push(price)
    }
  }

  prices.min()
}

fn Account.look_up(self, number: Digits, on: Text) -> Rate? {
  json.decode<Rate?>(rate(@client, "{number}", on))
}

// A notice, as a customer's own program would read it.
data Change is Json {
  prefix: Text,
  except: List<Text>,
  old_rate: Rate?,
  new_rate: Rate?,
  kind: Text,
  effective_on: Text,
}

data Notice is Json {
  issued_on: Text,
  increases_on: Text,
  previous_version: Int,
  edits: EditsBody,
  changes: List<Change>,
}

fn Change.covers(self, number: Digits) -> Bool {
  "{number}".starts_with(@prefix) and not @except.any(longer => "{number}".starts_with(longer))
}

fn kind_of(old_rate: Rate?, new_rate: Rate?) -> Text {
  was = old_rate else return "new_destination"
  now = new_rate else return "withdrawn"
  if now > was { "increase" } else { "decrease" }
}

fn is_at_most(charged: Rate?, limit: Rate?) -> Bool {
  ceiling = limit else return true
  charged is some(amount) and amount <= ceiling
}

fn Account.check_notice(self, at: Size) {
  told = @told[at]
  (previous_version, previous) = if at == 0 {
    (0, Sheet())
  } else {
    (@told[at - 1].version, @told[at - 1].sheet)
  }

  notice = json.decode<Notice>(own(@client, "notices/{told.version}").body)
  expect notice.previous_version == previous_version
  expect (notice.issued_on, notice.increases_on)
    == (date_of(told.issued_on), date_of(told.increases_on))

  var rebuilt = model_rows(previous)
  model_apply(edit rebuilt, notice.edits)
  expect rebuilt == model_rows(told.sheet)

  for number in numbers {
    (old_rate, new_rate) = (model_price(previous, number), model_price(told.sheet, number))
    found = notice.changes.filter(change => change.covers(number))
    expect found.size == if old_rate == new_rate { 0 } else { 1 }
    change = found.first() else continue
    expect (change.old_rate, change.new_rate) == (old_rate, new_rate)
    expect change.kind == kind_of(old_rate, new_rate)

    waits = change.kind is "increase" | "withdrawn"
    expect change.effective_on == date_of(if waits { told.increases_on } else { told.issued_on })
  }

  // The lookup bears out what the notice says, whichever other notices overlap it.
  if notice.changes.is_empty() { return }
  change = sim.one_of(notice.changes)
  number = numbers.first_where(one => change.covers(one)) else panic("a change covers its prefix")
  if change.kind is "increase" | "withdrawn" {
    expect is_at_most(@look_up(number, date_of(told.increases_on - 1)), change.old_rate)
  } else {
    expect is_at_most(@look_up(number, change.effective_on), change.new_rate)
  }

  if at == @told.size - 1 {
    expect @look_up(number, notice.increases_on) == change.new_rate
  }
}

// `numbers` has every prefix that a sample sheet can list.
fn Account.deck(self, on: Int) -> Map<Text, Rate> {
  var rows = Map<Text, Rate>()
  for prefix in numbers {
    paid = @pays(prefix, on) else continue
    if prefix < 10 or @pays(prefix / 10, on) != paid { rows["{prefix}"] = paid }
  }

  rows
}

// Follows the schedule as a switch would, from the deck for the day before `since`.
fn Account.check_schedule(self, since: Int, last_day: Int) {
  steps = json.decode<Schedule>(own(@client, "schedule?since={date_of(since)}").body).steps
  var loaded = @deck(since - 1)
  for on in since..=last_day {
    step = steps.first_where(one => "{one.date}" == date_of(on))
    expect (step is none) == (loaded == @deck(on))
    if step is some(due) { model_apply(edit loaded, due.edits) }
    expect loaded == @deck(on)
  }

  rates = json.decode<SheetBody>(own(@client, "deck?date={date_of(since)}").body).rates
  expect Map.of(rates, row => ("{row.prefix}", row.rate)) == @deck(since)
}

// One name begins with another, so that their rows are next to each other in the store.
type Who = acme | acme2 | zenith
type DaysAhead = Int where 1 <= it <= 12

// Some days pass, a customer joins or gets a new notice period, and then a sheet may be published.
data Step {
  gap: DaysUpTo<2>,
  who: Who,
  notice_days: DaysUpTo<6>,
  publishes: SampleSheet,
  names: DaysAhead?,
}

fn play(steps: [Step]) {
  var accounts = Map<Text, Account>(), latest = Sheet(), version = 0, today = 0
  for Step { gap, who, notice_days, publishes, names } in steps {
    move_clock(day * gap)
    today += gap

    if edit accounts.get(who.name) is some(account) {
      terms = json.object().put("notice_days", notice_days).finish()
      expect manager().patch("/customers/{who.name}", terms).status() == 200
      account.periods.push((notice_days, today))
    } else {
      client = new_customer(who.name, notice_days)
      var account = Account { client, periods: [(notice_days, today)] }
      if version > 0 { account.tell(version, latest, today) }
      accounts[who.name] = account
    }

    sheet = publishes.sheet()
    draft = draft_of(sheet)
    increases_on = names.map(ahead => date_of(today + ahead))
    parameter = increases_on.map(on => "&increases_on={on}") else ""
    preview = manager().get("{draft}/preview?customer={who.name}{parameter}")
    expect preview.status() == if sheet == latest { 409 } else { 200 }
    expect publish(draft, increases_on).status() == if sheet == latest { 409 } else { 201 }
    if sheet != latest {
      (latest, version) = (sheet, version + 1)
      for _, edit account in accounts {
        if names is some(ahead) { account.named.push(today + ahead) }
        account.tell(version, sheet, today)
      }

      schedule = manager().get("/customers/{who.name}/schedule")
      expect json.decode<Schedule>(preview.body) == json.decode<Schedule>(schedule.body)
    }
  }

  power_loss()
  start([])
  for _, account in accounts {
    earliest = account.earliest_increase(today)
    expect earliest_increase(account.client) == date_of(earliest)
    listed = own(account.client, "notices")
    expect listed.int_at("items.size") == account.told.size
    for at, told in account.told {
      expect listed.int_at("items.{at}.version") == told.version
      account.check_notice(at)
    }

    for on in 0..=earliest {
      number = sim.one_of(numbers)
      expect account.look_up(number, date_of(on)) == account.pays(number, on)
    }

    account.check_schedule(sim.one_of(List.filled_by(earliest + 1, on => on)), earliest)
  }
}

test "notices and lookups agree with a model, as customers join and change their terms" (
  steps: [Step; 6],
) {
  set_time_limit(120s)
  with_server(() => play(steps))
}
