// The route that looks up what a customer pays for a number on a date.
import error
import json { Json }
import time
import server/http { Request }
import server/verbs { Verbs }
import ./access { Reader }
import ./billing
import ./parameters { Only }
import ./records
import ./sheets { Rate }
import ./staging
import ./state { State }
import ./wire { DigitsText }

pub fn add_routes(edit router: http.Router<Text>) {
  router.read("GET /customers/:customer/rate", look_up)
}

data Question { number: DigitsText, date: time.Date? }
Question is http.Query { null_is_none = false }

pub data Answer { number: Text, date: time.Date, rate: Rate? }
pub Answer is Json { writes_null = true }

fn look_up(reader: Reader, request: Request, _: Only<Question>, question: Question) -> Answer {
  claim before answer(_, customer, number, on) {
    customer == reader.customer
      and number == question.number
      and (question.date is none or question.date == on)
  }

  records.read_today(request, (state, today) => {
    answer(state, reader.customer, question.number, question.date else today)
  })
}

pub fn answer(state: State, customer: Str, number: DigitsText, date: time.Date) -> Answer {
  claim succeeds == state.customers.has(customer)
  claim if succeeds {
    result.number == number
      and result.date == date
      and result.rate == billing.charge(state, customer, wire.digits(number), date.day_number())
  }

  if not state.customers.has(customer) { fail error.not_found() }
  rate = staging.rate_on(state.history(customer), wire.digits(number), date.day_number())
  Answer { number, date, rate }
}
