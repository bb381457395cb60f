// The route that looks up what a customer pays for a number on a date.
import error
import json { Json }
import time
import server/http { Request }
import server/verbs { Verbs }
import ./access { Reader }
import ./sheets { Rate }
import ./staging
import ./state { database }
import ./wire { DigitsText }

pub fn add_routes(edit router: http.Router<Text>) {
  router.read("GET /customers/:customer/rate", look_up)
}

data Question { number: DigitsText, date: time.Date? }
Question is http.Query { null_is_none = false }

data Answer { number: Text, date: time.Date, rate: Rate? }
Answer is Json { writes_null = true }

fn look_up(reader: Reader, request: Request, question: Question) -> Answer {
  date = question.date else time.date(Clock.now())
  database.read(request, state => {
    if not state.customers.has(reader.customer) { fail error.not_found() }
    history = state.history(reader.customer)
    rate = staging.rate_on(history, wire.digits(question.number), date.day_number())
    Answer { number: question.number, date, rate }
  })
}
