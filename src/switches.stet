// The routes by which a customer keeps a switch in step with what they really pay.
import error
import format { Flat }
import json { Json }
import time { Date }
import server/http { Request }
import server/verbs { Verbs }
import ./access { Reader }
import ./decks
import ./state { State }
import ./turns
import ./wire { SheetBody }

pub fn add_routes(edit router: http.Router<Text>) {
  router.with(wire.whole_sheets, group => {
    group.read("GET /customers/:customer/deck", show_deck)
  })
}

data WantedDeck { date: Date? }
WantedDeck is http.Query { null_is_none = false }

pub data Deck is Json { date: Date, version: Int, sheet: Flat<SheetBody> }

fn show_deck(reader: Reader, request: Request, wanted: WantedDeck) -> Deck {
  turns.read_today(request, (state, today) => deck(state, reader.customer, wanted.date else today))
}

pub fn deck(state: State, customer: Str, date: Date) -> Deck {
  if not state.customers.has(customer) { fail error.not_found() }
  sheet = decks.deck_on(state.history(customer), date.day_number())
  Deck { date, version: state.latest_version(), sheet: Flat(SheetBody.of(sheet)) }
}
