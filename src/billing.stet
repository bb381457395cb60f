// What the stored rows charge each customer, and what no run of changes can do to that.
import ./sheets { Digits, Rate }
import ./staging { billed, Day, Offer }
import ./state { State }

// The sheets that a customer has been told of, up to this version.
pub spec fn offers(state: State, name: Str, version: Int) -> [Offer] {
  if version <= 0 { return [] }
  earlier = offers(state, name, version - 1)
  notice = state.notices.row((name, version)) else return earlier
  publication = state.publications.row(version) else return earlier
  earlier + [Offer { sheet: publication.sheet, notice }]
}

// What a customer pays for a number on a day. The lookup is proved to give this.
pub spec fn charge(state: State, name: Str, number: Digits, day: Day) -> Rate? {
  billed(offers(state, name, state.publications.size()), number, day)
}
