// A customer's deck: the one sheet that gives every number the price that they pay on a day.
import ./sheets { Digits, price, Rate, rate_for, Sheet }
import ./staging { billed, billed_with, Day, Offer }
import ./tree { nearest_shorter, Tree }

// A prefix has a row if it's paid for at another rate than the shorter prefixes would give it.
pub fn row(paid: Rate?, fallback: Rate?) -> Rate? {
  if paid == fallback { none } else { paid }
}

pub spec fn fallback_on(history: [Offer], prefix: Digits, day: Day) -> Rate? {
  if prefix >= 10 { billed(history, prefix / 10, day) } else { none }
}

// The row that a day's deck should have for a prefix. `deck_on` claims what follows for prices.
pub spec fn row_on(history: [Offer], prefix: Digits, day: Day) -> Rate? {
  paid = billed(history, prefix, day)
  if paid != fallback_on(history, prefix, day) { paid } else { none }
}

pub spec fn is_deck(sheet: Sheet, history: [Offer], day: Day) -> Bool {
  every prefix: Digits { sheet.get(prefix) == row_on(history, prefix, day) }
}

pub spec fn spans(tree: Tree, history: [Offer]) -> Bool {
  every offer in history { tree.holds(offer.sheet) }
}

pub fn tree_of(history: [Offer]) -> Tree {
  claim spans(result, history)

  var prefixes = Set<Digits>()
  for at, offer in history {
    invariant every i in 0..at {
      every prefix, _ in history[i].sheet { prefixes.has(prefix) }
    }

    prefixes.extend(offer.sheet.keys())
  }

  Tree.of(prefixes)
}

spec fn price_of(sheet: Sheet, number: Digits?) -> Rate? { price(sheet, try number) }

pub spec fn are_prices(rates: [Rate?], history: [Offer], number: Digits?) -> Bool {
  rates.size == history.size
    and every at, offer in history { rates[at] == price_of(offer.sheet, number) }
}

// Each sheet's price for a parent in the tree. Its children have that price where they aren't
// listed.
pub fn inherited_from(history: [Offer], parent: Digits?) -> List<Rate?> {
  claim are_prices(result, history, parent)

  history.map(offer => rate_for(offer.sheet, try parent))
}

pub fn prices_of(history: [Offer], tree: Tree, prefix: Digits, inherited: [Rate?]) -> List<Rate?> {
  proved require spans(tree, history)
  proved require are_prices(inherited, history, nearest_shorter(tree.prefixes, prefix))
  claim are_prices(result, history, prefix)

  prove every offer in history {
    offer.sheet.has(prefix)
      or price(offer.sheet, prefix) == price_of(offer.sheet, nearest_shorter(tree.prefixes, prefix))
  } by {
    a_price_is_inherited(tree, offer.sheet, prefix)
  }

  List.filled_by(history.size, at => history[at].sheet.get(prefix) else inherited[at])
}

pub fn deck_on(history: [Offer], day: Day) -> Sheet {
  claim is_deck(result, history, day)
  claim every number: Digits { price(result, number) == billed(history, number, day) }
  claim every prefix, rate in result { prefix < 10 or price(result, prefix / 10) != rate }

  offers = staging.in_play(history, since: day, until: day)
  deck = deck_from(offers, tree_of(offers), day)
  prove every number: Digits { price(deck, number) == billed(history, number, day) } by {
    a_deck_prices_as_billed(deck, history, day, number)
  }

  deck
}

pub fn deck_from(history: [Offer], tree: Tree, day: Day) -> Sheet {
  proved require spans(tree, history)
  claim is_deck(result, history, day)

  var deck = Sheet()
  for parent, children in tree.children {
    // Each row so far is right, and none is missing under a parent that's done.
    invariant every listed, rate in deck { row_on(history, listed, day) == rate }
    invariant every done in tree.prefixes {
      _rest.has(nearest_shorter(tree.prefixes, done))
        or deck.has(done)
        or row_on(history, done, day) is none
    }

    inherited = inherited_from(history, parent)
    fallback = match parent {
      some(shorter) => staging.rate_from(history, shorter, day, at => inherited[at])
      none => none
    }

    spec earlier = deck
    for place, prefix in children {
      invariant every listed, rate in deck { row_on(history, listed, day) == rate }
      invariant every listed, _ in earlier { deck.has(listed) }
      invariant every done in children[..place] {
        deck.has(done) or row_on(history, done, day) is none
      }

      proof falls_back_to_parent(history, tree, prefix, day)
      rates = prices_of(history, tree, prefix, inherited)
      paid = staging.rate_from(history, prefix, day, at => rates[at])
      if row(paid, fallback) is some(rate) { deck[prefix] = rate }
    }
  }

  proof rows_are_in_tree(history, tree)
  deck
}

proof fn a_price_is_inherited(tree: Tree, sheet: Sheet, number: Digits) {
  require tree.holds(sheet)
  claim price_of(sheet, nearest_shorter(tree.prefixes, number))
    == if number >= 10 { price(sheet, number / 10) } else { none }

  if number >= 10 { a_price_is_inherited(tree, sheet, number / 10) }
}

proof fn same_prices_same_bill(
  history: [Offer],
  number: Digits,
  other: Digits?,
  day: Day,
  withdrawn_by: Int,
) {
  require every offer in history { price(offer.sheet, number) == price_of(offer.sheet, other) }
  claim billed_with(history, number, day, withdrawn_by)
    == if other is some(twin) { billed_with(history, twin, day, withdrawn_by) } else { none }

  if history.last() is some(newest) {
    (earlier, eve) = (history[..history.size - 1], newest.notice.issued_on - 1)
    same_prices_same_bill(earlier, number, other, day, withdrawn_by)
    same_prices_same_bill(earlier, number, other, day, min(withdrawn_by, eve))
  }
}

pub proof fn falls_back_to_parent(history: [Offer], tree: Tree, prefix: Digits, day: Day) {
  require spans(tree, history)

  spec parent = nearest_shorter(tree.prefixes, prefix)
  claim fallback_on(history, prefix, day)
    == if parent is some(shorter) { billed(history, shorter, day) } else { none }

  if prefix >= 10 {
    prove every offer in history {
      price(offer.sheet, prefix / 10) == price_of(offer.sheet, parent)
    } by {
      a_price_is_inherited(tree, offer.sheet, prefix)
    }

    same_prices_same_bill(history, prefix / 10, parent, day, day)
  }
}

// A deck may give a prefix a rate that no sheet gave it, but some sheet lists that prefix.
pub proof fn rows_are_in_tree(history: [Offer], tree: Tree) {
  require spans(tree, history)
  claim every prefix: Digits, day: Day {
    if not tree.prefixes.has(prefix) { row_on(history, prefix, day) is none }
  } by {
    same_prices_same_bill(history, prefix, Digits.of(prefix / 10), day, day)
  }
}

// A sheet can't leave out a range that's under one of its prefixes, and a deck never needs to.
proof fn no_gap_under_a_rate(history: [Offer], number: Digits, day: Day) {
  require number >= 10
  claim if billed(history, number / 10, day) is not none {
    billed(history, number, day) is not none
  }

  if not history.is_empty() {
    no_gap_under_a_rate(history[..history.size - 1], number, day)
  }
}

proof fn a_deck_prices_as_billed(deck: Sheet, history: [Offer], day: Day, number: Digits) {
  require is_deck(deck, history, day)
  claim price(deck, number) == billed(history, number, day)

  if number >= 10 {
    a_deck_prices_as_billed(deck, history, day, number / 10)
    no_gap_under_a_rate(history, number, day)
  }
}
