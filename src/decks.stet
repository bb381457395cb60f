// A customer's deck: the one sheet that gives every number the price that they pay on a day.
import ./sheets { Digits, Rate, rate_for, Sheet }
import ./staging { Day, Offer }
import ./tree { Tree }

// A prefix has a row if it's paid for at another rate than the shorter prefixes would give it.
pub fn row(paid: Rate?, fallback: Rate?) -> Rate? {
  if paid == fallback { none } else { paid }
}

pub fn tree_of(history: [Offer]) -> Tree {
  var prefixes = Set<Digits>()
  for offer in history { prefixes.extend(offer.sheet.keys()) }
  Tree.of(prefixes)
}

// Each sheet's price for a parent in the tree. Its children have that price where they aren't
// listed.
pub fn inherited_from(history: [Offer], parent: Digits?) -> List<Rate?> {
  history.map(offer => rate_for(offer.sheet, try parent))
}

pub fn prices_of(history: [Offer], prefix: Digits, inherited: [Rate?]) -> List<Rate?> {
  List.filled_by(history.size, at => history[at].sheet.get(prefix) else inherited[at])
}

pub fn deck_on(history: [Offer], day: Day) -> Sheet {
  offers = staging.in_play(history, since: day, until: day)
  deck_from(offers, tree_of(offers), day)
}

pub fn deck_from(history: [Offer], tree: Tree, day: Day) -> Sheet {
  var deck = Sheet()
  for parent, children in tree.children {
    inherited = inherited_from(history, parent)
    fallback = match parent {
      some(shorter) => staging.rate_from(history, shorter, day, at => inherited[at])
      none => none
    }

    for prefix in children {
      rates = prices_of(history, prefix, inherited)
      paid = staging.rate_from(history, prefix, day, at => rates[at])
      if row(paid, fallback) is some(rate) { deck[prefix] = rate }
    }
  }

  deck
}
