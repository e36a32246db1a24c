// The checks on the books that `State.rules` makes of every change. They work from the stored rows
// alone, and not through `books`, so that a slip there isn't repeated here.
import ./amounts { Amounts }
import ./state { Order, State }

// Each gram that leaves the supply is either charged to one student or on the shelf. Only the
// teacher's throwing a leftover out, which charges and credits nobody, takes one off the books.
pub fn is_balanced(before: State, after: State, is_teacher: Bool) -> Bool {
  var names = Set<Text>()
  _ = after.terms.all_changes(before.terms, (_, a, b) => note(edit names, [a?.drawn, b?.drawn]))
  _ = after.seats.all_changes(before.seats, (_, a, b) => note(edit names, [a?.used, b?.used]))
  _ = after.shelf.all_changes(before.shelf, (_, a, b) => {
    (is_teacher and b is none) or note(edit names, [a?.contents, b?.contents])
  })

  names.all(name => {
    drawn = after.terms.total_change(before.terms, term => term.drawn.of(name).units)
    charged = after.seats.total_change(before.seats, seat => seat.used.of(name).units)
    shelved = after.shelf.total_change(before.shelf, leftover => leftover.contents.of(name).units)
    drawn == charged + shelved
  })
}

// A student's charges in a term rise and fall with what's in the cups that they ordered in it. So
// a credit can only go to the seat that paid, and has to come out of a cup.
pub fn seats_match_cups(before: State, after: State) -> Bool {
  var names = Set<Text>()
  _ = after.seats.all_changes(before.seats, (_, a, b) => note(edit names, [a?.used, b?.used]))
  _ = after.orders.all_changes(before.orders, (_, a, b) => {
    ((a?.kept else []) + (b?.kept else [])).all(cup => note(edit names, [cup]))
  })

  names.all(
    name => after.orders.totals_match(
      before.orders,
      key: order => (order.term, order.student),
      amount: order => order.kept.sum(cup => cup.of(name).units),
      totals: after.seats,
      totals_before: before.seats,
      total: seat => seat.used.of(name).units,
    )
  )
}

// Returns true, so that `all_changes` goes on to the next row.
fn note(edit names: Set<Text>, versions: [Amounts?]) -> Bool {
  for version in versions {
    if version is some(amounts) { names.extend(amounts.grams.keys()) }
  }

  true
}

// A placed order stays as it is, except that a cup gives up what was offered from it. That uses up
// the offer.
pub fn cups_give_only_offers(before: State, after: State) -> Bool {
  after.orders.all_changes(before.orders, (id, was, now) => {
    placed = was else return true
    order = now else return false
    if order != Order { ..placed, kept: order.kept } or order.kept.size != placed.kept.size {
      return false
    }

    for at, cup in order.kept {
      held = placed.kept[at]
      if cup == held { continue }
      (offer_id, offer) = before.offers.find(it => it.cup, (id, at + 1)) else return false
      if after.offers.has(offer_id) or held.total() - cup.total() != offer.grams { return false }
      if cup.grams.any((name, grams) => grams > held.of(name)) { return false }
    }

    true
  })
}
