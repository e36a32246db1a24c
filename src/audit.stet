// Every check on the books that `State.rules` makes of a change. They work from the stored rows
// alone, and not through the code that the routes use, so that a slip there isn't repeated here.
import ./amounts { Amounts }
import ./mix { Material }
import ./scale { Grams, Scale }
import ./sheet { Line }
import ./state { Order, Seat, State, Term }
import ./supply { Name, Supply }
import ./vessels { Vessel }

// A term has a seat for each student who takes one, and none of them is over their share.
pub fn covers_every_seat(before: State, after: State) -> Bool {
  terms_cover = after.terms.all_changes(before.terms, (id, was, now) => {
    if was?.supply == now?.supply { return true }
    term = now else return false
    seats_taken(after, id, term.supply) <= term.supply.seats
      and after.seats.all()
        .under(id)
        .all(row => row.read(seat => term.supply.is_within_share(seat.used)))
  })

  terms_cover and after.seats.all_changes(before.seats, ((term_id, _), was, now) => {
    seat = now else return true
    term = after.terms.get(term_id) else return false
    was_taken = was is some(earlier) and is_taken(earlier, term.supply)
    term.supply.is_within_share(seat.used)
      and (was_taken or seats_taken(after, term_id, term.supply) <= term.supply.seats)
  })
}

fn seats_taken(state: State, term_id: Str, supply: Supply) -> Int {
  var taken = 0
  for row in state.seats.all().under(term_id) {
    if row.read(seat => is_taken(seat, supply)) { taken += 1 }
  }

  taken
}

// Its student is enrolled, or their orders took something that's now in a jar.
fn is_taken(seat: Seat, supply: Supply) -> Bool {
  seat.is_enrolled or supply.rations_any(seat.used) or supply.rations_any(seat.credited)
}

pub fn no_jar_is_overdrawn(before: State, after: State) -> Bool {
  after.terms.all_changes(
    before.terms,
    (_, _, now) => now is some(term) and term.supply.is_within_jars(term.drawn),
  )
}

// The teacher may drop an ingredient that was used, so this looks only at what has grown.
pub fn takes_only_stocked(before: State, after: State) -> Bool {
  draws_stocked = after.terms.all_changes(before.terms, (_, was, now) => {
    term = now else return true
    term.supply.stocks_all_added(was?.drawn else Amounts(), term.drawn)
  })

  charges_stocked = after.seats.all_changes(before.seats, ((term_id, _), was, now) => {
    seat = now else return true
    term = after.terms.get(term_id) else return false
    term.supply.stocks_all_added(was?.used else Amounts(), seat.used)
  })

  draws_stocked and charges_stocked and uses_stocked_leftovers(before, after)
}

// A new order's leftovers have only what its term lists. Its charges can't show that, since a trace
// in a small scoop rounds to nothing.
fn uses_stocked_leftovers(before: State, after: State) -> Bool {
  after.orders.all_changes(before.orders, (_, was, now) => {
    if was is not none { return true }
    order = now else return true
    term = after.terms.get(order.term) else return false
    materials_of(order).all(material => {
      :leftover(id) = material else return true
      leftover = before.shelf.get(id) else return true
      leftover.contents.grams.all((name, _) => term.supply.stocks(name))
    })
  })
}

// Each gram that leaves the supply is either charged to one student or on the shelf. Only the
// teacher's throwing a leftover out, which charges and credits nobody, takes one off the books.
pub fn is_balanced(before: State, after: State, is_teacher: Bool) -> Bool {
  var names = Set<Text>()
  _ = after.terms.all_changes(before.terms, (_, a, b) => note(edit names, [a?.drawn, b?.drawn]))
  _ = after.seats.all_changes(before.seats, (_, a, b) => note(edit names, [a?.used, b?.used]))
  _ = after.shelf.all_changes(before.shelf, (_, a, b) => {
    (is_teacher and b is none) or note(edit names, [a?.contents, b?.contents])
  })

  names.all(name => {
    drawn = after.terms.total_change(before.terms, term => term.drawn.of(name).units)
    charged = after.seats.total_change(before.seats, seat => seat.used.of(name).units)
    shelved = after.shelf.total_change(before.shelf, leftover => leftover.contents.of(name).units)
    drawn == charged + shelved
  })
}

// A student's charges in a term rise and fall with what's in the vessels that they ordered in it.
// So a credit can only go to the seat that paid, and has to come out of a vessel.
pub fn seats_match_vessels(before: State, after: State) -> Bool {
  // By seat and ingredient. `totals_match` would go through the orders again for each ingredient.
  var gaps = Map<(Text, Text), Map<Text, Grams>>()
  _ = after.seats.all_changes(before.seats, (key, was, now) => {
    if was is some(seat) { tally(edit gaps.get_or_insert(key, Map()), seat.used, -1) }
    if now is some(seat) { tally(edit gaps.get_or_insert(key, Map()), seat.used, 1) }
    true
  })

  _ = after.orders.all_changes(before.orders, (_, was, now) => {
    if was is some(order) {
      edit gap = gaps.get_or_insert((order.term, order.student), Map())
      for_each_vessel(order, kept => tally(edit gap, kept, 1))
    }

    if now is some(order) {
      edit gap = gaps.get_or_insert((order.term, order.student), Map())
      for_each_vessel(order, kept => tally(edit gap, kept, -1))
    }

    true
  })

  gaps.all((_, gap) => gap.all((_, grams) => grams == 0))
}

fn tally(edit totals: Map<Text, Grams>, mixture: Amounts, sign: Int) {
  for name, grams in mixture.grams { totals.get_or_insert(name, 0) += grams * sign }
}

// A seat's `credited` rises by just what its charges fall by, apart from a cancellation. So nothing
// else lowers what its orders took, or lets a seat that has ordered anything be removed.
pub fn credits_are_recorded(before: State, after: State) -> Bool {
  after.seats.all_changes(before.seats, (key, was, now) => {
    (earlier, later) = (was else Seat { name: "" }, now else Seat { name: "" })
    refund = refunded(before, after, key)
    var expected = copy earlier.credited
    for name, grams in earlier.used.grams {
      expected.add(name, max(grams - refund.of(name) - later.used.of(name), 0))
    }

    later.credited == expected
  })
}

// What was in the vessels of this seat's orders that the change cancels.
fn refunded(before: State, after: State, seat: (Text, Text)) -> Amounts {
  var total = Amounts()
  _ = after.orders.all_changes(before.orders, (_, was, now) => {
    placed = was else return true
    if is_cancellation(was, now) and (placed.term, placed.student) == seat {
      for_each_vessel(placed, kept => total.add_all(kept))
    }

    true
  })

  total
}

fn is_cancellation(was: Order?, now: Order?) -> Bool {
  now?.is_canceled == true and was?.is_canceled != true
}

// A cancellation empties an order's vessels, and changes nothing else in it. The order is from the
// latest term, and has neither taken from the shelf nor given to it.
pub fn cancels_whole_orders(before: State, after: State) -> Bool {
  after.orders.all_changes(before.orders, (_, was, now) => {
    if not is_cancellation(was, now) { return true }
    placed = was else return false
    fresh = materials_of(placed).keys().filter(material => material is :ingredient(_))
    now is some(order)
      and order == Order { ..placed, kept: order.kept, is_canceled: true }
      and has_same_vessels(order, placed)
      and milligrams_kept(order) == 0
      and after.terms.all().after(placed.term).count() == 0
      and materials_of(placed).all(material => material is not :leftover(_))
      and milligrams_kept(placed) == fresh.sum(material => weighed(placed, material))
  })
}

// Canceling an order leaves none of its offers waiting, and it gets no new ones.
pub fn offers_nothing_canceled(before: State, after: State) -> Bool {
  after.orders.all_changes(before.orders, (id, _, now) => {
    now?.is_canceled != true or after.offers.all_by(it => it.vessel).under(id).count() == 0
  })
    and after.offers.all_changes(before.offers, (_, _, now) => {
      offer = now else return true
      after.orders.get(offer.order)?.is_canceled != true
    })
}

// No change leaves a jar with less than is held in it, or makes such a gap in older data wider.
// What a seat has ordered only goes down with what's drawn, so only a change to the term's row
// could.
pub fn no_gap_widens(before: State, after: State) -> Bool {
  after.terms.all_changes(before.terms, (id, was, now) => {
    term = now else return true
    var names = term.supply.jars.keys()
    if was is some(earlier) and earlier.supply == term.supply {
      // A student who weighs out only what was held for them changes nothing for the others.
      names.retain(
        name => term.drawn.of(name) - earlier.drawn.of(name)
          > released(before, after, id, term, name)
      )
    }

    lacking = gaps(after, id, term, names)
    lacked = if was is some(earlier) {
      gaps(before, id, earlier, names.filter(name => lacking.of(name) > 0))
    } else {
      Amounts()
    }

    lacking.grams.all((name, grams) => grams <= lacked.of(name))
  })
}

// The part of this share that the seat has ordered, which a jar no longer holds.
fn spent_of(share: Grams, seat: Seat, name: Str) -> Grams {
  min(share, seat.used.of(name) + seat.credited.of(name))
}

// How much less a jar holds after this change, if its shares are the same.
fn released(before: State, after: State, term_id: Str, term: Term, name: Str) -> Grams {
  var total: Grams = 0
  _ = after.seats.all_changes(before.seats, ((id, _), was, now) => {
    if id != term_id { return true }
    if now is some(seat) { total += spent_of(term.supply.share(name), seat, name) }
    if was is some(seat) { total -= spent_of(term.supply.share(name), seat, name) }
    true
  })

  total
}

// How far each of these jars is from having every share that hasn't been ordered yet.
fn gaps(state: State, term_id: Str, term: Term, names: [Name]) -> Amounts {
  if names.is_empty() { return Amounts() }

  shares = names.map(name => term.supply.share(name))
  var spent = List.filled(names.size, Grams(0)), found = Amounts()
  for row in state.seats.all().under(term_id) {
    row.read(seat => for at, name in names { spent[at] += spent_of(shares[at], seat, name) })
  }

  for at, name in names {
    jar = term.supply.jars.get(name) else continue
    found.add(
      name,
      max(shares[at] * term.supply.seats - spent[at] - (jar - term.drawn.of(name)), 0),
    )
  }

  found
}

// Returns true, so that `all_changes` goes on to the next row.
fn note(edit names: Set<Text>, versions: [Amounts?]) -> Bool {
  for version in versions {
    if version is some(amounts) { names.extend(amounts.grams.keys()) }
  }

  true
}

// Apart from its cancellation, a placed order stays as it is, except that a cup or a bucket gives
// up what was offered from it. That uses up the offer.
pub fn vessels_give_only_offers(before: State, after: State) -> Bool {
  after.orders.all_changes(before.orders, (id, was, now) => {
    if is_cancellation(was, now) { return true }  // `cancels_whole_orders` checks that.
    placed = was else return true
    order = now else return false
    if order != Order { ..placed, kept: order.kept } or not has_same_vessels(order, placed) {
      return false
    }

    for at, cup in order.kept.cups {
      if not gives_only_its_offer(before, after, id, :cup(at + 1), placed.kept.cups[at], cup) {
        return false
      }
    }

    earlier = placed.kept.buckets else return true
    order.kept.buckets is some(later)
      and gives_only_its_offer(before, after, id, :bucket(:from), earlier.from, later.from)
      and gives_only_its_offer(before, after, id, :bucket(:to), earlier.to, later.to)
  })
}

fn gives_only_its_offer(
  before: State,
  after: State,
  order_id: Text,
  vessel: Vessel,
  was: Amounts,
  now: Amounts,
) -> Bool {
  if now == was { return true }
  (offer_id, offer) =
    before.offers.find(it => it.vessel, (order_id, vessel.key())) else return false
  not after.offers.has(offer_id)
    and was.total() - now.total() == offer.grams
    and now.grams.all((name, grams) => grams <= was.of(name))
}

// What's left of a leftover may be less, but it was enough for the latest scale when it was
// shelved.
pub fn new_leftovers_can_be_weighed(before: State, after: State) -> Bool {
  after.shelf.all_changes(before.shelf, (_, was, now) => {
    if was is not none { return true }
    leftover = now else return true
    (_, term) = after.current_term() catch _ { return false }
    leftover.contents.total() >= term.scale.minimum
  })
}

// The teacher may drop an ingredient later, but the latest term listed all of a leftover's when it
// was shelved.
pub fn new_leftovers_are_stocked(before: State, after: State) -> Bool {
  after.shelf.all_changes(before.shelf, (_, was, now) => {
    if was is not none { return true }
    leftover = now else return true
    (_, term) = after.current_term() catch _ { return false }
    leftover.contents.grams.all((name, _) => term.supply.stocks(name))
  })
}

// A new order belongs to the latest term, can be weighed on its scale, and shows what it cost.
pub fn new_orders_add_up(before: State, after: State) -> Bool {
  after.orders.all_changes(before.orders, (_, was, now) => {
    if was is not none { return true }
    order = now else return true
    term = after.terms.get(order.term) else return false
    after.terms.all().after(order.term).count() == 0
      and order.plan.sheets.all(lines => can_be_weighed(lines, order.plan.grams, term.scale))
      and shows_its_cost(order, term)
      and pours_match_buckets(order, term.scale)
  })
}

fn can_be_weighed(lines: [Line], grams: Grams, scale: Scale) -> Bool {
  lines.sum(line => line.grams.units) == grams.units
    and lines.all(line => line.grams >= scale.minimum and line.grams.units % scale.step.units == 0)
}

// Only a poured row has pours, and its cups have nothing else. Each bucket can be weighed, and
// keeps all that wasn't poured from it, which is the same for both.
fn pours_match_buckets(order: Order, scale: Scale) -> Bool {
  (from, to) = (weighed(order, :bucket(:from)), weighed(order, :bucket(:to)))
  buckets = order.plan.buckets else return from + to == 0
  extra = buckets.from.grams.units - from
  from + to == order.plan.sheets.size * order.plan.grams.units
    and buckets.to.grams.units - to == extra
    and order.kept.buckets is some(left)
    and left.from.total().units == extra
    and left.to.total().units == extra
    and can_be_weighed(buckets.from.sheet, buckets.from.grams, scale)
    and can_be_weighed(buckets.to.sheet, buckets.to.grams, scale)
}

// It has a full cup for each sheet, and its `charges` are what's rationed in those and in
// any buckets.
fn shows_its_cost(order: Order, term: Term) -> Bool {
  var rationed = Map<Text, Grams>()
  for_each_vessel(order, kept => {
    for name, grams in kept.grams {
      if term.supply.jars.has(name) { rationed.get_or_insert(name, 0) += grams }
    }
  })

  order.kept.cups.size == order.plan.sheets.size
    and (order.kept.buckets is none) == (order.plan.buckets is none)
    and order.kept.cups.all(cup => cup.total() == order.plan.grams)
    and order.charges == rationed
}

// A term's supply goes down by just what its orders' sheets call for, and so does each leftover
// that they name. A canceled order calls for nothing.
pub fn sheets_match_stock(before: State, after: State) -> Bool {
  var names = Set<Text>(), leftovers = Set<Text>()
  _ = after.terms.all_changes(before.terms, (_, a, b) => note(edit names, [a?.drawn, b?.drawn]))
  _ = after.orders.all_changes(before.orders, (_, was, now) => {
    if (was is none or is_cancellation(was, now)) and now is some(order) {
      for material in materials_of(order) {
        match material {
          :ingredient(name) => names.add(name)
          :leftover(id) => leftovers.add(id)
          :bucket(_) => {}  // A pour takes nothing more from the stock.
        }
      }
    }

    true
  })

  names.all(
    name => after.orders.totals_match(
      before.orders,
      key: order => order.term,
      amount: order => taken_by(order, :ingredient(name)),
      totals: after.terms,
      totals_before: before.terms,
      total: term => term.drawn.of(name).units,
    )
  )
    and leftovers.all(id => {
      taken = after.orders.total_change(before.orders, order => taken_by(order, :leftover(id)))
      taken == on_shelf(before, id) - on_shelf(after, id)
    })
}

fn for_each_vessel(order: Order, visit: fn(Amounts)) {
  for cup in order.kept.cups { visit(cup) }
  if order.kept.buckets is some(buckets) {
    visit(buckets.from)
    visit(buckets.to)
  }
}

fn milligrams_kept(order: Order) -> Int {
  var total = 0
  for_each_vessel(order, kept => total += kept.total().units)
  total
}

fn has_same_vessels(a: Order, b: Order) -> Bool {
  a.kept.cups.size == b.kept.cups.size and (a.kept.buckets is none) == (b.kept.buckets is none)
}

// What's on any of the order's sheets, including its buckets'.
fn materials_of(order: Order) -> Set<Material> {
  var found = Set.of(order.plan.sheets.flat_map(lines => lines.map(line => line.material)))
  if order.plan.buckets is some(buckets) {
    found.extend((buckets.from.sheet + buckets.to.sheet).map(line => line.material))
  }

  found
}

fn taken_by(order: Order, material: Material) -> Int {
  if order.is_canceled { 0 } else { weighed(order, material) }
}

fn weighed(order: Order, material: Material) -> Int {
  in_cups = order.plan.sheets.sum(lines => on_sheet(lines, material))
  buckets = order.plan.buckets else return in_cups
  in_cups + on_sheet(buckets.from.sheet, material) + on_sheet(buckets.to.sheet, material)
}

fn on_sheet(lines: [Line], material: Material) -> Int {
  lines.sum(line => if line.material == material { line.grams.units } else { 0 })
}

fn on_shelf(state: State, id: Str) -> Int { state.shelf.get(id)?.contents.total().units else 0 }
