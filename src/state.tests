// These tests break each rule in `State.rules` on purpose. The routes never do, so nothing else
// would notice if a rule were weakened or removed.
import ./fixtures { amounts_of, tenths }
import ./scale { Grams }

// A term in which two seats share 10 g of cobalt.
fn spring() -> Term {
  Term {
    name: "Spring",
    scale: tenths,
    supply: Supply { seats: 2, jars: Map.of_pairs([("cobalt", 10)]), plentiful: ["silica"] },
  }
}

fn classroom() -> State {
  var state = State {}
  state.terms.insert("spring", spring())
  state.seats.insert(("spring", "ann"), Seat { name: "ann" })
  add_recipe(edit state, 0, "silica")
  state
}

// Returns the name of the rule that stops `user` from making this edit, if any does.
fn broken_by(user: Str, make_edit: fn(edit State)) -> Text? {
  broken_from(classroom(), user, make_edit)
}

fn broken_from(before: State, user: Str, make_edit: fn(edit State)) -> Text? {
  role = if user == "teacher" { teacher_role } else { 0 }
  var after = copy before, tx = saved_state.fake_tx(user, Moment.epoch(), role)
  make_edit(edit after)
  saved_state.run_rules(before, after, edit tx)
  tx.broken_rule.map(rule => "{rule.text()}")
}

test "only the teacher sets up a term" {
  expect broken_by("teacher", state => state.terms.insert("summer", spring())) is none
  expect broken_by("ann", state => state.terms.insert("summer", spring()))
    == "only the teacher sets up a term"
}

fn seat(edit state: State, names: [Str]) {
  for name in names { state.seats.insert(("spring", name), Seat { name }) }
}

fn draw(edit state: State, grams: Grams) {
  _ = state.terms.update("spring", term => term.drawn.add("cobalt", grams))
}

fn one_cup(material: mix.Material, grams: Grams) -> Plan {
  Plan { grams, sheets: sheet_of([(material, grams)]) }
}

// Ann's order for a cup of pure cobalt.
fn order_of(grams: Grams) -> Order {
  Order {
    term: "spring",
    student: "ann",
    student_name: "ann",
    title: "Glaze",
    placed_at: Moment.epoch(),
    plan: one_cup(:ingredient("cobalt"), grams),
    charges: Map.of_pairs([("cobalt", grams)]),
    kept: Contents { cups: [cobalt(grams)] },
  }
}

// Ann takes cobalt from the jar, and is charged for it. Orders are numbered from 0.
fn spend(edit state: State, grams: Grams) {
  state.orders.insert("{state.orders.size()}", order_of(grams))
  draw(edit state, grams)
  charge(edit state, grams)
}

fn charge(edit state: State, grams: Grams) {
  _ = state.seats.update(("spring", "ann"), ann => ann.used.add("cobalt", grams))
}

test "only the teacher enrolls students" {
  expect broken_by("teacher", state => seat(edit state, ["bo"])) is none
  expect broken_by("bo", state => seat(edit state, ["bo"])) == "only the teacher enrolls students"
}

test "a student spends only their own share" {
  expect broken_by("ann", state => spend(edit state, 5)) is none
  expect broken_by("bo", state => spend(edit state, 5)) == "a student spends only their own share"
}

test "the supply covers every seat" {
  rule = "the supply covers every seat"
  expect broken_by("ann", state => spend(edit state, 5.001)) == rule
  expect broken_by("teacher", state => seat(edit state, ["bo", "cy"])) == rule
  expect broken_by("teacher", state => state.terms.remove("spring")) == rule

  // Cy has withdrawn, and holds a seat only by having ordered some of a share.
  was_credited = each(false, true)
  for (ingredient, holds_seat) in [("cobalt", true), ("tin", false), ("silica", false)] {
    var left = classroom()
    var cy = Seat { name: "cy", is_enrolled: false }
    if was_credited { cy.credited.add(ingredient, 1) } else { cy.used.add(ingredient, 1) }
    left.seats.insert(("spring", "cy"), cy)
    broken = broken_from(left, "teacher", state => seat(edit state, ["bo"]))
    expect if holds_seat { broken == rule } else { broken is none }
  }

  // Cy's seat has gone to Bo, so there's none to come back to.
  var full = classroom()
  seat(edit full, ["bo"])
  full.seats.insert(("spring", "cy"), Seat { name: "cy", is_enrolled: false })
  expect broken_from(full, "teacher", state => {
    state.seats.put(("spring", "cy"), Seat { name: "cy" })
  }) == rule
}

fn add_recipe(edit state: State, number: Int, ingredient: Str) {
  state.recipes.put("{number}", Recipe {
    name: "Glaze",
    author: "ann",
    lines: [],
    mix: Mix.only(:ingredient(ingredient)),
  })
}

test "a recipe never changes" {
  expect broken_by("ann", state => add_recipe(edit state, 0, "cobalt")) == "a recipe never changes"
}

test "recipes are within the quota" {
  expect broken_by("ann", state => for i in 1..1_000 { add_recipe(edit state, i, "silica") })
    is none
  expect broken_by("ann", state => for i in 1..1_001 { add_recipe(edit state, i, "silica") })
    == "You have too many recipes."
}

test "no jar is overdrawn" {
  expect broken_by("ann", state => draw(edit state, 10.001)) == "no jar is overdrawn"
}

fn add_orders(edit state: State, count: Int) {
  for number in 0..count {
    state.orders.insert("{number}", Order {
      term: "spring",
      student: "ann",
      student_name: "ann",
      title: "Glaze",
      placed_at: Moment.epoch(),
      plan: Plan { grams: 1, sheets: [] },
      charges: Map(),
      kept: Contents { cups: [] },
    })
  }
}

test "orders are within the quota" {
  expect broken_by("ann", state => add_orders(edit state, 1_000)) is none
  expect broken_by("ann", state => add_orders(edit state, 1_001)) == "orders are within the quota"
}

fn cobalt(grams: Grams) -> Amounts { amounts_of([("cobalt", grams)]) }

fn put_on_shelf(edit state: State, grams: Grams) {
  state.shelf.put("blue", Leftover {
    title: "Blue",
    shelved_at: Moment.epoch(),
    contents: cobalt(grams),
  })
}

fn credit(edit state: State, key: (Text, Text), grams: Grams) {
  _ = state.seats.update(key, seat => {
    seat.used.subtract(cobalt(grams))
    seat.credited.add("cobalt", grams)
  })
}

fn pour_out(edit state: State, grams: Grams) {
  _ = state.orders.update("0", order => order.kept.cups[0].subtract(cobalt(grams)))
}

// The teacher accepts Ann's offer.
fn give_back(
  edit state: State,
  credited: Grams,
  shelved: Grams,
  to: (Text, Text) = ("spring", "ann"),
) {
  state.offers.remove("offer")
  pour_out(edit state, credited)
  credit(edit state, to, credited)
  put_on_shelf(edit state, shelved)
}

const offer_of_two = Offer { student: "ann", order: "0", vessel: :cup(1), grams: 2 }

// Ann has ordered 3 g, and offers 2 g of it.
fn after_an_order() -> State {
  var state = classroom()
  spend(edit state, 3)
  state.offers.insert("offer", offer_of_two)
  state
}

test "only the teacher grants a credit" {
  expect broken_from(after_an_order(), "teacher", state => give_back(edit state, 2, 2)) is none
  expect broken_from(after_an_order(), "ann", state => give_back(edit state, 2, 2))
    == "only the teacher grants a credit"
}

test "no gram is charged twice" {
  rule = "no gram is charged twice"
  expect broken_by("ann", state => charge(edit state, 1)) == rule
  expect broken_by("ann", state => draw(edit state, 1)) == rule
  expect broken_by("teacher", state => put_on_shelf(edit state, 1)) == rule
  expect broken_from(after_an_order(), "teacher", state => give_back(edit state, 1.999, 2)) == rule
  expect broken_from(after_an_order(), "teacher", state => give_back(edit state, 2.001, 2)) == rule
}

fn drop_cobalt(edit state: State) {
  _ = state.terms.update("spring", term => { term.supply = Supply { ..term.supply, jars: Map() } })
}

test "only what the term lists is taken" {
  rule = "only what the term lists is taken"
  var unlisted = after_an_order()
  give_back(edit unlisted, 1, 1)
  drop_cobalt(edit unlisted)
  expect broken_from(unlisted, "ann", state => spend(edit state, 1)) == rule

  // It's taken from a leftover, and then straight to the shelf.
  expect broken_from(unlisted, "ann", state => {
    charge(edit state, 0.5)
    put_on_shelf(edit state, 0.5)
  }) == rule

  expect broken_from(unlisted, "teacher", state => {
    draw(edit state, 1)
    put_on_shelf(edit state, 2)
  }) == rule

  expect broken_from(after_an_order(), "teacher", state => drop_cobalt(edit state)) is none

  // Ann's scoop is charged as pure cobalt, but its leftover has a trace of something else.
  for (other, is_listed) in [("silica", true), ("tin", false)] {
    var tainted = after_an_order()
    give_back(edit tainted, 2, 2)
    _ = tainted.shelf.update("blue", leftover => leftover.contents.add(other, 0.001))
    broken = broken_from(tainted, "ann", state => {
      state.orders.insert("1", Order { ..order_of(0.5), plan: one_cup(:leftover("blue"), 0.5) })

      charge(edit state, 0.5)
      _ = state.shelf.update("blue", leftover => leftover.contents.subtract(cobalt(0.5)))
    })

    expect if is_listed { broken is none } else { broken == rule }
  }
}

test "only the teacher takes a leftover off the books, and only all of it" {
  var shelved = after_an_order()
  give_back(edit shelved, 2, 2)
  expect broken_from(shelved, "teacher", state => state.shelf.remove("blue")) is none
  expect broken_from(shelved, "ann", state => state.shelf.remove("blue"))
    == "no gram is charged twice"
  expect broken_from(shelved, "teacher", state => put_on_shelf(edit state, 0))
    == "no gram is charged twice"
}

// The class's totals balance in each of these.
test "a seat is charged for just its own vessels" {
  rule = "a seat is charged for just its own vessels"
  var busy = after_an_order()
  spend(edit busy, 2)
  busy.terms.insert("autumn", spring())
  busy.seats.insert(("autumn", "ann"), Seat { name: "ann", used: cobalt(4) })
  busy.seats.insert(("spring", "bo"), Seat { name: "bo", used: cobalt(4) })

  expect broken_from(busy, "teacher", state => give_back(edit state, 2, 2)) is none
  expect broken_from(busy, "teacher", state => give_back(edit state, 2, 2, ("spring", "bo")))
    == rule
  expect broken_from(busy, "teacher", state => give_back(edit state, 2, 2, ("autumn", "ann")))
    == rule

  // The cup is credited twice, out of what Ann paid for her other order.
  expect broken_from(busy, "teacher", state => {
    give_back(edit state, 2, 4)
    credit(edit state, ("spring", "ann"), 2)
  }) == rule

  // Ann gets a cup that she doesn't pay for, and then pays for one that she doesn't get.
  expect broken_by("ann", state => state.orders.insert("0", order_of(1))) == rule
  expect broken_by("ann", state => {
    draw(edit state, 1)
    charge(edit state, 1)
  }) == rule
}

fn add_empty_buckets(edit order: Order) {
  order.kept.buckets = InBuckets { from: Amounts(), to: Amounts() }
}

test "a vessel gives up only what was offered" {
  rule = "a vessel gives up only what was offered"
  offered = after_an_order()
  expect broken_from(offered, "teacher", state => give_back(edit state, 2.001, 2.001)) == rule
  expect broken_from(offered, "teacher", state => give_back(edit state, 1.999, 1.999)) == rule

  // The offer stays, to be accepted again.
  expect broken_from(offered, "teacher", state => {
    give_back(edit state, 2, 2)
    state.offers.insert("offer", offer_of_two)
  }) == rule

  var withdrawn = copy offered
  withdrawn.offers.remove("offer")
  expect broken_from(withdrawn, "teacher", state => give_back(edit state, 2, 2)) == rule

  // The cup loses the right weight, but gains an ingredient.
  expect broken_from(offered, "teacher", state => {
    give_back(edit state, 3, 3)
    _ = state.orders.update("0", order => order.kept.cups[0].add("silica", 1))
    _ = state.seats.update(("spring", "ann"), ann => ann.used.add("silica", 1))
    _ = state.terms.update("spring", term => term.drawn.add("silica", 1))
  }) == rule

  expect broken_from(offered, "teacher", state => {
    _ = state.orders.update("0", order => { order.plan.grams = 9 })
  }) == rule

  expect broken_from(offered, "teacher", state => {
    _ = state.orders.update("0", order => add_empty_buckets(edit order))
  }) == rule

  expect broken_from(offered, "teacher", state => {
    give_back(edit state, 3, 3)
    state.orders.remove("0")
  }) == rule
}

// Ann spends 3 g as usual, but her order is saved with this change to it.
fn broken_by_order(from: State, change: fn(edit Order)) -> Text? {
  broken_from(from, "ann", state => {
    id = "{state.orders.size()}"
    spend(edit state, 3)
    _ = state.orders.update(id, order => change(edit order))
  })
}

fn sheet_of(lines: [(mix.Material, Grams)]) -> List<List<Line>> {
  [lines.map(((material, grams)) => Line { material, grams })]
}

const fresh_cobalt = mix.Material.ingredient("cobalt")

test "a new order adds up" {
  rule = "a new order adds up"
  expect broken_by_order(classroom(), order => {
    order.plan.sheets = sheet_of([(fresh_cobalt, 2.5), (fresh_cobalt, 0.5)])
  }) is none

  // The sheet is too light, has a line under the minimum, and has lines between steps.
  weights: (Grams, Grams) = each((2.4, 0.5), (2.6, 0.4), (2.45, 0.55))
  expect broken_by_order(classroom(), order => {
    order.plan.sheets = sheet_of([(fresh_cobalt, weights.0), (fresh_cobalt, weights.1)])
  }) == rule

  expect broken_by_order(classroom(), order => { order.charges["cobalt"] = 2 }) == rule
  expect broken_by_order(classroom(), order => { order.charges["silica"] = 1 }) == rule
  expect broken_by_order(classroom(), order => { order.plan.sheets = [] }) == rule
  expect broken_by_order(classroom(), order => add_empty_buckets(edit order)) == rule
  expect broken_by_order(classroom(), order => {
    order.plan.grams = 1.5
    order.plan.sheets = order_of(1.5).plan.sheets + order_of(1.5).plan.sheets
    order.kept.cups = [cobalt(1), cobalt(2)]
  }) == rule

  var later = classroom()
  later.terms.insert("summer", spring())
  expect broken_by_order(later, _ => {}) == rule
}

test "the stock gives what the sheets say" {
  rule = "the stock gives what the sheets say"
  var shelved = after_an_order()
  give_back(edit shelved, 2, 2)

  // Ann is sent to one place, and the books have her take it from another.
  expect broken_by_order(shelved, order => {
    order.plan.sheets = sheet_of([(:ingredient("silica"), 3)])
  }) == rule

  expect broken_by_order(shelved, order => {
    order.plan.sheets = sheet_of([(:leftover("blue"), 3)])
  }) == rule

  for id in ["blue", "gone"] {
    broken = broken_from(shelved, "ann", state => {
      state.orders.insert("1", Order { ..order_of(2), plan: one_cup(:leftover(id), 2) })
      charge(edit state, 2)
      state.shelf.remove("blue")
    })

    expect if id == "blue" { broken is none } else { broken == rule }
  }

  // A leftover goes back in the jar.
  expect broken_from(shelved, "teacher", state => {
    state.shelf.remove("blue")
    _ = state.terms.update("spring", term => term.drawn.subtract(cobalt(2)))
  }) == rule
}

fn bucket_of(material: mix.Material, grams: Grams) -> pour.Bucket {
  pour.Bucket { grams, sheet: [Line { material, grams }] }
}

// Ann's 3 g as two poured tiles of 1 g, with 0.5 g extra.
fn poured_order() -> Order {
  Order {
    ..order_of(3),
    plan: Plan {
      grams: 1,
      sheets: sheet_of([(:bucket(:from), 1)]) + sheet_of([(:bucket(:to), 1)]),
      buckets: Buckets { from: bucket_of(fresh_cobalt, 1.5), to: bucket_of(fresh_cobalt, 1.5) },
    },
    kept: Contents {
      cups: [cobalt(1), cobalt(1)],
      buckets: InBuckets { from: cobalt(0.5), to: cobalt(0.5) },
    },
  }
}

fn broken_by_poured_row(change: fn(edit Order, edit Buckets)) -> Text? {
  broken_by_order(classroom(), order => {
    order = poured_order()
    var buckets = order.plan.buckets else panic("it's poured")
    change(edit order, edit buckets)
    order.plan.buckets = buckets
  })
}

test "a bucket's offer comes out of that bucket alone" {
  var offered = after_an_order()
  offered.orders.put("0", poured_order())
  offered.offers.put("offer", Offer { ..offer_of_two, vessel: :bucket(:from), grams: 0.5 })
  vessel: Vessel = each(:cup(1), :cup(2), :bucket(:from), :bucket(:to))
  broken = broken_from(offered, "teacher", state => {
    state.offers.remove("offer")
    _ = state.orders.update("0", order => {
      edit kept = order.kept.of(vessel) else panic("it's poured")
      kept.subtract(cobalt(0.5))
    })

    credit(edit state, ("spring", "ann"), 0.5)
    put_on_shelf(edit state, 0.5)
  })

  expect if vessel is :bucket(:from) {
    broken is none
  } else {
    broken == "a vessel gives up only what was offered"
  }
}

test "a new poured row adds up, and its buckets come from the stock" {
  rule = "a new order adds up"
  expect broken_by_poured_row((_, _) => {}) is none
  expect broken_by_order(classroom(), order => {
    order.plan.sheets = sheet_of([(:bucket(:from), 3)])
  }) == rule

  // A bucket is poured from twice, and then has the other's extra.
  expect broken_by_poured_row((order, _) => { order.plan.sheets[1] = order.plan.sheets[0] }) == rule
  expect broken_by_poured_row((order, _) => {
    order.kept.buckets = InBuckets { from: cobalt(1), to: cobalt(0) }
  }) == rule

  // The cups are weighed from scratch, beside their buckets.
  expect broken_by_poured_row((order, buckets) => {
    order.plan.sheets = order_of(1).plan.sheets + order_of(1).plan.sheets
    buckets = Buckets { from: bucket_of(fresh_cobalt, 0.5), to: bucket_of(fresh_cobalt, 0.5) }
  }) == rule

  expect broken_by_poured_row((_, buckets) => { buckets.from.sheet[0].grams = 1.4 }) == rule
  expect broken_by_poured_row((_, buckets) => {
    buckets.to.sheet = sheet_of([(fresh_cobalt, 1.1), (fresh_cobalt, 0.4)])[0]
  }) == rule

  expect broken_by_poured_row((_, buckets) => {
    buckets.to = bucket_of(:ingredient("silica"), 1.5)
  }) == "the stock gives what the sheets say"
}

test "nobody orders for someone else" {
  expect broken_by("teacher", state => spend(edit state, 1)) == "nobody orders for someone else"
}

test "a new leftover can be weighed" {
  for (minimum, is_enough) in [(Grams(2), true), (Grams.units(2_100), false)] {
    var later = after_an_order()
    later.terms.insert("summer", Term { ..spring(), scale: Scale { step: 0.1, minimum } })
    broken = broken_from(later, "teacher", state => give_back(edit state, 2, 2))
    expect if is_enough { broken is none } else { broken == "a new leftover can be weighed" }
  }
}

test "a new leftover has only what the term lists" {
  var later = after_an_order()
  if each(true, false) {
    drop_cobalt(edit later)
  } else {
    later.terms.insert("summer", Term {
      ..spring(),
      supply: Supply { ..spring().supply, jars: Map() },
    })
  }

  expect broken_from(later, "teacher", state => give_back(edit state, 2, 2))
    == "a new leftover has only what the term lists"
}

fn record_credits(edit state: State, grams: Grams) {
  _ = state.seats.update(("spring", "ann"), ann => { ann.credited = cobalt(grams) })
}

test "a seat records each credit" {
  rule = "a seat records each credit"
  recorded: Grams = each(0, 1.999, 2.001)
  expect broken_from(after_an_order(), "teacher", state => {
    give_back(edit state, 2, 2)
    record_credits(edit state, recorded)
  }) == rule

  // Ann owes nothing, but what she ordered is then forgotten.
  var repaid = after_an_order()
  give_back(edit repaid, 3, 3)
  expect broken_from(repaid, "ann", state => record_credits(edit state, recorded)) == rule
  expect broken_from(repaid, "teacher", state => state.seats.remove(("spring", "ann"))) == rule
}

fn revised(state: State, jars: List<(Name, Weight)>) -> Term {
  term = state.current_term().1
  Term { ..term, supply: Supply { ..term.supply, jars: Map.of_pairs(jars) } }
}

// Whether the term may have these jars instead. The route's test and the rule have to agree.
fn can_revise(state: State, jars: List<(Name, Weight)>) -> Bool {
  is_allowed = state.keeps_what_is_held("spring", state.current_term().1, revised(state, jars))
  broken = broken_from(state, "teacher", later => later.terms.put("spring", revised(state, jars)))
  expect if is_allowed { broken is none } else { broken == "a jar keeps what's held in it" }
  is_allowed
}

test "a jar keeps what's held in it" {
  // Ann's share is 5 g. She has ordered 3 g and been credited 2 g, so 2 g is held for her.
  var repaid = after_an_order()
  give_back(edit repaid, 2, 2)
  expect broken_from(repaid, "ann", state => spend(edit state, 2)) is none
  expect broken_from(repaid, "ann", state => spend(edit state, 2.1))
    == "a jar keeps what's held in it"
  expect can_revise(repaid, [("cobalt", 6)]) and not can_revise(repaid, [("cobalt", 5.998)])
}

// Ann ordered 5 g and shelved 4 g before credits were saved. So the jar has 5 g, and holds 9 g.
fn older_data() -> State {
  var state = classroom()
  seat(edit state, ["bo"])
  spend(edit state, 5)
  give_back(edit state, 4, 4)
  record_credits(edit state, 0)
  state
}

fn fresh_for(state: State, student: Str) -> Grams {
  found = state.seats.get(("spring", student)) else panic("they have a seat")
  state.books("spring", state.current_term().1, found, []).most_fresh("cobalt")
}

test "in older data with a gap, nothing is spare, and orders are served as they come" {
  var state = older_data()
  expect fresh_for(state, "ann") == 4 and fresh_for(state, "bo") == 5
  expect broken_from(state, "ann", later => spend(edit later, 4)) is none

  spend(edit state, 3)
  expect fresh_for(state, "ann") == 1 and fresh_for(state, "bo") == 2

  // A credit from now on adds nothing that's fresh.
  credit(edit state, ("spring", "ann"), 3)
  expect fresh_for(state, "ann") == 1
}

test "in older data, a revision is refused only if it widens a gap" {
  var state = older_data()
  expect can_revise(state, [("cobalt", 10)]) and can_revise(state, [("cobalt", 100), ("tin", 1)])
  expect can_revise(state, [("cobalt", 6)]) and can_revise(state, [])

  // A milligram that's in nobody's share narrows the gap, so taking it away again widens it.
  state.terms.put("spring", revised(state, [("cobalt", 10.001)]))
  expect can_revise(state, [("cobalt", 8.001)]) and not can_revise(state, [("cobalt", 10)])

  // A jar that isn't there has no gap.
  drop_cobalt(edit state)
  expect not can_revise(state, [("cobalt", 10.001)])
}

fn empty_and_cancel(edit state: State, id: Str) {
  _ = state.orders.update(id, order => {
    order.kept = order.kept.emptied()
    order.is_canceled = true
  })
}

fn refund(edit state: State, grams: Grams, to: Str = "ann") {
  _ = state.seats.update(("spring", to), seat => seat.used.subtract(cobalt(grams)))
  _ = state.terms.update("spring", term => term.drawn.subtract(cobalt(grams)))
}

// Ann's first order is canceled, and this much goes back to her and to the jar.
fn call_off(edit state: State, grams: Grams = 3, to: Str = "ann") {
  state.offers.remove("offer")
  empty_and_cancel(edit state, "0")
  refund(edit state, grams, to)
}

test "only the teacher cancels an order" {
  var ordered = after_an_order()
  if each(false, true) { ordered.orders.put("0", poured_order()) }
  expect broken_from(ordered, "teacher", state => call_off(edit state)) is none
  expect broken_from(ordered, "ann", state => call_off(edit state))
    == "only the teacher cancels an order"
}

test "a cancellation refunds just what the order cost, to its student, and not as a credit" {
  rule = "a seat is charged for just its own vessels"
  var busy = after_an_order()
  spend(edit busy, 2)
  busy.seats.insert(("spring", "bo"), Seat { name: "bo", used: cobalt(4) })
  expect broken_from(busy, "teacher", state => call_off(edit state, 2.999)) == rule
  expect broken_from(busy, "teacher", state => call_off(edit state, 3.001)) == rule
  expect broken_from(busy, "teacher", state => call_off(edit state, to: "bo")) == rule

  expect broken_from(busy, "teacher", state => {
    call_off(edit state)
    record_credits(edit state, 3)
  }) == "a seat records each credit"

  // The cobalt goes nowhere, and then to the shelf.
  expect broken_from(busy, "teacher", state => {
    call_off(edit state)
    draw(edit state, 3)
  }) == "no gram is charged twice"

  expect broken_from(busy, "teacher", state => {
    call_off(edit state)
    draw(edit state, 3)
    put_on_shelf(edit state, 3)
  }) == "the stock gives what the sheets say"
}

test "a cancellation undoes a whole order" {
  rule = "a cancellation undoes a whole order"
  expect broken_from(after_an_order(), "teacher", state => {
    call_off(edit state, 2)
    _ = state.orders.update("0", order => { order.kept.cups = [cobalt(1)] })
  }) == rule

  expect broken_from(after_an_order(), "teacher", state => {
    call_off(edit state)
    _ = state.orders.update("0", order => { order.charges = Map() })
  }) == rule

  expect broken_by("teacher", state => {
    state.orders.insert("0", Order { ..order_of(3), student: "teacher" })
    empty_and_cancel(edit state, "0")
  }) == rule

  var later = after_an_order()
  later.terms.insert("summer", spring())
  expect broken_from(later, "teacher", state => call_off(edit state)) == rule

  var shelved = after_an_order()
  give_back(edit shelved, 2, 2)
  expect broken_from(shelved, "teacher", state => call_off(edit state, 1)) == rule

  var reused = after_an_order()
  reused.orders.put("0", Order { ..order_of(3), plan: one_cup(:leftover("blue"), 3) })
  expect broken_from(reused, "teacher", state => call_off(edit state)) == rule
}

test "a canceled order stays canceled, and isn't on offer" {
  rule = "a canceled order isn't on offer"
  expect broken_from(after_an_order(), "teacher", state => {
    call_off(edit state)
    state.offers.insert("offer", offer_of_two)
  }) == rule

  var canceled = after_an_order()
  call_off(edit canceled)
  expect broken_from(canceled, "ann", state => state.offers.insert("offer", offer_of_two)) == rule
  expect broken_from(canceled, "teacher", state => {
    _ = state.orders.update("0", order => { order.is_canceled = false })
  }) == "a vessel gives up only what was offered"
}

test "in older data, an order can be canceled unless it has given to the shelf" {
  var state = older_data()
  spend(edit state, 3)
  expect state.cancel("0") fails error.Error { status: 409, .. }
  expect broken_from(state, "teacher", later => _ = later.cancel("1")) is none

  _ = state.cancel("1")
  expect fresh_for(state, "ann") == 4 and fresh_for(state, "bo") == 5
}

fn as_saved_before(order: Order, take kept: List<Amounts>) -> OrderV1 {
  Order { term, student, student_name, title, placed_at, charges, leftovers, is_canceled, .. } =
    order
  Plan { grams, sheets, buckets } = order.plan
  OrderV1 {
    term,
    student,
    student_name,
    title,
    placed_at,
    grams,
    sheets,
    charges,
    kept,
    buckets,
    is_canceled,
    leftovers,
  }
}

test "an older order's last two vessels are its buckets, but only if it was poured" {
  kept: List<Amounts> = [cobalt(1), cobalt(2), cobalt(3), cobalt(4)]
  leftovers: Map<Text, Label> =
    Map.of_pairs([("blue", Label { title: "Blue", shelved_at: Moment.epoch() })])
  for order in [
    Order { ..order_of(3), kept: Contents { cups: kept }, leftovers, is_canceled: true },
    Order {
      ..poured_order(),
      kept: Contents {
        cups: [cobalt(1), cobalt(2)],
        buckets: InBuckets { from: cobalt(3), to: cobalt(4) },
      },
    },
  ] {
    expect as_saved_before(order, kept).upgraded() == order
  }
}
