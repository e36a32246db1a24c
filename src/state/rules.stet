// The rules that every change has to pass before it's saved, grouped by what they're about.
part of state

pub State is saved_state.Stored {
  keeps_members = true

  // Routes refuse what would break these, so they're for the day that a route has a bug. Only the
  // quota of recipes is left to be refused here. A preview saves nothing, so it never gets here.
  fn rules(before: State, after: State, edit tx: Tx) {
    // A new table won't compile until it's listed here.
    State { terms: _, seats: _, recipes, orders: _, offers: _, shelf: _ } = after

    // This one is in no group, since the groups' proofs are only passed on to the routes if this
    // function has a `proved require` of its own.
    recipes_are_fixed =
      recipes.all_changes(before.recipes, (_, was, now) => was is none or now is none)
    kept_recipes_are_fixed = tx.keeps_rule("a recipe never changes", recipes_are_fixed)
    proved require kept_recipes_are_fixed

    rules_on_who_may_act(before, after, edit tx)
    rules_on_quotas(before, after, edit tx)
    rules_on_the_books(before, after, edit tx)
  }
}

fn rules_on_who_may_act(before: State, after: State, edit tx: Tx) {
  State { terms, seats, orders, .. } = after
  is_teacher = tx.role >= teacher_role

  teacher_sets_terms = terms.all_changes(before.terms, (_, was, now) => {
    is_teacher or (was is some(a) and now is some(b) and b == Term { ..a, drawn: b.drawn })
  })

  kept_teacher_sets_terms = tx.keeps_rule("only the teacher sets up a term", teacher_sets_terms)
  proved require kept_teacher_sets_terms

  teacher_enrolls = seats.all_changes(
    before.seats,
    (_, was, now) => is_teacher or was?.is_enrolled == now?.is_enrolled,
  )
  kept_teacher_enrolls = tx.keeps_rule("only the teacher enrolls students", teacher_enrolls)
  proved require kept_teacher_enrolls

  own_share =
    seats.all_changes(before.seats, ((_, student), _, _) => is_teacher or student == tx.user_id)
  kept_own_share = tx.keeps_rule("a student spends only their own share", own_share)
  proved require kept_own_share

  // Charges rise only with a new order, so not even the teacher can spend a student's share.
  own_order =
    orders.all_new_values(before.orders, order => order.student, student => student == tx.user_id)
  kept_own_order = tx.keeps_rule("nobody orders for someone else", own_order)
  proved require kept_own_order

  teacher_cancels = orders.all_changes(before.orders, (_, was, now) => {
    is_teacher or (was?.is_canceled else false) == (now?.is_canceled else false)
  })

  kept_teacher_cancels = tx.keeps_rule("only the teacher cancels an order", teacher_cancels)
  proved require kept_teacher_cancels

  teacher_credits = seats.all_changes(before.seats, (_, was, now) => {
    is_teacher
      or (was is some(a)
        and now is some(b)
        and a.used.grams.all((name, grams) => grams <= b.used.of(name)))
  })

  kept_teacher_credits = tx.keeps_rule("only the teacher grants a credit", teacher_credits)
  proved require kept_teacher_credits
}

const max_recipes_each = 1_000
const max_orders_per_seat = 1_000

fn rules_on_quotas(before: State, after: State, edit tx: Tx) {
  State { recipes, orders, .. } = after

  few_recipes = recipes.count_by(it => it.author, tx.user_id) <= max_recipes_each
  tx.guard_rule("recipes are within the quota", few_recipes, message: "You have too many recipes.")

  few_orders = orders.all_new_values(
    before.orders,
    order => (order.term, order.student),
    seat => orders.count_by(it => it.seat, seat) <= max_orders_per_seat,
  )
  kept_few_orders = tx.keeps_rule("orders are within the quota", few_orders)
  proved require kept_few_orders
}

// Whether the student may place another order in this term.
pub fn State.is_under_quota(self, term_id: Str, student: Str) -> Bool {
  @orders.count_by(it => it.seat, (term_id, student)) < max_orders_per_seat
}

// Each of these is one function in audit.stet.
fn rules_on_the_books(before: State, after: State, edit tx: Tx) {
  is_teacher = tx.role >= teacher_role

  // The supply
  tx.guard_rule("the supply covers every seat", audit.covers_every_seat(before, after))
  tx.guard_rule("no jar is overdrawn", audit.no_jar_is_overdrawn(before, after))
  tx.guard_rule("only what the term lists is taken", audit.takes_only_stocked(before, after))

  // Charges
  tx.guard_rule("no gram is charged twice", audit.is_balanced(before, after, is_teacher))
  tx.guard_rule(
    "a seat is charged for just its own vessels",
    audit.seats_match_vessels(before, after),
  )

  // Changes to an order
  tx.guard_rule(
    "a vessel gives up only what was offered",
    audit.vessels_give_only_offers(before, after),
  )
  tx.guard_rule("a cancellation undoes a whole order", audit.cancels_whole_orders(before, after))
  tx.guard_rule("a canceled order isn't on offer", audit.offers_nothing_canceled(before, after))

  // New orders
  tx.guard_rule("a new order adds up", audit.new_orders_add_up(before, after))
  tx.guard_rule("the stock gives what the sheets say", audit.sheets_match_stock(before, after))

  // New leftovers
  tx.guard_rule("a new leftover can be weighed", audit.new_leftovers_can_be_weighed(before, after))
  tx.guard_rule(
    "a new leftover has only what the term lists",
    audit.new_leftovers_are_stocked(before, after),
  )

  // What the jars hold
  tx.guard_rule("a seat records each credit", audit.credits_are_recorded(before, after))
  tx.guard_rule("a jar keeps what's held in it", audit.no_gap_widens(before, after))
}
