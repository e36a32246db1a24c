// The three things that change what a student is charged: `place`, `credit` and `cancel`.
part of state

// The seat's books, with nothing on the shelf.
pub fn Seat.books(self, term: Term, spare: Amounts) -> Books {
  Books {
    supply: term.supply,
    used: @used,
    credited: @credited,
    drawn: term.drawn,
    spare,
    shelf: Map(),
  }
}

// The books for an order of these mixes.
pub fn State.books(self, term_id: Str, term: Term, seat: Seat, mixes: [Mix]) -> Books {
  claim identical(result, Books {
    supply: term.supply,
    used: seat.used,
    credited: seat.credited,
    drawn: term.drawn,
    spare: result.spare,
    shelf: result.shelf,
  })

  var shelf = Map<Text, Amounts>()
  for material in Set.of(mixes.flat_map(cup => cup.materials)) {
    if material is :leftover(id) and @shelf.get(id) is some(leftover) {
      shelf[id] = leftover.contents
    }
  }

  Books { ..seat.books(term, @spare_for(term_id, term, seat)), shelf }
}

fn State.save_books(edit self, term_id: Str, student: Str, books: Books) {
  claim @seats.differs_only_at(old @seats, (term_id, student))
  claim (old @seats).row((term_id, student)) is some(seat)
    and identical(@seats.row((term_id, student)), some(Seat { ..seat, used: books.used }))
  claim @terms.differs_only_at(old @terms, term_id)
  claim (old @terms).row(term_id) is some(term)
    and identical(@terms.row(term_id), some(Term { ..term, drawn: books.drawn }))

  has_term = @terms.update(term_id, term => { term.drawn = books.drawn })
  has_seat = @seats.update((term_id, student), seat => { seat.used = books.used })
  if not (has_term and has_seat) { panic("the books were read from this term and seat") }

  for id, contents in books.shelf {
    if contents.is_empty() {
      @shelf.remove(id)
    } else if not @shelf.update(id, leftover => { leftover.contents = contents }) {
      panic("the books were read from this shelf")
    }
  }
}

// Charges the caller for an approved plan, and saves it as their order. `seat` and `funds` are
// theirs in the current term. Returns the order's id.
pub fn State.place(
  edit self,
  edit tx: Tx,
  seat: Seat,
  take title: Text,
  take approved: Plan,
  funds: Books,
) -> Text {
  paid = approved.paid_sheets()
  (charges, leftovers) = (funds.price(paid), @labels_for(paid))
  var charged = copy funds
  kept = approved.carry_out(edit charged)

  // This only adds to the student's charges, so an order is never a credit.
  prove every name, weight in funds.used.grams { weight <= charged.used.of(name) } by {
    prove funds.used.of(name) == weight
  }

  id = tx.new_id()
  order = Order {
    term: @current_term().0,
    student: tx.user_id,
    student_name: seat.name,
    title,
    placed_at: tx.now,
    plan: approved,
    charges,
    leftovers,
    kept,
  }

  @save_books(order.term, order.student, charged)
  @orders.insert(id, order)
  id
}

// Accepts an offer. Its glaze moves from its vessel to the shelf, as the leftover that's returned,
// and its maker is credited for all that's in it. The jars get nothing back. The credit goes to the
// term that paid for the glaze, so an old batch can't add to a new share.
pub fn State.credit(edit self, offer_id: Str, leftover_id: Str, now: Moment) -> Leftover {
  offer = error.found(@offers.get(offer_id))
  var order = @orders.get(offer.order) else panic("orders are never removed")
  edit kept = order.kept.of(offer.vessel) else panic("the order had it when it was offered")

  // The scale or the supply may have changed while the offer waited.
  term = @current_term().1
  check_enough_to_weigh(offer.grams, term.scale)
  check_usable(offer.vessel, kept, term.supply)

  // allow(slow-guard): the scoop itself visits each ingredient anyway.
  contents = kept.scoop(offer.grams)
  has_seat = @seats.update((order.term, order.student), seat => {
    seat.used.subtract(contents)
    seat.credited.add_all(contents)
  })

  if not has_seat {
    panic("a seat stays for as long as it's charged for anything")
  }

  leftover = Leftover { title: order.title_of(offer.vessel), shelved_at: now, contents }
  @offers.remove(offer_id)
  @orders.put(offer.order, order)
  @shelf.insert(leftover_id, leftover)
  leftover
}

pub fn check_enough_to_weigh(grams: Grams, scale: Scale) {
  if grams < scale.minimum {
    fail error.new(422, "That's too little for anyone to weigh.", code: "too_little_to_weigh")
  }
}

// This goes by all that it holds, since a trace may round to nothing in the part that's offered.
pub fn check_usable(vessel: Vessel, kept: Amounts, supply: Supply) {
  if not supply.stocks_all(kept) {
    fail error.new(
      422,
      "That {vessels.noun(vessel)} has an ingredient that this term doesn't list.",
      code: "unknown_ingredient",
    )
  }
}

// Undoes an order that was never mixed, and returns its record.
pub fn State.cancel(edit self, id: Str) -> Order {
  claim if fails { identical(self, old self) }

  // The order stays as a record, and no other order changes.
  claim if succeeds {
    (old @orders).row(id) is some(placed)
      and not placed.is_canceled
      and identical(result, Order { ..placed, kept: result.kept, is_canceled: true })
      and identical(@orders.row(id), some(result))
      and @orders.differs_only_at(old @orders, id)
  }

  // Its student gets back what its sheets call for, and nobody else's charges change.
  claim if succeeds {
    key = (result.term, result.student)
    @seats.differs_only_at(old @seats, key)
      and (old @seats).row(key) is some(was)
      and @seats.row(key) is some(now)
      and identical(now, Seat { ..was, used: now.used })
      and result.is_taken_off(was.used, now.used)
  }

  // So does its term's supply.
  claim if succeeds {
    @terms.differs_only_at(old @terms, result.term)
      and (old @terms).row(result.term) is some(was)
      and @terms.row(result.term) is some(now)
      and identical(now, Term { ..was, drawn: now.drawn })
      and result.is_taken_off(was.drawn, now.drawn)
  }

  order = error.found(@orders.get(id))
  (term_id, term) = @current_term()
  if order.why_it_stands(term_id) is some(why) { fail error.conflict(why, code: "cannot_cancel") }

  seat = @seats.get((term_id, order.student))
    else panic("a seat stays for as long as it's charged for anything")
  var refunded = seat.books(term, Amounts())
  refunded.refund(order.plan.paid_sheets())
  @save_books(term_id, order.student, refunded)

  for offer_id in @offers.all_by(it => it.vessel).under(id).keys() { @offers.remove(offer_id) }

  canceled = Order { ..order, kept: order.kept.emptied(), is_canceled: true }
  @orders.put(id, canceled)
  canceled
}

// Returns none if the order can be canceled in this term.
fn Order.why_it_stands(self, term_id: Str) -> error.Sentence? {
  if @is_canceled { return "That order is already canceled." }
  if @term != term_id { return "That order is from an earlier term." }

  lines = @plan.paid_sheets().flat_map(sheet => sheet)
  if lines.any(line => line.material is :leftover(_)) { return "That order calls for a leftover." }

  // Its maker has had the credit, and a classmate may have paid for that glaze since.
  if @kept.total().units < lines.sum(line => line.grams.units) {
    return "Some of that order has been given to the shelf."
  }

  none
}

// The total has fallen by just what this order has its student weigh out. Pours don't count.
spec fn Order.is_taken_off(self, was: Amounts, now: Amounts) -> Bool {
  mixed = if @plan.buckets is some(buckets) {
    [buckets.from.sheet, buckets.to.sheet]
  } else {
    @plan.sheets
  }

  every name: Text {
    now.of(name).units == was.of(name).units - books.called_for(mixed, :ingredient(name))
  }
}
