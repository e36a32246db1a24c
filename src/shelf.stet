// The routes for the class shelf. A student offers what's left in a cup, and is credited for all
// that's in it once the teacher accepts it as usable.
import error
import json { Json }
import server/http { Created, Reply, Request, Response, SignedIn, Staff }
import server/verbs { Verbs }
import ./access
import ./amounts { Amounts }
import ./pages { Page, Wanted }
import ./scale { Grams, Scale, Weight }
import ./state { database, CupNumber, Leftover, Offer, State }
import ./supply { Supply }

pub fn add_routes(edit router: http.Router<Text>) {
  router.write("POST /offers", make_offer)
  router.read("GET /offers", list_offers)
  router.write("DELETE /offers/:id", drop_offer)
  router.write("POST /offers/:id/accept", accept_offer)
  router.read("GET /shelf", list_shelf)
  router.write("DELETE /shelf/:id", throw_out)
}

data NewOffer { order: Text, cup: CupNumber?, grams: Weight }
NewOffer is Json { null_is_none = false }

data OfferView is Json { id: Text, student: Text, title: Text, order: Text, cup: Int, grams: Grams }

fn offer_view(state: State, id: Str, offer: Offer) -> OfferView {
  order = state.orders.get(offer.order) else panic("orders are never removed")
  OfferView {
    id,
    student: order.student_name,
    title: order.cup_title(offer.cup),
    order: offer.order,
    cup: offer.cup,
    grams: offer.grams,
  }
}

fn check_enough_to_weigh(grams: Grams, scale: Scale) {
  if grams < scale.minimum {
    fail error.new(422, "That's too little for anyone to weigh.", code: "too_little_to_weigh")
  }
}

// This goes by the whole cup, since a trace may round to nothing in the part that's offered.
fn check_usable(cup: Amounts, supply: Supply) {
  if not supply.stocks_all(cup) {
    fail error.new(
      422,
      "That cup has an ingredient that this term doesn't list.",
      code: "unknown_ingredient",
    )
  }
}

fn make_offer(caller: SignedIn<Text>, request: Request, new: NewOffer) -> Response {
  database.write(request, caller, (state, tx) => {
    order = access.writer_for(state, tx).order(state, new.order)
    if new.cup is none and order.kept.size > 1 {
      fail error.new(422, "Say which cup of the row this is from.", code: "unknown_cup")
    }

    cup = new.cup else 1
    kept = order.kept.get(cup - 1)
      else fail error.new(422, "That order has no such cup.", code: "unknown_cup")
    if new.grams > kept.total() {
      fail error.conflict("That cup can't have that much left.", code: "more_than_made")
    }

    term = state.current_term().1
    _ = term.steps_in(new.grams)  // Refuses a weight that the scale can't show.
    check_enough_to_weigh(new.grams, term.scale)

    id = tx.new_id()
    offer = Offer { student: order.student, order: new.order, cup, grams: new.grams }
    if state.offers.has_conflict(id, offer) {
      fail error.conflict("That cup is already on offer.", code: "already_offered")
    }

    check_usable(kept, term.supply)
    state.offers.insert(id, offer)
    Created(offer_view(state, id, offer)).respond()
  })
}

fn list_offers(caller: SignedIn<Text>, request: Request, wanted: Wanted) -> Page<OfferView> {
  database.read(request, state => {
    viewer = access.viewer_for(state, caller)
    pages.of(state.offers.all().page(wanted.from, wanted.limit, (id, offer) => {
      if viewer.acts_for(offer.student) { offer_view(state, id, offer) } else { none }
    }))
  })
}

// The student takes the offer back, or the teacher turns it down.
fn drop_offer(caller: SignedIn<Text>, request: Request, id: Str) -> Response {
  database.write(request, caller, (state, tx) => {
    viewer = access.writer_for(state, tx)
    if not viewer.acts_for(error.found(state.offers.get(id)).student) { fail error.not_found() }
    state.offers.remove(id)
    http.empty(204)
  })
}

// The credit goes to the term that paid for the glaze, so an old batch can't add to a new share.
fn accept_offer(teacher: Staff<Text>, request: Request, id: Str) -> Response {
  database.write(request, teacher, (state, tx) => {
    offer = error.found(state.offers.get(id))
    var order = state.orders.get(offer.order) else panic("orders are never removed")

    // The scale or the supply may have changed while the offer waited.
    term = state.current_term().1
    check_enough_to_weigh(offer.grams, term.scale)
    check_usable(order.kept[offer.cup - 1], term.supply)

    // allow(slow-guard): the scoop itself visits each ingredient anyway.
    contents = order.kept[offer.cup - 1].scoop(offer.grams)
    has_seat = state.seats.update((order.term, order.student), seat => {
      seat.used.subtract(contents)
      seat.credited.add_all(contents)
    })

    if not has_seat {
      panic("a seat stays for as long as it's charged for anything")
    }

    leftover_id = tx.new_id()
    leftover = Leftover { title: order.cup_title(offer.cup), shelved_at: tx.now, contents }
    state.offers.remove(id)
    state.orders.put(offer.order, order)
    state.shelf.insert(leftover_id, leftover)
    Created(leftover_view(leftover_id, leftover)).respond()
  })
}

data LeftoverView is Json {
  id: Text,
  title: Text,
  shelved_at: Moment,
  grams: Grams,
  contents: Map<Text, Grams>,
}

fn leftover_view(id: Str, leftover: Leftover) -> LeftoverView {
  Leftover { title, shelved_at, contents } = leftover
  LeftoverView { id, title, shelved_at, grams: contents.total(), contents: contents.grams }
}

fn list_shelf(caller: SignedIn<Text>, request: Request, wanted: Wanted) -> Page<LeftoverView> {
  database.read(request, state => {
    _ = access.viewer_for(state, caller)
    pages.of(state.shelf.all().page(wanted.from, wanted.limit, (id, row) => leftover_view(id, row)))
  })
}

// For a leftover that has gone bad. Its maker keeps the credit.
fn throw_out(teacher: Staff<Text>, request: Request, id: Str) -> Response {
  database.write(request, teacher, (state, _) => {
    if not state.shelf.has(id) { fail error.not_found() }
    state.shelf.remove(id)
    http.empty(204)
  })
}
