// The routes for the class shelf. A student offers what's left in a cup or a bucket, and is
// credited for all that's in it once the teacher accepts it as usable.
import error
import json { Json }
import server/http { Created, Reply, Request, Response, SignedIn, Staff }
import server/verbs { Verbs }
import ./access
import ./amounts { Amounts }
import ./inputs { NoBody, NoQuery }
import ./mix { End }
import ./pages { Page, Wanted }
import ./scale { Grams, Scale, Weight }
import ./state { database, Leftover, Offer, Order, State, check_enough_to_weigh, check_usable }
import ./supply { Supply }
import ./vessels { CupNumber, Vessel, noun }

pub fn add_routes(edit router: http.Router<Text>) {
  router.write("POST /offers", make_offer)
  router.read("GET /offers", list_offers)
  router.write("DELETE /offers/:id", drop_offer)
  router.write("POST /offers/:id/accept", accept_offer)
  router.read("GET /shelf", list_shelf)
  router.write("DELETE /shelf/:id", throw_out)
}

data NewOffer { order: Text, cup: CupNumber?, bucket: End?, grams: Weight }
NewOffer is Json { null_is_none = false }

// The order may not have the one that's named.
fn NewOffer.vessel(self, order: Order) -> Vessel {
  match (@cup, @bucket) {
    (some(cup), none) => :cup(cup)
    (none, some(end)) => :bucket(end)
    (none, none) if order.plan.sheets.size == 1 => :cup(1)
    (none, none) =>
      fail error.new(422, "Say which cup of the row this is from.", code: "unknown_cup")
    (some(_), some(_)) =>
      fail error.new(422, "Name a cup or a bucket, but not both.", code: "unknown_cup")
  }
}

data OfferView is Json {
  id: Text,
  student: Text,
  title: Text,
  order: Text,
  cup: Int?,
  bucket: End?,
  grams: Grams,
}

fn offer_view(state: State, id: Str, offer: Offer) -> OfferView {
  order = state.orders.get(offer.order) else panic("orders are never removed")
  OfferView {
    id,
    student: order.student_name,
    title: order.title_of(offer.vessel),
    order: offer.order,
    cup: if offer.vessel is :cup(cup) { cup } else { none },
    bucket: if offer.vessel is :bucket(end) { end } else { none },
    grams: offer.grams,
  }
}

fn make_offer(caller: SignedIn<Text>, request: Request, new: NewOffer, _: NoQuery) -> Response {
  database.write(request, caller, (state, tx) => {
    order = access.writer_for(state, tx).order(state, new.order)
    vessel = new.vessel(order)
    kept = order.kept.of(vessel)
      else fail error.new(422, "That order has no such {noun(vessel)}.", code: "unknown_cup")
    if new.grams > kept.total() {
      fail error.conflict("That {noun(vessel)} can't have that much left.", code: "more_than_made")
    }

    term = state.current_term().1
    _ = term.steps_in(new.grams)  // Refuses a weight that the scale can't show.
    check_enough_to_weigh(new.grams, term.scale)

    id = tx.new_id()
    offer = Offer { student: order.student, order: new.order, vessel, grams: new.grams }
    if state.offers.has_conflict(id, offer) {
      fail error.conflict("That {noun(vessel)} is already on offer.", code: "already_offered")
    }

    check_usable(vessel, kept, term.supply)
    state.offers.insert(id, offer)
    Created(offer_view(state, id, offer)).respond()
  })
}

fn list_offers(caller: SignedIn<Text>, request: Request, wanted: Wanted) -> Page<OfferView> {
  database.read(request, state => {
    viewer = access.viewer_for(state, caller)
    pages.of(state.offers.all().page(wanted.from, wanted.limit, (id, offer) => {
      if viewer.acts_for(offer.student) { offer_view(state, id, offer) } else { none }
    }))
  })
}

// The student takes the offer back, or the teacher turns it down.
fn drop_offer(
  caller: SignedIn<Text>,
  request: Request,
  id: Str,
  _: NoQuery,
  _: NoBody,
) -> Response {
  database.write(request, caller, (state, tx) => {
    viewer = access.writer_for(state, tx)
    if not viewer.acts_for(error.found(state.offers.get(id)).student) { fail error.not_found() }
    state.offers.remove(id)
    http.empty(204)
  })
}

fn accept_offer(
  teacher: Staff<Text>,
  request: Request,
  id: Str,
  _: NoQuery,
  _: NoBody,
) -> Response {
  database.write(request, teacher, (state, tx) => {
    leftover_id = tx.new_id()
    leftover = state.credit(id, leftover_id, tx.now)
    Created(leftover_view(leftover_id, leftover)).respond()
  })
}

data LeftoverView is Json {
  id: Text,
  title: Text,
  shelved_at: Moment,
  grams: Grams,
  contents: Map<Text, Grams>,
}

fn leftover_view(id: Str, leftover: Leftover) -> LeftoverView {
  Leftover { title, shelved_at, contents } = leftover
  LeftoverView { id, title, shelved_at, grams: contents.total(), contents: contents.grams }
}

fn list_shelf(caller: SignedIn<Text>, request: Request, wanted: Wanted) -> Page<LeftoverView> {
  database.read(request, state => {
    _ = access.viewer_for(state, caller)
    pages.of(state.shelf.all().page(wanted.from, wanted.limit, (id, row) => leftover_view(id, row)))
  })
}

// For a leftover that has gone bad. Its maker keeps the credit.
fn throw_out(teacher: Staff<Text>, request: Request, id: Str, _: NoQuery, _: NoBody) -> Response {
  database.write(request, teacher, (state, _) => {
    if not state.shelf.has(id) { fail error.not_found() }
    state.shelf.remove(id)
    http.empty(204)
  })
}
