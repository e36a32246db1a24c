// The routes for ordering glaze. A preview answers as its order would, and charges nothing.
import error
import format { Flat }
import json { Json }
import server/http { Created, Reply, Request, Response, SignedIn, Staff }
import server/verbs { Verbs }
import ./access
import ./books { Books, Shortage }
import ./inputs { NoBody, NoQuery }
import ./mix { Material, Mix }
import ./pages { Page, Wanted }
import ./plan { Method, Plan }
import ./pour { Buckets, Row, TileCount }
import ./scale { Grams, Steps, Weight, WeightOrZero }
import ./sheet { Line }
import ./state { database, Label, Order, Seat, State, Term }

pub fn add_routes(edit router: http.Router<Text>) {
  router.write(
    "POST /batches",
    (caller: SignedIn<Text>, request: Request, batch: Batch, _: NoQuery) => {
      place(caller, request, batch)
    },
  )

  router.read("POST /batches/preview", (caller: SignedIn<Text>, request: Request, batch: Batch) => {
    preview(caller, request, batch)
  })

  router.write(
    "POST /tile-rows",
    (caller: SignedIn<Text>, request: Request, row: TileRow, _: NoQuery) => {
      place(caller, request, row)
    },
  )

  router.read(
    "POST /tile-rows/preview",
    (caller: SignedIn<Text>, request: Request, row: TileRow) => { preview(caller, request, row) },
  )

  router.read("GET /orders", list)
  router.read("GET /orders/:id", show)
  router.write("POST /orders/:id/cancel", cancel)
}

// What it takes to decide a batch or a row.
trait GlazeRequest {
  cup_weight(self) -> Weight

  // Each of these fails for an unknown recipe.
  title(self, state: State) -> Text fails error.Error
  method(self, state: State, term: Term) -> Method fails error.Error

  // The same row with no extra, if it could be poured and isn't.
  poured_instead(self, state: State) -> Row? fails error.Error
}

data Batch is Json { recipe: Text, grams: Weight }

Batch is GlazeRequest {
  fn cup_weight(self) -> Weight { @grams }
  fn title(self, state: State) -> Text { state.recipe(@recipe).name }
  fn method(self, state: State, _term: Term) -> Method { :weighed([state.recipe(@recipe).mix]) }
  fn poured_instead(self, _state: State) -> Row? { none }
}

data TileRow {
  from: Text,
  to: Text,
  tiles: TileCount,
  grams: Weight,
  poured: Bool = false,
  extra: WeightOrZero?,
} where poured or extra is none, "only a poured row can have extra"

TileRow is Json { null_is_none = false }

fn TileRow.row(self, state: State, extra: Steps = 0) -> Row {
  Row { from: state.recipe(@from).mix, to: state.recipe(@to).mix, tiles: @tiles, extra }
}

TileRow is GlazeRequest {
  fn cup_weight(self) -> Weight { @grams }

  fn title(self, state: State) -> Text { "{state.recipe(@from).name} to {state.recipe(@to).name}" }

  fn method(self, state: State, term: Term) -> Method {
    row = @row(state, term.steps_in(@extra else 0))
    if @poured { :poured(row) } else { :weighed(mix.line_blend(row.from, row.to, row.tiles)) }
  }

  fn poured_instead(self, state: State) -> Row? {
    if @poured { none } else { @row(state) }
  }
}

// What a preview, a smaller order that's offered, and a placed order all show.
data Quote is Json {
  grams: Grams,
  sheets: List<List<Line>>,
  buckets: Buckets?,
  leftovers: Map<Text, Label>?,
  same_tiles: List<List<Int>>?,
  charges: Map<Text, Grams>,
}

fn Quote.new(
  plan: Plan,
  take leftovers: Map<Text, Label>,
  take charges: Map<Text, Grams>,
) -> Quote {
  Quote {
    grams: plan.grams,
    sheets: plan.sheets,
    buckets: plan.buckets,
    leftovers: if leftovers.is_empty() { none } else { leftovers },
    same_tiles: same_tiles(plan),
    charges,
  }
}

// For a plan that hasn't been placed.
fn quote(state: State, plan: Plan, funds: Books) -> Quote {
  paid = plan.paid_sheets()
  Quote(plan, state.labels_for(paid), funds.price(paid))
}

// This isn't saved, so older rows have it too.
fn same_tiles(plan: Plan) -> List<List<Int>>? {
  if plan.buckets is not none { return none }
  groups = sheet.alike(plan.sheets)
  if groups.is_empty() { none } else { groups }
}

data TooLittle {
  error: Text = "too_little_to_weigh",
  message: Text = "Some of this would be too little for the scale to weigh.",
  materials: List<Material>,
  smallest_weighable: Grams?,
  smallest_poured: Grams??,  // only for a row that isn't poured, and null if no size would do
}

data Unaffordable {
  error: Text = "unaffordable",
  message: Text = "There isn't enough left for this much.",
  shortages: List<Shortage>,
  largest_affordable: Quote?,
}

TooLittle is Json { writes_null = true }
Unaffordable is Json { writes_null = true }

type Decision = approved(title: Text, Plan, Books) | refused(Response)

// Every reason to refuse an order goes here, so that its preview has them all.
fn decide<T: GlazeRequest>(state: State, student: Str, seat: Seat, wanted: T) -> Decision {
  title = wanted.title(state)  // This is first, so an unknown recipe is refused before the quota.
  (term_id, term) = state.current_term()
  if not state.is_under_quota(term_id, student) { fail error.conflict("You have too many orders.") }

  method = wanted.method(state, term)
  funds = state.books(term_id, term, seat, method.mixes())
  match plan.decide(method, term.steps_in(wanted.cup_weight()), term.scale, funds) {
    :approved(approved) => :approved(title, approved, funds)
    :too_heavy => fail error.new(422, "A bucket would be over 1,000,000 g.", code: "too_heavy")
    :too_little(materials, smallest_weighable) => {
      smallest_poured =
        wanted.poured_instead(state).map(row => plan.smallest_weighable(:poured(row), term.scale))
      refusal = TooLittle { materials, smallest_weighable, smallest_poured }
      :refused(http.json(422, json.encode(refusal)))
    }
    :unaffordable(shortages, largest) => {
      largest_affordable = largest.map(smaller => quote(state, smaller, funds))
      :refused(http.json(409, json.encode(Unaffordable { shortages, largest_affordable })))
    }
  }
}

fn preview<T: GlazeRequest>(caller: SignedIn<Text>, request: Request, wanted: T) -> Response {
  database.read(request, state => {
    seat = access.viewer_for(state, caller).seat(state)
    match decide(state, caller.id, seat, wanted) {
      :approved(_, approved, funds) => http.json_of(200, quote(state, approved, funds))
      :refused(response) => response
    }
  })
}

// All that's stored for a retry. Earlier releases stored the whole reply, which has the id too.
data Receipt is Json { id: Text }

// A retry is shown the order as it is now, since it may have been canceled.
fn place<T: GlazeRequest>(caller: SignedIn<Text>, request: Request, wanted: T) -> Response {
  saved = save_once(caller, request, wanted)
  if saved.status != 201 { return saved }

  id = json.decode<Receipt>(saved.bytes() else panic("a receipt is plain JSON")).id
  order = database.state().orders.get(id) else panic("orders are never removed")
  if order.is_canceled {
    fail error.conflict("The teacher has canceled that order.", code: "order_canceled")
  }

  reply = Created(view(id, order)).respond()
  if saved.is_repeat { reply.as_repeat() } else { reply }
}

// Responds with a `Receipt`, or else with a refusal.
fn save_once<T: GlazeRequest>(caller: SignedIn<Text>, request: Request, wanted: T) -> Response {
  database.write(request, caller, (state, tx) => {
    seat = access.writer_for(state, tx).seat(state)
    match decide(state, tx.user_id, seat, wanted) {
      :approved(title, approved, funds) => {
        Created(Receipt { id: state.place(edit tx, seat, title, approved, funds) }).respond()
      }
      :refused(response) => response
    }
  })
}

data OrderView is Json {
  id: Text,
  student: Text,
  title: Text,
  placed_at: Moment,
  quote: Flat<Quote>,
  canceled: Bool?,  // true, or else left out
}

fn view(id: Str, order: Order) -> OrderView {
  OrderView {
    id,
    student: order.student_name,
    title: order.title,
    placed_at: order.placed_at,
    quote: Flat(Quote(order.plan, order.leftovers, order.charges)),
    canceled: if order.is_canceled { true } else { none },
  }
}

// Newest first. The teacher sees everyone's.
fn list(caller: SignedIn<Text>, request: Request, wanted: Wanted) -> Page<OrderView> {
  database.read(request, state => {
    pages.of(
      if access.viewer_for(state, caller).limited_to() is some(student) {
        state.orders
          .all_with_key(it => it.student, student)
          .reversed()
          .page(wanted.from, wanted.limit, (id, order) => view(id, order))
      } else {
        state.orders.all()
          .reversed()
          .page(wanted.from, wanted.limit, (id, order) => view(id, order))
      }
    )
  })
}

fn show(caller: SignedIn<Text>, request: Request, id: Str) -> OrderView {
  database.read(request, state => view(id, access.viewer_for(state, caller).order(state, id)))
}

fn cancel(teacher: Staff<Text>, request: Request, id: Str, _: NoQuery, _: NoBody) -> Response {
  database.write(request, teacher, (state, _) => http.json_of(200, view(id, state.cancel(id))))
}
