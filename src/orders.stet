// The routes for ordering glaze. A preview answers as its order would, and charges nothing.
part orders/requests, orders/deciding, orders/placing, orders/replies

import error
import format { Flat }
import json { Json }
import server/http { Created, Reply, Request, Response, SignedIn, Staff }
import server/verbs { Verbs }
import ./access
import ./books { Books, Shortage }
import ./inputs { NoBody, NoQuery }
import ./mix { Material, Mix }
import ./pages { Page, Wanted }
import ./plan { Method, Plan }
import ./pour { Buckets, Row, TileCount }
import ./scale { Grams, Steps, Weight, WeightOrZero }
import ./sheet { Line }
import ./state { database, Label, Order, Seat, State, Term }

pub fn add_routes(edit router: http.Router<Text>) {
  router.write(
    "POST /batches",
    (caller: SignedIn<Text>, request: Request, batch: Batch, _: NoQuery) => {
      place(caller, request, batch)
    },
  )

  router.read("POST /batches/preview", (caller: SignedIn<Text>, request: Request, batch: Batch) => {
    preview(caller, request, batch)
  })

  router.write(
    "POST /tile-rows",
    (caller: SignedIn<Text>, request: Request, row: TileRow, _: NoQuery) => {
      place(caller, request, row)
    },
  )

  router.read(
    "POST /tile-rows/preview",
    (caller: SignedIn<Text>, request: Request, row: TileRow) => { preview(caller, request, row) },
  )

  router.read("GET /orders", list)
  router.read("GET /orders/:id", show)
  router.write("POST /orders/:id/cancel", cancel)
}

fn preview<T: GlazeRequest>(caller: SignedIn<Text>, request: Request, wanted: T) -> Response {
  database.read(request, state => {
    seat = access.viewer_for(state, caller).seat(state)
    match decide(state, caller.id, seat, wanted) {
      :approved(_, approved, funds) => http.json_of(200, quote(state, approved, funds))
      :refused(response) => response
    }
  })
}

// Newest first. The teacher sees everyone's.
fn list(caller: SignedIn<Text>, request: Request, wanted: Wanted) -> Page<OrderView> {
  database.read(request, state => {
    pages.of(
      if access.viewer_for(state, caller).limited_to() is some(student) {
        state.orders
          .all_with_key(it => it.student, student)
          .reversed()
          .page(wanted.from, wanted.limit, (id, order) => view(id, order))
      } else {
        state.orders.all()
          .reversed()
          .page(wanted.from, wanted.limit, (id, order) => view(id, order))
      }
    )
  })
}

fn show(caller: SignedIn<Text>, request: Request, id: Str) -> OrderView {
  database.read(request, state => view(id, access.viewer_for(state, caller).order(state, id)))
}

fn cancel(teacher: Staff<Text>, request: Request, id: Str, _: NoQuery, _: NoBody) -> Response {
  database.write(request, teacher, (state, _) => http.json_of(200, view(id, state.cancel(id))))
}
