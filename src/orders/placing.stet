// Places an order just once, however often it's sent with the same Idempotency-Key.
part of orders

// All that's stored for a retry. Earlier releases stored the whole reply, which has the id too.
data Receipt is Json { id: Text }

// A retry is shown the order as it is now, since it may have been canceled.
fn place<T: GlazeRequest>(caller: SignedIn<Text>, request: Request, wanted: T) -> Response {
  saved = save_once(caller, request, wanted)
  if saved.status != 201 { return saved }

  id = json.decode<Receipt>(saved.bytes() else panic("a receipt is plain JSON")).id
  order = database.state().orders.get(id) else panic("orders are never removed")
  if order.is_canceled {
    fail error.conflict("The teacher has canceled that order.", code: "order_canceled")
  }

  reply = Created(view(id, order)).respond()
  if saved.is_repeat { reply.as_repeat() } else { reply }
}

// Responds with a `Receipt`, or else with a refusal.
fn save_once<T: GlazeRequest>(caller: SignedIn<Text>, request: Request, wanted: T) -> Response {
  database.write(request, caller, (state, tx) => {
    seat = access.writer_for(state, tx).seat(state)
    match decide(state, tx.user_id, seat, wanted) {
      :approved(title, approved, funds) => {
        Created(Receipt { id: state.place(edit tx, seat, title, approved, funds) }).respond()
      }
      :refused(response) => response
    }
  })
}
