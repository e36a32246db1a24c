// Approves or refuses a request, for an order and for its preview alike.
part of orders

type Decision = approved(title: Text, Plan, Books) | refused(Response)

// Every reason to refuse an order goes here, so that its preview has them all.
fn decide<T: GlazeRequest>(state: State, student: Str, seat: Seat, wanted: T) -> Decision {
  title = wanted.title(state)  // This is first, so an unknown recipe is refused before the quota.
  (term_id, term) = state.current_term()
  if not state.is_under_quota(term_id, student) { fail error.conflict("You have too many orders.") }

  method = wanted.method(state, term)
  funds = state.books(term_id, term, seat, method.mixes())
  match plan.decide(method, term.steps_in(wanted.cup_weight()), term.scale, funds) {
    :approved(approved) => :approved(title, approved, funds)
    :too_heavy => fail error.new(422, "A bucket would be over 1,000,000 g.", code: "too_heavy")
    :too_little(materials, smallest_weighable) => {
      smallest_poured =
        wanted.poured_instead(state).map(row => plan.smallest_weighable(:poured(row), term.scale))
      refusal = TooLittle { materials, smallest_weighable, smallest_poured }
      :refused(http.json(422, json.encode(refusal)))
    }
    :unaffordable(shortages, largest) => {
      largest_affordable = largest.map(smaller => quote(state, smaller, funds))
      :refused(http.json(409, json.encode(Unaffordable { shortages, largest_affordable })))
    }
  }
}
