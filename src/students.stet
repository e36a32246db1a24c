// The routes for the current term's students and their allowances.
import error
import json { Json }
import server/http { Request, Response, SignedIn, Staff }
import server/verbs { Verbs }
import ./access
import ./amounts { Amounts }
import ./inputs { NoBody, NoQuery }
import ./pages { Page, Wanted }
import ./scale { Grams }
import ./state { database, Seat, Term }

pub fn add_routes(edit router: http.Router<Text>) {
  router.read("GET /allowance", show_allowance)
  router.read("GET /students", list)
  router.write("PUT /students/:name", enroll)
  router.write("DELETE /students/:name", withdraw)
}

data Allowance { share: Grams, used: Grams, left: Grams, fresh: Grams }
data StudentView is Json { name: Text, is_enrolled: Bool, allowance: Map<Text, Allowance> }

fn view(seat: Seat, term: Term, spare: Amounts) -> StudentView {
  books = seat.books(term, spare)
  allowance = Map.of(term.supply.jars.keys(), name => {
    (share, used) = (term.supply.share(name), seat.used.of(name))
    (Text(name), Allowance { share, used, left: share - used, fresh: books.most_fresh(name) })
  })

  StudentView { name: seat.name, is_enrolled: seat.is_enrolled, allowance }
}

fn show_allowance(caller: SignedIn<Text>, request: Request) -> StudentView {
  database.read(request, state => {
    seat = access.viewer_for(state, caller).seat(state)
    (term_id, term) = state.current_term()
    view(seat, term, state.spare_for(term_id, term, seat))
  })
}

fn list(_: Staff<Text>, request: Request, wanted: Wanted) -> Page<StudentView> {
  database.read(request, state => {
    (term_id, term) = state.current_term()
    spare = state.spare_in(term_id, term, _ => true)
    seats = state.seats.all().under(term_id)
    pages.of(seats.page(wanted.from, wanted.limit, (_, seat) => view(seat, term, spare)))
  })
}

fn enroll(teacher: Staff<Text>, request: Request, name: Str, _: NoQuery, _: NoBody) -> Response {
  database.write(request, teacher, (state, tx) => {
    (term_id, term) = state.current_term()
    member = access.account_named(tx, name)
    var seat = state.seats.get((term_id, member.id)) else Seat { name: member.name }
    seat.is_enrolled = true
    state.seats.put((term_id, member.id), seat)
    if not state.has_enough_seats(term_id, term.supply) {
      fail error.conflict("Every seat in this term is taken.", code: "no_seat")
    }

    http.json_of(200, view(seat, term, state.spare_for(term_id, term, seat)))
  })
}

// What they've ordered stays on the books, even if it was all credited, since the jars didn't get
// it back. They may also return, or have a leftover credited. Even a canceled order keeps them on
// the roster.
fn withdraw(teacher: Staff<Text>, request: Request, name: Str, _: NoQuery, _: NoBody) -> Response {
  database.write(request, teacher, (state, tx) => {
    key = (state.current_term().0, access.account_named(tx, name).id)
    seat = error.found(state.seats.get(key))
    if state.orders.count_by(it => it.seat, key) == 0 {
      state.seats.remove(key)
    } else {
      state.seats.put(key, Seat { ..seat, is_enrolled: false })
    }

    http.empty(204)
  })
}
