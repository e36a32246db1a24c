// Who may do what. Routes that are only for the teacher take `Staff`, and the rest ask here.
import error
import server/http { SignedIn }
import server/members { Member }
import server/saved_state { Tx }
import ./state { Order, Seat, State, teacher_role }

// The teacher, or a student who is enrolled in the current term. An account alone opens nothing.
pub check Viewer { id: Text, is_teacher: Bool }

pub fn viewer_for(state: State, caller: SignedIn<Text>) -> Viewer {
  admit(state, caller.id, caller.role)
}

pub fn writer_for(state: State, tx: Tx) -> Viewer { admit(state, tx.user_id, tx.role) }

fn admit(state: State, id: Str, role: Int) -> Viewer {
  viewer = Viewer { id, is_teacher: role >= teacher_role }
  if not viewer.is_teacher { _ = viewer.seat(state) }
  viewer
}

// The viewer's own seat in the current term. Even the teacher needs one to have an allowance.
pub fn Viewer.seat(self, state: State) -> Seat {
  if state.seats.get((state.current_term().0, @id)) is some(seat) and seat.is_enrolled {
    return seat
  }

  fail error.forbidden("Ask the teacher to enroll you in this term.", code: "not_enrolled")
}

// Whether the viewer may see or remove what belongs to `owner`.
pub fn Viewer.acts_for(self, owner: Str) -> Bool { @is_teacher or owner == @id }

// The student whose rows a list may show, or none if it may show everyone's.
pub fn Viewer.limited_to(self) -> Text? {
  if @is_teacher { none } else { @id }
}

// Someone else's order gets 404, as if it didn't exist.
pub fn Viewer.order(self, state: State, id: Str) -> Order {
  order = error.found(state.orders.get(id))
  if not @acts_for(order.student) { fail error.not_found() }
  order
}

// The account that the teacher means. `by_name` skips an email address that isn't confirmed, and
// this service confirms no names: the teacher knows who joined under which.
pub fn account_named(tx: Tx, name: Str) -> Member { error.found(tx.members.any_by_name(name)) }

pub fn teacher_named(tx: Tx, name: Str) -> Member? {
  member = try tx.members.any_by_name(name)
  if member.role >= teacher_role { member } else { none }
}
