// Signing up and logging in.
import json { Json }
import server/http { Anyone, NoLimit, Request, Response, SignedIn, Staff }
import server/members
import server/verbs { Verbs }
import ./access
import ./inputs { NoQuery }
import ./state { database }

pub fn add_routes(edit router: http.Router<Text>) {
  router.write("POST /logout", log_out)

  // These hash a password, so they get a longer time limit.
  router.with(members.slow, group => {
    group.write("POST /join", join)
    group.write("POST /login", log_in)
    group.write("PUT /students/:name/password", replace_password)
  })
}

// server/members limits the rate of these two itself.
fn join(_: Anyone<NoLimit>, request: Request) -> Response {
  members.sign_up_by_name(request, database)
}

fn log_in(_: Anyone<NoLimit>, request: Request) -> Response {
  members.log_in_by_name(request, database)
}

fn log_out(caller: SignedIn<Text>, request: Request) -> Response {
  members.log_out(request, caller, database)
}

data NewPassword is Json { password: Text }

// Otherwise a forgotten password would strand the rest of a share. The teacher could use this to
// sign in as a student, but can already see all that they can.
fn replace_password(
  teacher: Staff<Text>,
  request: Request,
  name: Str,
  new: NewPassword,
  _: NoQuery,
) -> Response {
  hash = members.hash_password(new.password, database)
  database.write(request, teacher, (_, tx) => {
    student = access.account_named(tx, name)
    members.set_password(edit tx, student.id, hash, members.as_staff(teacher), database)
    http.empty(204)
  })
}
