// Resetting the teacher's password as the server starts.
import json
import server/scenarios {
  Reply, StoredRow, TestClient, anonymous, as_user, checkpoint, program_is_running, send_sigterm,
  start, stored_rows,
}
import ./classroom { Class, cancel, log_in, offer, order_batch, shelve, with_class }

with scenarios

fn try_login(name: Str, password: Str) -> Reply {
  anonymous().post("/login", json.object().put("name", name).put("password", password).finish())
}

// The statuses that the teacher's old and new passwords get.
fn old_and_new() -> (Int, Int) {
  (
    try_login("teacher", "teacher password").status(),
    try_login("teacher", "a new password").status(),
  )
}

test "only a reset replaces the teacher's password, and it ends their sessions" {
  with_class(class => {
    Class { teacher, ann, tinted, .. } = class
    made = order_batch(ann, tinted, 50)
    allowance = ann.get("/allowance")
    start(["TEACHER_PASSWORD=a new password"])
    expect old_and_new() == (200, 401) and teacher.get("/students").status() == 200

    start(["RESET_TEACHER=1"])
    expect teacher.get("/students").status() == 401 and old_and_new() == (401, 200)
    for student in [ann, log_in("ann")] { expect student.get("/allowance").body == allowance.body }
    expect cancel(as_user("teacher").with_login(try_login("teacher", "a new password")), made)
        .status()
      == 200

    // A scene can't remove a variable, so this empties it.
    start(["TEACHER_PASSWORD=teacher password", "RESET_TEACHER="])
    expect old_and_new() == (401, 200)
  })
}

test "a reset that can't be made stops the start, says why, and changes nothing" {
  (name, password, why) = each(
    ("ann", "a new password", "TEACHER_NAME: no teacher has that name"),
    ("nobody", "a new password", "TEACHER_NAME: no teacher has that name"),
    ("", "a new password", "TEACHER_NAME: "),
    ("teacher", "", "TEACHER_PASSWORD: it isn't set"),
    ("teacher", "short", "TEACHER_PASSWORD: "),
    ("teacher", "            ", "TEACHER_PASSWORD: "),
    ("teacher", "password", "TEACHER_PASSWORD: "),
    ("teacher", "a new password\n", "TEACHER_PASSWORD: "),
  )

  with_class(class => {
    Class { teacher, .. } = class
    send_sigterm()
    (saved, since) = (stored_rows(), checkpoint())
    start(["RESET_TEACHER=1", "TEACHER_NAME={name}", "TEACHER_PASSWORD={password}"])
    expect since.exit_codes() == [2] and since.was_logged(why) and not program_is_running()
    expect stored_rows() == saved

    start(["RESET_TEACHER=", "TEACHER_NAME=teacher", "TEACHER_PASSWORD=teacher password"])
    expect [teacher, log_in("teacher"), log_in("ann")].map(who => who.get("/students").status())
      == [200, 200, 403]
  })
}

// `aide` is a second teacher.
type Person = teacher | aide | ann

table Switch | value: Str {
  on         | "1"
  off        | "0"
  empty      | ""
  other      | "yes"
}

// Each start has a password of its own.
data Start { reset: Switch, name: Person }

// A password that was tried, with its session if it ever had one.
data Credential { name: Text, password: Text, session: TestClient?, is_current: Bool }

fn current(name: Str, password: Str) -> Credential {
  session = as_user(name).with_login(try_login(name, password))
  Credential { name, password, session, is_current: true }
}

fn stored_books() -> List<StoredRow> {
  ["terms", "seats", "recipes", "orders", "offers", "shelf"].flat_map(name => stored_rows(name))
}

test "after any starts, an account opens only to its latest password" (starts: [Start; 4]) {
  with_class(class => {
    Class { teacher, ann, tinted, .. } = class
    made = order_batch(ann, tinted, 50)
    _ = shelve(teacher, offer(ann, made, 10))
    _ = offer(ann, made, 10)
    start(["TEACHER_NAME=aide", "TEACHER_PASSWORD=aide password"])

    books = stored_books()
    var known = Person.all.map(who => current(who.name, "{who.name} password"))
    for at, next in starts {
      (name, password) = (next.name.name, "password number {at}")
      send_sigterm()
      since = checkpoint()
      start([
        "RESET_TEACHER={next.reset.value}",
        "TEACHER_NAME={name}",
        "TEACHER_PASSWORD={password}",
      ])
      if next == Start { reset: :on, name: :ann } {
        expect since.exit_codes() == [2] and not program_is_running()
        start(["RESET_TEACHER="])
      }

      if next.reset is :on and next.name is not :ann {
        for edit earlier in known {
          if earlier.name == name { earlier.is_current = false }
        }

        known.push(current(name, password))
      } else {
        known.push(Credential { name, password, session: none, is_current: false })
      }

      for tried in known {
        status = if tried.is_current { 200 } else { 401 }
        expect try_login(tried.name, tried.password).status() == status
        if tried.session is some(session) { expect session.get("/term").status() == status }
      }

      expect stored_books() == books and ann.get("/students").status() == 403
    }
  })
}

test "whatever fails during a reset, the old session is never served" {
  set_time_limit(2m)
  with_class(class => {
    Class { teacher, .. } = class
    send_sigterm()
    reply = simulate(() => {
      start(["RESET_TEACHER=1", "TEACHER_PASSWORD=a new password"])
      teacher.get("/students")
    })

    expect reply.end is not :status(200)
    expect teacher.get("/students").status() == 401 and old_and_new() == (401, 200)
  })
}

test "nobody can change their own password through a route, or another teacher's" {
  with_class(class => {
    Class { teacher, ann, .. } = class
    start(["TEACHER_NAME=aide", "TEACHER_PASSWORD=aide password"])
    for (who, name) in [(ann, "ann"), (teacher, "teacher"), (log_in("aide"), "teacher")] {
      expect who.put("/students/{name}/password", `{"password": "a new password"}`).status() == 403
    }

    expect old_and_new() == (200, 401)
  })
}
