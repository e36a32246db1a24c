// Resetting the teacher's password as the server starts.
import json
import server/scenarios {
  Reply, anonymous, as_user, checkpoint, program_is_running, send_sigterm, start, stored_rows,
}
import ./classroom { Pair, cancel, log_in, order_batch, start_pair, with_server }

with scenarios

fn try_login(name: Str, password: Str) -> Reply {
  anonymous().post("/login", json.object().put("name", name).put("password", password).finish())
}

// The statuses that the teacher's old and new passwords get.
fn old_and_new() -> (Int, Int) {
  (
    try_login("teacher", "teacher password").status(),
    try_login("teacher", "a new password").status(),
  )
}

test "only a reset replaces the teacher's password, and it ends their sessions" {
  with_server(() => {
    Pair { teacher, ann, tinted, .. } = start_pair()
    made = order_batch(ann, tinted, 50)
    allowance = ann.get("/allowance")
    start(["TEACHER_PASSWORD=a new password"])
    expect old_and_new() == (200, 401) and teacher.get("/students").status() == 200

    start(["RESET_TEACHER=1"])
    expect teacher.get("/students").status() == 401 and old_and_new() == (401, 200)
    for student in [ann, log_in("ann")] { expect student.get("/allowance").body == allowance.body }
    expect cancel(as_user("teacher").with_login(try_login("teacher", "a new password")), made)
        .status()
      == 200

    // A scene can't remove a variable, so this empties it.
    start(["TEACHER_PASSWORD=teacher password", "RESET_TEACHER="])
    expect old_and_new() == (401, 200)
  })
}

test "a reset that can't be made stops the start, says why, and changes nothing" {
  (name, password, why) = each(
    ("ann", "a new password", "TEACHER_NAME: no teacher has that name"),
    ("nobody", "a new password", "TEACHER_NAME: no teacher has that name"),
    ("", "a new password", "TEACHER_NAME: "),
    ("teacher", "", "TEACHER_PASSWORD: it isn't set"),
    ("teacher", "short", "TEACHER_PASSWORD: "),
    ("teacher", "            ", "TEACHER_PASSWORD: "),
    ("teacher", "password", "TEACHER_PASSWORD: "),
    ("teacher", "a new password\n", "TEACHER_PASSWORD: "),
  )

  with_server(() => {
    Pair { teacher, .. } = start_pair()
    send_sigterm()
    (saved, since) = (stored_rows(), checkpoint())
    start(["RESET_TEACHER=1", "TEACHER_NAME={name}", "TEACHER_PASSWORD={password}"])
    expect since.exit_codes() == [2] and since.was_logged(why) and not program_is_running()
    expect stored_rows() == saved

    start(["RESET_TEACHER=", "TEACHER_NAME=teacher", "TEACHER_PASSWORD=teacher password"])
    expect [teacher, log_in("teacher"), log_in("ann")].map(who => who.get("/students").status())
      == [200, 200, 403]
  })
}
