import server/scenarios { TestClient, anonymous }
import ./classroom {
  blue, enrolled, log_in, offer, order_batch, raw, recipe, shelve, sign_up, spring, start_spring,
  with_server,
}

with scenarios

test "a student has an allowance only while they're enrolled" {
  with_server(() => {
    (teacher, ann) = (start_spring(), sign_up("ann"))
    expect ann.get("/allowance").text_at("error") == "not_enrolled"
    expect ann.put("/students/ann", "").status() == 403
    expect teacher.put("/students/nobody", "").status() == 404

    expect teacher.put("/students/ann", "").status() == 200
    expect ann.get("/allowance").json_at("allowance.cobalt")
      == `{"share":10.000,"used":0.000,"left":10.000}`
    expect teacher.get("/students").text_at("items.0.name") == "ann"

    expect teacher.delete("/students/ann").status() == 204
    expect ann.get("/allowance").status() == 403 and ann.get("/term").status() == 403
  })
}

test "a term has no more students than seats" {
  with_server(() => {
    teacher = start_spring()
    for name in ["ann", "bo", "cy", "di"] { _ = enrolled(teacher, name) }
    _ = sign_up("ed")
    expect teacher.put("/students/ann", "").status() == 200
    expect teacher.put("/students/ed", "").text_at("error") == "no_seat"
    expect teacher.put("/term", spring.replace(`"seats": 4`, `"seats": 3`)).status() == 409

    expect teacher.put("/term", spring.replace(`"seats": 4`, `"seats": 5`)).status() == 200
    expect teacher.put("/students/ed", "").json_at("allowance.cobalt.share") == "8.000"
  })
}

test "a new term starts with nobody enrolled" {
  with_server(() => {
    teacher = start_spring()
    ann = enrolled(teacher, "ann")
    expect teacher.post("/terms", spring.replace("Spring", "Fall")).status() == 201
    expect teacher.get("/term").text_at("name") == "Fall"
    expect teacher.get("/students").int_at("items.size") == 0
    expect ann.get("/allowance").status() == 403
  })
}

test "the teacher replaces a forgotten password" {
  with_server(() => {
    teacher = start_spring()
    ann = enrolled(teacher, "ann")
    body = `{"password": "a new password"}`
    expect enrolled(teacher, "bo").put("/students/ann/password", body).status() == 403
    expect teacher.put("/students/ann/password", body).status() == 204
    expect ann.get("/allowance").status() == 401
    expect anonymous().post("/login", "name=ann&password=a+new+password", :form).status() == 200
  })
}

test "the teacher can manage a student who joined under an email address" {
  with_server(() => {
    (teacher, ann) = (start_spring(), sign_up("ann@school.example"))
    path = "/students/ann@school.example"
    expect teacher.put(path, "").status() == 200 and ann.get("/allowance").status() == 200
    expect teacher.delete(path).status() == 204 and ann.get("/allowance").status() == 403
    expect teacher.put("{path}/password", `{"password": "a new password"}`).status() == 204
    expect anonymous()
        .post("/login", "name=ann@school.example&password=a+new+password", :form)
        .status()
      == 200
  })
}

// Ann has the term's only seat, and Bo is waiting for it. Returns the teacher and Ann.
fn one_seat() -> (TestClient, TestClient) {
  teacher = log_in("teacher")
  expect teacher.post("/terms", spring.replace(`"seats": 4`, `"seats": 1`)).status() == 201
  _ = sign_up("bo")
  (teacher, enrolled(teacher, "ann"))
}

test "a withdrawn student who used only what's plentiful gives up their seat" {
  with_server(() => {
    (teacher, ann) = one_seat()
    made = order_batch(ann, recipe(ann, [raw("frit", 1)]), 100)
    offered = offer(ann, made, 50)
    expect made.json_at("charges") == `{}` and teacher.delete("/students/ann").status() == 204
    expect teacher.put("/students/bo", "").status() == 200
    expect teacher.put("/students/ann", "").text_at("error") == "no_seat"
    _ = shelve(teacher, offered)
  })
}

test "a withdrawn student gives up their seat once all of their charges are credited" {
  with_server(() => {
    (teacher, ann) = one_seat()
    offered = offer(ann, order_batch(ann, blue(ann), 100), 100)
    expect teacher.delete("/students/ann").status() == 204
    expect teacher.put("/students/bo", "").text_at("error") == "no_seat"
    _ = shelve(teacher, offered)
    expect teacher.put("/students/bo", "").status() == 200
  })
}
