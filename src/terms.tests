import server/scenarios { anonymous }
import ./classroom { four_seats, log_in, post_term, sign_up, spring, with_server }

with scenarios

test "the teacher starts a term, whose jars are divided among its seats" {
  with_server(() => {
    expect post_term(sign_up("ann"), spring).status() == 403
    started = post_term(log_in("teacher"), four_seats.with_seats(6))
    expect started.json_at("shares") == `{"cobalt":6.666,"copper":16.666}`
  })
}

test "a term that makes no sense is refused" {
  with_server(() => {
    teacher = log_in("teacher")
    for bad in [
      spring.with_seats(0),
      spring.with_scale(step: 0, minimum: 0.5),
      spring.with_scale(step: 0.1, minimum: 0.55),
      spring.with_jar("cobalt", -40),
      spring.with_jar(" ", 40),
      spring.with_only_plentiful(["cobalt"]),
    ] {
      expect post_term(teacher, bad).status() == 400
    }

    // Grams can't hold a part of a milligram, so this one is written into the JSON.
    too_fine = json.encode(spring).replace(`"cobalt":20.000`, `"cobalt":20.0001`)
    expect teacher.post("/terms", too_fine).status() == 400
  })
}

test "before any term, the service is up, and what needs a term is refused" {
  with_server(() => {
    (teacher, ann) = (log_in("teacher"), sign_up("ann"))
    expect anonymous().get("/healthz").status() == 200
    for refusal in [teacher.get("/term"), teacher.put("/students/ann", ""), ann.get("/allowance")] {
      expect refusal.status() == 409 and refusal.text_at("error") == "no_term"
    }

    expect teacher.get("/orders").body == `{"items":[],"next":null}`
  })
}
