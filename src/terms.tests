import server/scenarios
import ./classroom { log_in, sign_up, spring, with_server }

with scenarios

test "the teacher starts a term, whose jars are divided among its seats" {
  with_server(() => {
    expect sign_up("ann").post("/terms", spring).status() == 403
    started = log_in("teacher").post("/terms", spring.replace(`"seats": 4`, `"seats": 6`))
    expect started.json_at("shares") == `{"cobalt":6.666,"copper":16.666}`
  })
}

test "a term that makes no sense is refused" {
  with_server(() => {
    teacher = log_in("teacher")
    for (good, bad) in [
      (`"seats": 4`, `"seats": 0`),
      (`"step": 0.1`, `"step": 0`),
      (`"minimum": 0.5`, `"minimum": 0.55`),
      (`"cobalt": 40`, `"cobalt": -40`),
      (`"cobalt": 40`, `"cobalt": 40.0001`),
      (`"cobalt": 40`, `" ": 40`),
      (`"frit"`, `"cobalt"`),
    ] {
      expect teacher.post("/terms", spring.replace(good, bad)).status() == 400
    }
  })
}
