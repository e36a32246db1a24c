// Tests of every route at once. Each finds the routes by itself, including any that's added later.
import server/access_test { Customer }
import server/request_search
import server/scenarios
import ./classroom {
  batch, enrolled, inner, leftover, log_in, offer, order_batch, raw, recipe, shelve, start_spring,
  tile_row, with_server,
}

with scenarios

fn with_term(scene: fn()) {
  with_server(() => {
    _ = start_spring()
    scene()
  })
}

fn set_up_student(name: Str) -> Customer {
  teacher = log_in("teacher")
  student = enrolled(teacher, name)
  base = recipe(student, [raw("frit", 3), raw("silica", 1)])
  blue = recipe(student, [inner(base, 98), raw("cobalt", 2)])
  _ = student.post("/batches/preview", batch(blue, 100))
  made = order_batch(student, blue, 100)
  shelved = shelve(teacher, offer(student, made, 40))
  _ = order_batch(student, recipe(student, [leftover(shelved, 1), inner(base, 1)]), 20)
  _ = offer(student, made, 20)
  _ = student.post("/tile-rows/preview", tile_row(base, blue, 3, 50))
  _ = student.post("/tile-rows", tile_row(base, blue, 3, 50))
  Customer {
    people: [student],
    staff: [teacher],
    staff_only: [
      "POST /terms",
      "PUT /term",
      "/students/*",
      "POST /offers/:id/accept",
      "DELETE /shelf/:id",
    ],
  }
}

test "each route keeps students apart" {
  set_time_limit(5m)
  access_test.run(with_term, set_up_student, [
    :shared("GET /term"),
    :shared("GET /shelf"),
    :shared("GET /recipes/*"),
    :shared("POST /recipes"),
    :shared_input("/batches/*", "recipe"),
    :shared_input("/tile-rows/*", "from"),
    :shared_input("/tile-rows/*", "to"),
  ])
}

test "no sequence of requests breaks a rule" (seed: request_search.Seed) {
  request_search.run(with_term, seed, set_up_student)
}
