// Tests of the whole service. The first two find each route by themselves.
import json
import server/access_test { Customer }
import server/request_search
import server/scenarios { Reply, TestClient, anonymous }
import server/two_worlds
import ./classroom {
  Class, batch, cancel, cobalt_used, enrolled, four_seats, glaze, inner, leftover, log_in, offer,
  offer_bucket, order_batch, post_term, poured_row, raw, recipe, shelve, tile_row, with_class,
  with_key, with_server,
}
import ./scale { Grams }

with scenarios

// The searches bring their own students and recipes, so they start with a term alone.
fn with_term(scene: fn()) {
  with_server(() => {
    expect post_term(log_in("teacher"), four_seats).status() == 201
    scene()
  })
}

fn set_up_student(name: Str) -> Customer {
  teacher = log_in("teacher")
  student = enrolled(teacher, name)
  base = recipe(student, [raw("frit", 3), raw("silica", 1)])
  tinted = recipe(student, [inner(base, 98), raw("cobalt", 2)])
  _ = student.post("/batches/preview", batch(tinted, 100))
  made = order_batch(student, tinted, 100)
  shelved = shelve(teacher, offer(student, made, 40))
  _ = order_batch(student, recipe(student, [leftover(shelved, 1), inner(base, 1)]), 20)
  _ = offer(student, made, 20)
  _ = cancel(teacher, order_batch(student, tinted, 100))
  _ = student.post("/tile-rows/preview", tile_row(base, tinted, 3, 50))
  _ = student.post("/tile-rows", tile_row(base, tinted, 3, 50))
  _ = student.post("/tile-rows/preview", poured_row(base, tinted, 3, 20, extra: 10))
  poured = student.post("/tile-rows", poured_row(base, tinted, 3, 20, extra: 10))
  for end in ["from", "to"] { _ = offer_bucket(student, poured, 5, end) }

  for path in ["/tile-rows/preview", "/tile-rows"] {
    _ = student.post(path, poured_row(base, base, 2, 20).replace(":true", ":false"))
  }

  Customer {
    people: [student],
    staff: [teacher],
    staff_only: [
      "POST /terms",
      "PUT /term",
      "/students/*",
      "POST /orders/:id/cancel",
      "POST /offers/:id/accept",
      "DELETE /shelf/:id",
    ],
  }
}

test "each route keeps students apart" {
  set_time_limit(5m)
  access_test.run(with_term, set_up_student, [
    :shared("GET /term"),
    :shared("GET /shelf"),
    :shared_reply("GET /allowance"),  // Its `fresh` counts the spare, which the class may learn.
    :shared("GET /recipes/*"),
    :shared("POST /recipes"),
    :shared_input("/batches/*", "recipe"),
    :shared_input("/tile-rows/*", "from"),
    :shared_input("/tile-rows/*", "to"),
  ])
}

// `two_worlds` can't make these requests up, so a scene has to send them.
fn order_tiles(student: TestClient, id: Str) {
  expect student.post("/tile-rows/preview", tile_row(id, id, 2, 50)).status() == 200
  expect student.post("/tile-rows", tile_row(id, id, 2, 50)).status() == 201
  expect student.post("/tile-rows", tile_row(id, id, 2, 5_000)).status() == 409
}

// The whole class sees what's left in the jars, so both batches take the same from them.
test "a classmate can't tell what Ann ordered, or who used the cobalt" {
  set_time_limit(2m)
  two_worlds.run(with_term, worlds => {
    teacher = log_in("teacher")
    (ann, bo, cy) = (enrolled(teacher, "ann"), enrolled(teacher, "bo"), enrolled(teacher, "cy"))
    (pale, dark) =
      (glaze(ann, "Navy", "cobalt", 2), recipe(ann, [raw("silica", 96), raw("cobalt", 4)]))
    _ = offer(bo, order_batch(bo, pale, 100), 20)
    _ = worlds.secretly_either(
      owner: ann,
      outsiders: [bo, anonymous()],
      () => order_batch(ann, pale, 100),
      () => order_batch(cy, dark, 50),
    )
    order_tiles(bo, pale)
    worlds.also_get(["/orders?limit=1"])
  })
}

// Bo's credit lets him see the spare, which is the same whoever used his leftover.
test "a classmate can't tell who left some cobalt spare" {
  set_time_limit(2m)
  two_worlds.run(with_term, worlds => {
    teacher = log_in("teacher")
    (ann, bo, cy) = (enrolled(teacher, "ann"), enrolled(teacher, "bo"), enrolled(teacher, "cy"))
    id = glaze(bo, "Navy", "cobalt", 2)
    made = order_batch(bo, id, 200)
    reused = recipe(bo, [leftover(shelve(teacher, offer(bo, made, 100)), 1)])
    _ = offer(bo, made, 20)
    _ = worlds.secretly_either(
      owner: ann,
      outsiders: [bo, anonymous()],
      () => order_batch(ann, reused, 50),
      () => order_batch(cy, reused, 50),
    )
    expect bo.get("/allowance").json_at("allowance.cobalt")
      == `{"share":10.000,"used":2.000,"left":8.000,"fresh":7.000}`
    order_tiles(bo, id)
  })
}

test "a classmate can't tell that Ann has made an offer" {
  set_time_limit(2m)
  two_worlds.run(with_term, worlds => {
    teacher = log_in("teacher")
    (ann, bo) = (enrolled(teacher, "ann"), enrolled(teacher, "bo"))
    id = glaze(ann, "Navy", "cobalt", 2)
    made = order_batch(ann, id, 100)
    _ = offer(bo, order_batch(bo, id, 100), 20)
    _ = worlds.secretly(owner: ann, outsiders: [bo, anonymous()], () => offer(ann, made, 20))
    order_tiles(bo, id)
    worlds.also_get(["/offers?limit=1"])
  })
}

test "no sequence of requests breaks a rule" (seed: request_search.Seed) {
  request_search.run(with_term, seed, set_up_student)
}

test "whatever fails, a retried order is charged once and a retried credit is given once" {
  with_class(class => {
    Class { teacher, ann, navy, .. } = class
    accept = "/offers/{offer(ann, order_batch(ann, navy, 100), 50).text_at("id")}/accept"
    (orders, accepts) = (with_key(ann, "a"), with_key(teacher, "b"))
    (ordered, accepted) = simulate(() => (order_batch(orders, navy, 200), accepts.post(accept, "")))

    if ordered.end is :status(201) { expect ann.get("/orders").contains(ordered.text_at("id")) }
    if accepted.end is :status(201) { expect ann.get("/shelf").contains(accepted.text_at("id")) }
    expect order_batch(orders, navy, 200).status() == 201
      and accepts.post(accept, "").status() == 201
    expect cobalt_used(ann) == "5.000" and ann.get("/shelf").int_at("items.size") == 1
  })
}

type Small = Int where 1 <= it <= 9

// A student mixes the shelf's leftovers with more cobalt, orders that, and gives some of it back.
data Turn { by_ann: Bool, cobalt: Small, reused: Small, is_row: Bool, size: Small, returned: Small }

fn grams_at(reply: Reply, path: Str) -> Grams { json.decode<Grams>(reply.json_at(path)) }

fn sum_at(reply: Reply, list: Str, field: Str) -> Grams {
  var total: Grams = 0
  for at in 0..reply.int_at("{list}.size") { total += grams_at(reply, "{list}.{at}.{field}") }
  total
}

test "as glaze goes around the class, all of the cobalt is accounted for" (turns: [Turn; 6]) {
  with_class(four_seats, class => {
    Class { teacher, ann, bo, .. } = class
    for turn in turns {
      student = if turn.by_ann { ann } else { bo }
      var lines: List<Text> = [raw("frit", 97), raw("cobalt", Grams(turn.cobalt))]
      on_shelf = student.get("/shelf")
      for at in 0..on_shelf.int_at("items.size") {
        lines.push(leftover(on_shelf.text_at("items.{at}.id"), Grams(turn.reused)))
      }

      (id, plain) = (recipe(student, lines), recipe(student, [raw("frit", 1)]))
      var made = order_for(turn, student, id, plain, Grams(30 * turn.size))
      if made.status() == 409 and made.json_at("largest_affordable") != "null" {
        largest = grams_at(made, "largest_affordable.grams")
        expect order_for(turn, student, id, plain, largest + 0.1).status() == 409
        made = order_for(turn, student, id, plain, largest)
        expect made.status() == 201
      }

      if made.status() == 201 {
        expect sum_at(made, "sheets.0", "grams") == grams_at(made, "grams")
        _ = shelve(
          teacher,
          offer(student, made, min(Grams(7 * turn.returned), grams_at(made, "grams"))),
        )
      } else {
        expect made.text_at("error") is "unaffordable" | "too_little_to_weigh"
      }

      charged = [ann, bo].map(who => grams_at(who.get("/allowance"), "allowance.cobalt.used"))
      shelved = sum_at(teacher.get("/shelf"), "items", "contents.cobalt")
      expect charged.all(grams => 0 <= grams <= 10)
      expect charged.sum() + shelved + grams_at(teacher.get("/term"), "left_in_jars.cobalt") == 40
    }
  })
}

// Places the order, and checks that its preview gave the same answer.
fn order_for(turn: Turn, student: TestClient, id: Str, plain: Str, grams: Grams) -> Reply {
  (path, body) = if turn.is_row {
    ("/tile-rows", tile_row(id, plain, 3, grams))
  } else {
    ("/batches", batch(id, grams))
  }

  previewed = student.post("{path}/preview", body)
  placed = student.post(path, body)
  if placed.status() == 201 {
    expect ["grams", "sheets", "charges"].all(
      field => previewed.json_at(field) == placed.json_at(field)
    )
  } else {
    expect previewed.status() == placed.status() and previewed.body == placed.body
  }

  placed
}
