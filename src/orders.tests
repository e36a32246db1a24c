import tasks
import server/scenarios
import ./classroom {
  Class, OrderKind, batch, cobalt_used, four_seats, glaze, order_batch, post_term, poured_row,
  put_term, raw, recipe, spring, tile_row, with_class,
}

with scenarios

test "a batch returns its sheet and is charged, and its preview isn't" {
  with_class(four_seats, class => {
    Class { ann, navy, .. } = class
    previewed = ann.post("/batches/preview", batch(navy, 250))
    expect cobalt_used(ann) == "0.000"

    placed = order_batch(ann, navy, 250)
    expect placed.status() == 201 and placed.json_at("sheets") == previewed.json_at("sheets")
    expect placed.json_at("sheets.0.0") == `{"material":{"ingredient":"cobalt"},"grams":5.000}`
    expect placed.json_at("sheets.0.1") == `{"material":{"ingredient":"frit"},"grams":245.000}`
    expect placed.json_at("charges") == `{"cobalt":5.000}` and cobalt_used(ann) == "5.000"
    expect ann.get("/term").json_at("left_in_jars.cobalt") == "35.000"
  })
}

test "a refusal costs nothing, and names a size that works" {
  with_class(class => {
    Class { ann, navy, .. } = class
    expect order_batch(ann, navy, 0).status() == 400
    expect order_batch(ann, navy, 100.05).text_at("error") == "finer_than_scale"
    expect order_batch(ann, "nothing", 100).text_at("error") == "unknown_recipe"

    small = order_batch(ann, navy, 20)
    expect small.status() == 422 and small.json_at("smallest_weighable") == "25.000"
    large = order_batch(ann, navy, 1_000_000)
    expect large.status() == 409 and large.json_at("largest_affordable.grams") == "502.400"
    expect cobalt_used(ann) == "0.000" and ann.get("/orders").int_at("items.size") == 0

    expect order_batch(ann, navy, 502.4).json_at("sheets")
      == large.json_at("largest_affordable.sheets")
    expect order_batch(ann, navy, 25).json_at("largest_affordable") == "null"
  })
}

test "an order is seen by its student and the teacher" {
  with_class(class => {
    Class { teacher, ann, bo, .. } = class
    id = order_batch(ann, glaze(bo, "Bo's", "cobalt", 2), 100).text_at("id")
    expect [ann, teacher, bo].map(who => who.get("/orders/{id}").status()) == [200, 200, 404]
    expect [ann, teacher, bo].map(who => who.get("/orders").int_at("items.size")) == [1, 1, 0]
  })
}

test "what's spent stays spent until the next term" {
  with_class(roster: ["ann"], class => {
    Class { teacher, ann, navy, .. } = class
    expect order_batch(ann, navy, 500).status() == 201
    expect put_term(teacher, spring.with_seats(3)).status() == 409

    expect put_term(teacher, spring.with_seats(1)).status() == 200
    expect teacher.delete("/students/ann").status() == 204 and ann.get("/allowance").status() == 403
    expect teacher.put("/students/bo", "").text_at("error") == "no_seat"
    expect teacher.put("/students/ann", "").status() == 200 and cobalt_used(ann) == "10.000"

    expect post_term(teacher, spring).status() == 201
    expect teacher.put("/students/ann", "").status() == 200 and cobalt_used(ann) == "0.000"
  })
}

test "orders that are sent at once can't overspend a share" {
  with_class(class => {
    Class { ann, navy, .. } = class
    statuses =
      simulate(only: [], () => tasks.map_index(3, _ => order_batch(ann, navy, 200).status()))
    expect statuses.sorted() == [201, 201, 409] and cobalt_used(ann) == "8.000"
  })
}

test "a row of tiles blends two recipes in steps, and is charged as a whole" {
  with_class(class => {
    Class { ann, navy, .. } = class
    jade = recipe(ann, [raw("frit", 24), raw("copper", 1)])
    row = ann.post("/tile-rows", tile_row(navy, jade, 5, 100))
    expect row.int_at("sheets.size") == 5 and row.int_at("sheets.0.size") == 2
    expect [0, 1, 2].map(at => row.json_at("sheets.3.{at}.grams")) == ["0.500", "3.000", "96.500"]
    expect row.json_at("charges") == `{"cobalt":5.000,"copper":10.000}`
    expect cobalt_used(ann) == "5.000"
  })
}

test "a row is refused if any tile is too little to weigh, or all of them cost too much" {
  with_class(class => {
    Class { ann, navy, .. } = class
    (from, to) = (navy, recipe(ann, [raw("frit", 1)]))
    expect ann.post("/tile-rows", tile_row(from, to, 1, 100)).status() == 400
    expect ann.post("/tile-rows/preview", tile_row(from, to, 2, 50)).status() == 200

    small = ann.post("/tile-rows", tile_row(from, to, 5, 50))
    expect small.json_at("materials") == `[{"ingredient":"cobalt"}]`
    expect small.json_at("smallest_weighable") == "100.000"

    large = ann.post("/tile-rows", tile_row(from, to, 5, 500))
    expect large.json_at("largest_affordable.grams") == "202.400"
    expect cobalt_used(ann) == "0.000"
  })
}

test "a student who has placed all of their orders is promised no more" {
  set_time_limit(2m)
  with_class(class => {
    Class { teacher, ann, navy, .. } = class
    plain = recipe(ann, [raw("frit", 1)])
    for _ in 0..999 { expect order_batch(ann, plain, 1).status() == 201 }

    // A canceled order still counts.
    expect classroom.cancel(teacher, order_batch(ann, plain, 1)).status() == 200

    // The first two would be approved, the third would be offered a smaller batch, and the last is
    // finer than the scale.
    for (path, body) in [
      ("/batches", batch(navy, 100)),
      ("/tile-rows", tile_row(plain, navy, 2, 100)),
      ("/batches", batch(navy, 1_000)),
      ("/tile-rows", poured_row(plain, navy, 2, 100, extra: 0.05)),
    ] {
      for reply in [ann.post("{path}/preview", body), ann.post(path, body)] {
        expect reply.status() == 409 and reply.text_at("message") == "You have too many orders."
      }
    }

    for kind in OrderKind.all {
      (path, body) = kind.request("nothing", navy, 2, 100)
      expect ann.post(path, body).text_at("error") == "unknown_recipe"
    }
  })
}

fn weights_on(page: scenarios.Reply) -> List<Text> {
  List.filled_by(page.int_at("items.size"), at => page.json_at("items.{at}.grams"))
}

test "orders are listed newest first, a page at a time" {
  with_class(class => {
    Class { teacher, ann, bo, blue, .. } = class
    for (student, grams) in [(ann, 50), (ann, 60), (bo, 70), (ann, 80)] {
      expect order_batch(student, blue, Grams(grams)).status() == 201
    }

    (anns, everyones) = (ann.get("/orders?limit=2"), teacher.get("/orders?limit=3"))
    expect weights_on(anns) == ["80.000", "60.000"]
    expect weights_on(everyones) == ["80.000", "70.000", "60.000"]
    for last in [
      ann.get("/orders?limit=2&from={anns.text_at("next")}"),
      teacher.get("/orders?limit=3&from={everyones.text_at("next")}"),
    ] {
      expect weights_on(last) == ["50.000"] and last.json_at("next") == "null"
    }

    expect [0, 200, 201].map(limit => ann.get("/orders?limit={limit}").status()) == [400, 200, 400]
  })
}
