// Tests that each jar keeps what it holds for the term's seats.
import tasks
import server/scenarios { Reply, TestClient, kill, start }
import ./classroom {
  Class, batch, cobalt_used, enrolled, leftover, offer, order_batch, post_term, put_term, recipe,
  shelve, spring, tile_row, with_class,
}
import ./scale { Grams }

with scenarios

// Each shortage of a refused order, as its limit, what's needed and what's available.
fn shortages(refusal: Reply) -> List<Text> {
  expect refusal.status() == 409 and refusal.text_at("error") == "unaffordable"
  List.filled_by(refusal.int_at("shortages.size"), at => {
    (needed, available) =
      (refusal.json_at("shortages.{at}.needed"), refusal.json_at("shortages.{at}.available"))
    "{refusal.text_at("shortages.{at}.limit")} {needed} > {available}"
  })
}

fn fresh(student: TestClient) -> Text {
  student.get("/allowance").json_at("allowance.cobalt.fresh")
}

test "a credit buys fresh colorant only once a classmate has left some spare" {
  with_class(class => {
    Class { teacher, ann, bo, tinted, .. } = class
    reused =
      recipe(ann, [leftover(shelve(teacher, offer(ann, order_batch(ann, tinted, 100), 60)), 1)])
    expect ann.get("/allowance").json_at("allowance.cobalt")
      == `{"share":10.000,"used":4.000,"left":6.000,"fresh":0.000}`
    expect fresh(bo) == "10.000"

    refusal = order_batch(ann, tinted, 50)
    expect shortages(refusal) == ["held 5.000 > 0.000"]
      and refusal.json_at("largest_affordable") == "null"
    expect shortages(bo.post("/batches/preview", batch(tinted, 150)))
      == ["share 15.000 > 10.000", "jar 15.000 > 10.000"]

    too_small = put_term(teacher, spring.with_seats(3).with_jar("cobalt", 24))
    expect too_small.status() == 409 and too_small.text_at("error") == "supply_too_small"
    expect put_term(teacher, spring.with_seats(3).with_jar("cobalt", 30)).status() == 200
    expect put_term(teacher, spring).status() == 200

    expect order_batch(bo, reused, 40).json_at("charges") == `{"cobalt":4.000}`
    if each(false, true) {
      kill()
      start([])
    }

    expect fresh(ann) == "4.000" and fresh(bo) == "6.000"
    expect teacher.put("/students/ann", "").json_at("allowance.cobalt.fresh") == "4.000"
    roster = teacher.get("/students")
    expect [0, 1].map(at => roster.json_at("items.{at}.allowance.cobalt.fresh")).sorted()
      == ["4.000", "6.000"]

    smaller = order_batch(ann, tinted, 50)
    expect shortages(smaller) == ["held 5.000 > 4.000"]
      and smaller.json_at("largest_affordable.grams") == "40.400"

    expect order_batch(ann, tinted, 40).status() == 201
      and order_batch(ann, reused, 20).status() == 201
    expect order_batch(bo, tinted, 60).status() == 201
    expect ann.get("/term").json_at("left_in_jars.cobalt") == "0.000"
    expect [ann, bo].all(who => who.get("/allowance").json_at("allowance.cobalt.left") == "0.000")
  })
}

test "a free seat has a whole share held" {
  with_class(class => {
    Class { teacher, ann, tinted, .. } = class
    expect post_term(teacher, spring).status() == 201
    expect teacher.put("/students/ann", "").status() == 200
    _ = shelve(teacher, offer(ann, order_batch(ann, tinted, 100), 100))
    expect ann.get("/allowance").json_at("allowance.cobalt.left") == "10.000"
      and fresh(ann) == "0.000"
    expect shortages(order_batch(ann, tinted, 10)) == ["held 1.000 > 0.000"]
    expect order_batch(enrolled(teacher, "cy"), tinted, 100).status() == 201
  })
}

test "a withdrawn student's share stays in the jar until they're back" {
  with_class(class => {
    Class { teacher, ann, bo, tinted, .. } = class
    expect order_batch(bo, tinted, 10).status() == 201
      and teacher.delete("/students/bo").status() == 204
    _ = shelve(teacher, offer(ann, order_batch(ann, tinted, 100), 50))
    expect shortages(order_batch(ann, tinted, 10)) == ["held 1.000 > 0.000"]
    expect teacher.put("/students/bo", "").status() == 200
      and order_batch(bo, tinted, 90).status() == 201
  })
}

test "a row and its preview count all of their tiles against what's held" {
  with_class(class => {
    Class { teacher, ann, tinted, clear, .. } = class
    _ = shelve(teacher, offer(ann, order_batch(ann, tinted, 70), 70))
    for path in ["/tile-rows/preview", "/tile-rows"] {
      refusal = ann.post(path, tile_row(tinted, clear, 3, 24))
      expect shortages(refusal) == ["held 3.600 > 3.000"]
        and refusal.json_at("largest_affordable.grams") == "20.400"
    }

    expect ann.post("/tile-rows", tile_row(tinted, clear, 3, 20.4)).status() == 201
  })
}

test "when two students reach for the spare, the second doesn't get a classmate's share" {
  with_class(class => {
    Class { teacher, ann, bo, tinted, .. } = class
    expect put_term(teacher, spring.with_seats(3).with_jar("cobalt", 30)).status() == 200
    cy = enrolled(teacher, "cy")
    shelved = [ann, bo].map(who => shelve(teacher, offer(who, order_batch(who, tinted, 100), 100)))
    expect order_batch(cy, recipe(cy, [leftover(shelved[0], 1)]), 40).status() == 201

    statuses =
      simulate(only: [], () => tasks.map([ann, bo], who => order_batch(who, tinted, 30).status()))
    expect statuses.sorted() == [201, 409]
    expect order_batch(cy, tinted, 60).status() == 201 and cobalt_used(cy) == "10.000"
  })
}

test "a new jar has to hold the shares that weren't ordered while it was plentiful" {
  with_class(class => {
    Class { teacher, ann, clear, .. } = class
    _ = shelve(teacher, offer(ann, order_batch(ann, clear, 100), 100))

    // Ann is charged nothing, but her 20 g of kaolin is gone from the jar.
    statuses = [Grams(30), Grams(40)].map(grams => {
      put_term(teacher, spring.without("cobalt").with_jar("kaolin", grams)).status()
    })

    expect statuses == [409, 200]
  })
}

test "the last of 24 students still has their share, though the others spent all they could" {
  with_class(spring.with_seats(24).with_jar("cobalt", 113), roster: [], class => {
    Class { teacher, tinted, .. } = class
    for number in 0..24 {
      student = enrolled(teacher, "student{number}")
      expect fresh(student) == "4.708"

      // They shelve a quarter of the batch, and then try to spend the credit.
      _ = shelve(teacher, offer(student, order_batch(student, tinted, 47.2), 11.8))
      expect order_batch(student, tinted, 11.8).json_at("largest_affordable") == "null"
    }
  })
}
