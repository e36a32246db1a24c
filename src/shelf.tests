import tasks
import server/scenarios
import ./classroom {
  Class, accept, cobalt_used, enrolled, four_seats, inner, leftover, offer, offer_without_cup,
  order_batch, post_recipe, post_term, put_term, raw, recipe, shelve, spring, tile_row, with_class,
}

with scenarios

const no_cobalt = spring.without("cobalt").with_jar("tin", 20)

test "a leftover is credited once the teacher accepts it, and only once" {
  with_class(class => {
    Class { teacher, ann, navy, .. } = class
    id = offer(ann, order_batch(ann, navy, 300), 100).text_at("id")
    expect ann.post("/offers/{id}/accept", "").status() == 403 and cobalt_used(ann) == "6.000"
    expect teacher.get("/offers").text_at("items.0.student") == "ann"

    statuses = simulate(
      only: [],
      () => tasks.map_index(2, _ => teacher.post("/offers/{id}/accept", "").status()),
    )
    expect statuses.sorted() == [201, 404] and cobalt_used(ann) == "4.000"
    shelf = ann.get("/shelf")
    expect shelf.json_at("items.0.contents") == `{"cobalt":2.000,"frit":98.000}`

    expect teacher.delete("/shelf/{shelf.text_at("items.0.id")}").status() == 204
    expect ann.get("/shelf").int_at("items.size") == 0 and cobalt_used(ann) == "4.000"
  })
}

test "nobody gives back more than they made, or less than can be weighed" {
  with_class(class => {
    Class { teacher, ann, bo, navy, .. } = class
    made = order_batch(ann, navy, 100)
    expect offer(bo, made, 50).status() == 404
    expect offer(ann, made, 0.4).text_at("error") == "too_little_to_weigh"
    expect offer(ann, made, 50.01).text_at("error") == "finer_than_scale"
    expect offer(ann, made, 50, cup: 2).text_at("error") == "unknown_cup"

    declined = offer(ann, made, 60).text_at("id")
    expect offer(ann, made, 60).text_at("error") == "already_offered"
    expect teacher.delete("/offers/{declined}").status() == 204 and cobalt_used(ann) == "2.000"

    _ = shelve(teacher, offer(ann, made, 60))
    expect offer(ann, made, 40.1).text_at("error") == "more_than_made"
    _ = shelve(teacher, offer(ann, made, 40))
    expect cobalt_used(ann) == "0.000"
  })
}

test "a tile's leftover is credited for its own blend" {
  with_class(class => {
    Class { teacher, ann, navy, .. } = class
    row = ann.post("/tile-rows", tile_row(navy, recipe(ann, [raw("frit", 1)]), 3, 100))
    _ = shelve(teacher, offer(ann, row, 50, cup: 2))
    expect cobalt_used(ann) == "2.500"
    expect ann.get("/shelf").text_at("items.0.title") == "Navy to Glaze, tile 2 of 3"
  })
}

test "an offer from a row has to name its cup, and one from a batch needn't" {
  with_class(class => {
    Class { teacher, ann, tinted, clear, .. } = class
    row = ann.post("/tile-rows", tile_row(tinted, clear, each(2, 3), 20))
    refusal = offer_without_cup(ann, row, 10)
    expect refusal.status() == 422 and refusal.text_at("error") == "unknown_cup"
    expect teacher.get("/offers").int_at("items.size") == 0

    expect offer_without_cup(ann, order_batch(ann, tinted, 20), 10).int_at("cup") == 1
  })
}

test "a credit doesn't refill the jar" {
  with_class(four_seats, roster: ["ann"], class => {
    Class { teacher, ann, bo, navy, .. } = class
    _ = shelve(teacher, offer(ann, order_batch(ann, navy, 500), 500))
    expect order_batch(ann, navy, 100).text_at("shortages.0.limit") == "held"
    expect ann.get("/term").json_at("left_in_jars.cobalt") == "30.000"

    expect teacher.put("/students/bo", "").status() == 200
    for student in [bo, enrolled(teacher, "cy"), enrolled(teacher, "di")] {
      _ = shelve(teacher, offer(student, order_batch(student, navy, 500), 500))
    }

    expect order_batch(ann, navy, 100).text_at("shortages.0.limit") == "jar"
    expect put_term(teacher, four_seats.with_jar("cobalt", 39)).text_at("error")
      == "supply_too_small"
  })
}

test "last term's leftover doesn't add to this term's share" {
  with_class(class => {
    Class { teacher, ann, navy, .. } = class
    last_terms = order_batch(ann, navy, 500)
    expect post_term(teacher, spring).status() == 201
    expect teacher.put("/students/ann", "").status() == 200
    expect order_batch(ann, navy, 100).status() == 201

    _ = shelve(teacher, offer(ann, last_terms, 500))
    expect cobalt_used(ann) == "2.000"
  })
}

test "a shared leftover is paid for once, however often it's passed on" {
  with_class(four_seats, class => {
    Class { teacher, ann, bo, navy, .. } = class
    cy = enrolled(teacher, "cy")
    anns = shelve(teacher, offer(ann, order_batch(ann, navy, 300), 200))

    pale = recipe(bo, [inner(recipe(bo, [leftover(anns, 1)]), 1), raw("silica", 1)])
    made = order_batch(bo, pale, 400)
    expect made.text_at("sheets.0.1.material.leftover") == anns
    expect made.json_at("charges") == `{"cobalt":4.000}`

    bos = shelve(teacher, offer(bo, made, 100))
    expect order_batch(cy, recipe(cy, [leftover(bos, 1)]), 100).status() == 201
    expect [ann, bo, cy].map(who => cobalt_used(who)) == ["2.000", "3.000", "1.000"]
    expect ann.get("/term").json_at("left_in_jars.cobalt") == "34.000"

    expect ann.get("/shelf").int_at("items.size") == 0
    expect order_batch(bo, pale, 10).json_at("largest_affordable") == "null"
    expect post_recipe(bo, [leftover(anns, 1)]).text_at("error") == "unknown_leftover"
  })
}

test "when two students reach for one leftover, the second is offered the rest" {
  with_class(class => {
    Class { teacher, ann, bo, navy, .. } = class
    id = recipe(ann, [leftover(shelve(teacher, offer(ann, order_batch(ann, navy, 100), 100)), 1)])
    replies = simulate(only: [], () => tasks.map([ann, bo], who => order_batch(who, id, 70)))
    expect replies.sorted_by(reply => reply.status()) is [first, second]
      and first.status() == 201
      and second.json_at("largest_affordable.grams") == "30.000"
  })
}

test "an ingredient that's dropped from the term can't be ordered, fresh or in a leftover" {
  with_class(class => {
    Class { teacher, ann, navy, .. } = class
    shelved = shelve(teacher, offer(ann, order_batch(ann, navy, 100), 50))
    expect put_term(teacher, no_cobalt).status() == 200

    reused = recipe(ann, [leftover(shelved, 1)])
    (fresh, from_shelf) = (order_batch(ann, navy, 50), order_batch(ann, reused, 50))
    expect fresh.status() == 409 and fresh.text_at("shortages.0.material.ingredient") == "cobalt"
    expect from_shelf.status() == 409
      and from_shelf.text_at("shortages.0.limit") == "shelf"
      and from_shelf.json_at("shortages.0.available") == "0.000"
      and from_shelf.text_at("shortages.1.material.ingredient") == "cobalt"

    expect put_term(teacher, spring).status() == 200 and cobalt_used(ann) == "1.000"
  })
}

test "a cup with an ingredient that the term has dropped earns nothing until it's put back" {
  with_class(class => {
    Class { teacher, ann, tinted, clear, .. } = class
    row = ann.post("/tile-rows", tile_row(tinted, clear, 3, 20))
    _ = shelve(teacher, offer(ann, row, 10, cup: 2))
    expect cobalt_used(ann) == "2.500"

    waiting = offer(ann, row, 10, cup: 3)
    expect put_term(teacher, spring.without("kaolin")).status() == 200
    for refusal in [accept(teacher, waiting), offer(ann, row, 10, cup: 2)] {
      expect refusal.status() == 422 and refusal.text_at("error") == "unknown_ingredient"
    }

    offers = teacher.get("/offers")
    expect offers.int_at("items.size") == 1
      and offers.text_at("items.0.id") == waiting.text_at("id")

    // The other refusals come first, and the one tile that has no kaolin is still welcome.
    expect offer(ann, row, 10, cup: 3).text_at("error") == "already_offered"
    expect offer(ann, row, 10.1, cup: 2).text_at("error") == "more_than_made"
    expect offer(ann, row, 5.01, cup: 2).text_at("error") == "finer_than_scale"
    expect offer(ann, row, 0.4, cup: 2).text_at("error") == "too_little_to_weigh"
    expect accept(teacher, offer(ann, row, 10, cup: 1)).status() == 201

    expect put_term(teacher, spring).status() == 200
    expect accept(teacher, waiting).status() == 201
  })
}

test "last term's cup earns nothing if it has even a trace of what this term doesn't list" {
  with_class(class => {
    Class { teacher, ann, .. } = class
    pale = recipe(ann, [raw("frit", 99.95), raw("cobalt", 0.05)])
    (first, second) = (order_batch(ann, pale, 1_000), order_batch(ann, pale, 1_000))

    // Each offer of 0.9 g has under half a milligram of cobalt.
    waiting = offer(ann, first, 0.9)
    expect post_term(teacher, no_cobalt).status() == 201
    expect accept(teacher, waiting).text_at("error") == "unknown_ingredient"
    expect offer(teacher, second, 0.9).text_at("error") == "unknown_ingredient"

    expect put_term(teacher, no_cobalt.with_scale(step: 0.1, minimum: 1)).status() == 200
    expect accept(teacher, waiting).text_at("error") == "too_little_to_weigh"
  })
}

test "an offer isn't credited if the scale can no longer weigh it" {
  with_class(class => {
    Class { teacher, ann, navy, .. } = class
    small = offer(ann, order_batch(ann, navy, 100), 4.9)
    enough = offer(ann, order_batch(ann, navy, 100), 5)

    coarse = spring.with_scale(step: 0.1, minimum: 5)
    if each(true, false) {
      expect put_term(teacher, coarse).status() == 200
    } else {
      expect post_term(teacher, coarse).status() == 201
    }

    refusal = teacher.post("/offers/{small.text_at("id")}/accept", "")
    expect refusal.status() == 422 and refusal.text_at("error") == "too_little_to_weigh"
    _ = shelve(teacher, enough)
    expect teacher.get("/shelf").int_at("items.size") == 1
  })
}

test "a leftover with just a trace of a dropped ingredient can't be used either" {
  with_class(class => {
    Class { teacher, ann, .. } = class
    pale = order_batch(ann, recipe(ann, [raw("frit", 99.95), raw("cobalt", 0.05)]), 1_000)
    id = recipe(ann, [leftover(shelve(teacher, offer(ann, pale, 1_000)), 1), raw("frit", 99)])
    expect put_term(teacher, no_cobalt).status() == 200

    // This takes 0.9 g of the leftover, which has under half a milligram of cobalt.
    expect order_batch(ann, id, 90).status() == 409
    expect order_batch(ann, id, 500).json_at("largest_affordable") == "null"
  })
}

test "a refusal counts the colorant in a leftover that has run short" {
  with_class(class => {
    Class { teacher, ann, bo, navy, .. } = class
    anns = shelve(teacher, offer(ann, order_batch(ann, navy, 300), 300))

    // This takes 8 g of fresh cobalt, and more than all of the leftover, which has 6 g.
    refusal = order_batch(bo, recipe(bo, [leftover(anns, 98), raw("cobalt", 2)]), 400)
    expect refusal.int_at("shortages.size") == 2 and refusal.text_at("shortages.0.limit") == "shelf"
    expect refusal.json_at("shortages.1")
      == `{"material":{"ingredient":"cobalt"},"limit":"share","needed":14.000,"available":10.000}`
  })
}
