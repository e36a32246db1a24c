// Canceling an order, as the class sees it.
import tasks
import server/scenarios { Reply, TestClient, anonymous, kill, start }
import ./classroom {
  Class, accept, as_canceled, cancel, cobalt_used, everything, leftover, offer, offer_bucket,
  order_batch, post_term, poured_row, put_term, recipe, shelve, sign_up, spring, tile_row,
  with_class, with_key,
}

with scenarios

fn Class.jars(self) -> Text { @teacher.get("/term").json_at("left_in_jars") }

// 500 g of Blue takes a whole share.
const scarce = spring.with_jar("cobalt", 10)

const full_jars: Str = `{"cobalt":10.000,"copper":20.000}`
const whole_share: Str = `{"share":5.000,"used":0.000,"left":5.000,"fresh":5.000}`
const withdrawn_ann: Str = `{"name":"ann","is_enrolled":false,"allowance":{"cobalt":`

// The order can't be canceled, and trying changes nothing. Returns the message.
fn Class.why_not(self, order: Reply) -> Text {
  earlier = everything(@teacher)
  refusal = cancel(@teacher, order)
  expect refusal.status() == 409 and refusal.text_at("error") == "cannot_cancel"
  expect everything(@teacher) == earlier
  refusal.text_at("message")
}

// The shelf gets 100 g of Blue from an earlier term. Returns a recipe that's all that leftover.
fn Class.old_blue(self) -> Text {
  id = shelve(@teacher, offer(@bo, order_batch(@bo, @blue, 100), 100))
  @start_next_term()
  recipe(@ann, [leftover(id, 1)])
}

fn Class.start_next_term(self) {
  expect post_term(@teacher, scarce).status() == 201
  for name in ["ann", "bo"] { expect @teacher.put("/students/{name}", "").status() == 200 }
}

test "a canceled batch costs nothing, and stays as a record after a restart" {
  with_class(scarce, class => {
    Class { teacher, ann, blue, .. } = class
    mistake = order_batch(ann, blue, 500)
    expect order_batch(ann, blue, 100).text_at("error") == "unaffordable"

    canceled = cancel(teacher, mistake)
    expect canceled.status() == 200 and canceled.body == as_canceled(mistake)
    expect canceled.json_at("charges") == `{"cobalt":5.000}`
    expect ann.get("/allowance").json_at("allowance.cobalt") == whole_share
    expect class.jars() == full_jars

    kill()
    start([])
    expect ann.get("/orders/{mistake.text_at("id")}").body == canceled.body
    again = order_batch(ann, blue, 500)
    expect again.status() == 201 and not again.contains("canceled")
    for who in [ann, teacher] {
      expect who.get("/orders").json_at("items") == "[{again.body},{canceled.body}]"
    }
  })
}

test "canceling a row leaves the other orders and their charges alone" {
  with_class(scarce, class => {
    Class { teacher, ann, bo, blue, green, .. } = class
    is_poured = each(true, false)
    row = if is_poured {
      class.pour(5, 40, extra: 25)
    } else {
      ann.post("/tile-rows", tile_row(blue, green, 3, 100))
    }

    expect row.json_at("charges.cobalt") == if is_poured { "1.300" } else { "1.500" }
    expect row.json_at("charges.copper") == if is_poured { "3.800" } else { "4.500" }
    (later, other) = (order_batch(ann, blue, 100), order_batch(bo, blue, 200))
    expect cancel(teacher, row).body == as_canceled(row)

    expect cobalt_used(ann) == "1.000" and cobalt_used(bo) == "2.000"
    expect ann.get("/allowance").json_at("allowance.copper.used") == "0.000"
    expect class.jars() == `{"cobalt":7.000,"copper":20.000}`
    expect teacher.get("/orders").json_at("items")
      == "[{other.body},{later.body},{as_canceled(row)}]"
  })
}

test "only the teacher cancels an order, and only once" {
  with_class(scarce, class => {
    Class { teacher, ann, bo, blue, .. } = class
    first = order_batch(ann, blue, 100)
    expect order_batch(ann, blue, 100).status() == 201
    expect [ann, bo, anonymous(), teacher].map(who => cancel(who, first).status())
      == [403, 403, 401, 200]
    expect class.why_not(first) == "That order is already canceled."
    expect cobalt_used(ann) == "1.000" and class.jars() == `{"cobalt":9.000,"copper":20.000}`
    expect [teacher, ann].map(who => who.post("/orders/unknown/cancel", "").status()) == [404, 403]
  })
}

test "an order from an earlier term can't be canceled" {
  with_class(scarce, class => {
    made = order_batch(class.ann, class.blue, 100)
    class.start_next_term()
    expect class.why_not(made) == "That order is from an earlier term."
    expect class.ann.get("/allowance").json_at("allowance.cobalt") == whole_share
    expect class.jars() == full_jars
  })
}

test "an order can't be canceled if a sheet or a bucket calls for a leftover" {
  with_class(scarce, class => {
    Class { ann, green, .. } = class
    reused = class.old_blue()
    made = match each(0..4) {
      0 => order_batch(ann, reused, 50)
      1 => ann.post("/tile-rows", tile_row(green, reused, 2, 50))
      2 => ann.post("/tile-rows", poured_row(green, reused, 2, 50))
      else => ann.post("/tile-rows", poured_row(reused, green, 2, 50))
    }

    expect class.why_not(made) == "That order calls for a leftover."
    expect cobalt_used(ann) == "0.500" and ann.get("/shelf").json_at("items.0.grams") == "50.000"
  })
}

test "an order that has given to the shelf can't be canceled, even once that's thrown out" {
  with_class(scarce, class => {
    Class { teacher, ann, blue, .. } = class

    // Her other order could cover a second refund.
    expect order_batch(ann, blue, 200).status() == 201
    made = class.pour(5, 40, extra: 25)
    id = shelve(
      teacher,
      if each(true, false) { offer(ann, made, 0.5) } else { offer_bucket(ann, made, 25, "to") },
    )

    why = "Some of that order has been given to the shelf."
    expect class.why_not(made) == why
    expect teacher.delete("/shelf/{id}").status() == 204 and class.why_not(made) == why
  })
}

test "a canceled order's offers are dropped, and it can make no more" {
  with_class(scarce, class => {
    Class { teacher, ann, blue, .. } = class
    row = class.pour(5, 40, extra: 25)
    dropped = [offer(ann, row, 10, cup: 2), offer_bucket(ann, row, 10, "from")]
    other = offer(ann, order_batch(ann, blue, 100), 50)
    expect cancel(teacher, row).status() == 200

    expect teacher.get("/offers").json_at("items") == "[{other.body}]"
    expect dropped.all(offered => accept(teacher, offered).status() == 404)
    for refusal in [offer(ann, row, 10, cup: 2), offer_bucket(teacher, row, 10, "to")] {
      expect refusal.status() == 409 and refusal.text_at("error") == "more_than_made"
    }

    expect accept(teacher, other).status() == 201 and cobalt_used(ann) == "0.500"
  })
}

test "canceling a withdrawn student's order frees their seat, and leaves them on the roster" {
  with_class(scarce, class => {
    Class { teacher, ann, blue, .. } = class
    made = order_batch(ann, blue, 100)
    _ = sign_up("cy")
    expect teacher.delete("/students/ann").status() == 204
    expect teacher.put("/students/cy", "").text_at("error") == "no_seat"

    expect cancel(teacher, made).status() == 200
    expect teacher.put("/students/cy", "").json_at("allowance.cobalt") == whole_share
    expect teacher.get("/students").body.contains(withdrawn_ann + whole_share)
    expect ann.get("/allowance").text_at("error") == "not_enrolled"
  })
}

test "a student whose only order was canceled stays on the roster when they're withdrawn" {
  with_class(scarce, class => {
    Class { teacher, ann, blue, .. } = class
    expect cancel(teacher, order_batch(ann, blue, 100)).status() == 200
    for name in ["ann", "ann", "bo"] { expect teacher.delete("/students/{name}").status() == 204 }
    roster = teacher.get("/students")
    expect roster.int_at("items.size") == 1 and roster.body.contains(withdrawn_ann + whole_share)
  })
}

test "what was plentiful comes back too, whenever it's rationed" {
  with_class(scarce, class => {
    Class { teacher, ann, blue, .. } = class
    rationed = scarce.with_jar("frit", 1_000)
    made = order_batch(ann, blue, 100)
    rations_first = each(true, false)
    if rations_first {
      expect put_term(teacher, rationed).json_at("left_in_jars.frit") == "901.000"
      expect ann.get("/allowance").json_at("allowance.frit.used") == "99.000"
    }

    expect cancel(teacher, made).body == as_canceled(made)
    if not rations_first { expect put_term(teacher, rationed).status() == 200 }
    expect ann.get("/term").json_at("left_in_jars.frit") == "1000.000"
    expect ann.get("/allowance").json_at("allowance.frit")
      == `{"share":500.000,"used":0.000,"left":500.000,"fresh":500.000}`
  })
}

test "an order can be canceled after its jar is dropped and the scale is changed" {
  with_class(scarce, class => {
    made = order_batch(class.ann, class.blue, 100)
    revised = scarce.without("cobalt").with_jar("tin", 10).with_scale(step: 7, minimum: 7)
    expect put_term(class.teacher, revised).status() == 200
    expect cancel(class.teacher, made).status() == 200
    expect put_term(class.teacher, scarce).json_at("left_in_jars") == full_jars
    expect class.ann.get("/allowance").json_at("allowance.cobalt") == whole_share
  })
}

test "a canceled order no longer stands in the way of a revision" {
  with_class(scarce, class => {
    made = order_batch(class.ann, class.blue, 500)
    three_seats = scarce.with_seats(3)
    refusal = put_term(class.teacher, three_seats)
    expect refusal.status() == 409 and refusal.text_at("error") == "supply_too_small"
    expect cancel(class.teacher, made).status() == 200
    expect put_term(class.teacher, three_seats).json_at("shares.cobalt") == "3.333"
  })
}

test "when a cancellation races with another and with a credit, Ann is paid back once" {
  with_class(scarce, class => {
    Class { teacher, ann, blue, .. } = class
    expect order_batch(ann, blue, 300).status() == 201
    made = order_batch(ann, blue, 200)
    offered = offer(ann, made, 100)
    statuses = simulate(only: [], () => tasks.map_index(3, at => {
      if at == 0 { accept(teacher, offered).status() } else { cancel(teacher, made).status() }
    }))

    is_shelved = statuses[0] == 201
    expect statuses.sorted() == if is_shelved { [201, 409, 409] } else { [200, 404, 409] }
    expect cobalt_used(ann) == if is_shelved { "4.000" } else { "3.000" }
    expect ann.get("/term").json_at("left_in_jars.cobalt")
      == if is_shelved { "5.000" } else { "7.000" }
  })
}

test "whatever fails, a retried cancellation refunds once" {
  with_class(scarce, class => {
    Class { teacher, ann, blue, .. } = class
    expect order_batch(ann, blue, 300).status() == 201
    made = order_batch(ann, blue, 200)
    retrying = with_key(teacher, "a")
    first = simulate(() => cancel(retrying, made))

    if first.end is :status(200) { expect cobalt_used(ann) == "3.000" }
    expect cancel(retrying, made).body == as_canceled(made)
    expect cobalt_used(ann) == "3.000" and class.jars() == `{"cobalt":7.000,"copper":20.000}`
  })
}
