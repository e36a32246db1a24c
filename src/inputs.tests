// Requests that send more than their route reads.
import server/scenarios
import ./classroom {
  Pair, batch, blue_and_deep, cobalt_used, offer, order_batch, shelve, start_pair, with_server,
}

with scenarios

test "an order with a query isn't placed, and a cancellation with a body isn't made" {
  with_server(() => {
    Pair { teacher, ann, .. } = start_pair()
    (blue, _) = blue_and_deep(teacher)
    expect ann.post("/batches?preview=true", batch(blue, 500)).status() == 400
    expect ann.get("/orders").int_at("items.size") == 0

    path = "/orders/{order_batch(ann, blue, 350).text_at("id")}/cancel"
    expect [teacher, ann].map(who => who.post(path, `{"grams": 315}`).status()) == [400, 403]
    expect cobalt_used(ann) == "3.500"
    expect teacher.post(path, `{}`).status() == 200
  })
}

test "an offer isn't accepted, or its leftover thrown out, if that names a weight" {
  with_server(() => {
    Pair { teacher, ann, .. } = start_pair()
    offered = offer(ann, order_batch(ann, blue_and_deep(teacher).0, 100), 100)
    path = "/offers/{offered.text_at("id")}/accept"
    expect teacher.post(path, `{"grams": 60}`).status() == 400
    expect teacher.post("{path}?grams=60", "").status() == 400
    expect teacher.get("/offers").json_at("items") == "[{offered.body}]"

    id = shelve(teacher, offered)
    expect teacher.call("DELETE", "/shelf/{id}", `{"grams": 10}`).status() == 400
    expect teacher.get("/shelf").json_at("items.0.grams") == "100.000"
  })
}
