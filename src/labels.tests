// How a student finds the leftovers that their sheets call for.
import server/scenarios { Reply, kill, start }
import ./classroom {
  Pair, accept, batch, blue_and_deep, leftover, offer, order_batch, poured_row, raw, recipe,
  start_pair, with_server,
}

with scenarios

test "an order says which leftover it calls for, even once it has taken the last of that" {
  with_server(() => {
    Pair { teacher, ann, bo, .. } = start_pair()
    (blue, _) = blue_and_deep(teacher)
    made = order_batch(ann, blue, 100)
    id = accept(teacher, offer(ann, made, 100)).text_at("id")
    expected = `{"ID":{"title":"Blue","shelved_at":WHEN}}`
      .replace("ID", id)
      .replace("WHEN", bo.get("/shelf").json_at("items.0.shelved_at"))

    half = recipe(bo, [leftover(id, 1), raw("frit", 1)], "Half")
    refusal = bo.post("/batches/preview", batch(half, 300))
    expect refusal.status() == 409 and refusal.json_at("largest_affordable.grams") == "200.100"
    expect refusal.json_at("largest_affordable.leftovers") == expected
    expect bo.post("/tile-rows/preview", poured_row(half, blue, 3, 40)).json_at("leftovers")
      == expected
    placed = order_batch(bo, half, 200)
    expect placed.json_at("leftovers") == expected and bo.get("/shelf").int_at("items.size") == 0

    kill()
    start([])
    expect bo.get("/orders/{placed.text_at("id")}").body == placed.body
    expect teacher.get("/orders").json_at("items") == "[{placed.body},{made.body}]"
    expect not made.contains("leftovers")
  })
}
