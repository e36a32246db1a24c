// How a student finds the leftovers that their sheets call for.
import json
import server/scenarios { Reply, kill, start }
import ./classroom {
  Class, OrderKind, accept, batch, inner, leftover, offer, order_batch, post_term, poured_row, raw,
  recipe, shelve, spring, tile_row, with_class,
}
import ./scale { Grams }

with scenarios

test "an order says which leftover it calls for, even once it has taken the last of that" {
  with_class(class => {
    Class { teacher, ann, bo, blue, .. } = class
    made = order_batch(ann, blue, 100)
    id = accept(teacher, offer(ann, made, 100)).text_at("id")
    expected = `{"ID":{"title":"Blue","shelved_at":WHEN}}`
      .replace("ID", id)
      .replace("WHEN", bo.get("/shelf").json_at("items.0.shelved_at"))

    half = recipe(bo, [leftover(id, 1), raw("frit", 1)], "Half")
    refusal = bo.post("/batches/preview", batch(half, 300))
    expect refusal.status() == 409 and refusal.json_at("largest_affordable.grams") == "200.100"
    expect refusal.json_at("largest_affordable.leftovers") == expected
    expect bo.post("/tile-rows/preview", poured_row(half, blue, 3, 40)).json_at("leftovers")
      == expected
    placed = order_batch(bo, half, 200)
    expect placed.json_at("leftovers") == expected and bo.get("/shelf").int_at("items.size") == 0

    kill()
    start([])
    expect bo.get("/orders/{placed.text_at("id")}").body == placed.body
    expect teacher.get("/orders").json_at("items") == "[{placed.body},{made.body}]"
    expect not made.contains("leftovers")
  })
}

data Tub is json.Json { title: Text, shelved_at: Text }
data Shelved is json.Json { id: Text, title: Text, shelved_at: Text }

// The sheets at this place in the reply come with just the tubs that they call for.
fn check_tubs(reply: Reply, place: Str, shelved: [Shelved]) {
  paid_sheets = reply.json_at(place + if reply.contains("buckets") { "buckets" } else { "sheets" })
  called_for = shelved.filter(tub => paid_sheets.contains(tub.id))
  if called_for.is_empty() {
    expect not reply.contains("leftovers")
  } else {
    expect json.decode_strict<Map<Text, Tub>>(reply.json_at("{place}leftovers"))
      == Map.of(called_for, tub => (tub.id, Tub { title: tub.title, shelved_at: tub.shelved_at }))
  }
}

// `uses` says which of three leftovers each of two recipes has, inside another recipe.
test "wherever sheets are shown, so are their leftovers" (kind: OrderKind, uses: [[Bool; 3]; 2]) {
  with_class(class => {
    Class { teacher, ann, bo, tinted, clear, .. } = class
    row = ann.post("/tile-rows", tile_row(tinted, clear, 3, 30))
    for cup in 1..=3 { _ = shelve(teacher, offer(ann, row, 30, cup)) }
    shelved = json.decode<List<Shelved>>(bo.get("/shelf").json_at("items"))

    ends = uses.map(is_used => {
      var lines: List<Text> = [inner(tinted, 1)]
      for at, tub in shelved {
        if is_used[at] { lines.push(leftover(tub.id, 1)) }
      }

      recipe(bo, [inner(recipe(bo, lines), 1)])
    })

    (path, too_much) = kind.request(ends[0], ends[1], 3, 1_000)
    refusal = bo.post(path, too_much)
    check_tubs(refusal, "largest_affordable.", shelved)
    expect bo.post("{path}/preview", too_much).body == refusal.body

    largest = json.decode<Grams>(refusal.json_at("largest_affordable.grams"))
    (_, body) = kind.request(ends[0], ends[1], 3, largest)
    (previewed, placed) = (bo.post("{path}/preview", body), bo.post(path, body))
    for reply in [previewed, placed] { check_tubs(reply, "", shelved) }

    // The order outlasts its leftovers and its term, and an edit to its own cups.
    for tub in shelved { _ = teacher.delete("/shelf/{tub.id}") }
    _ = shelve(teacher, offer(bo, placed, 1))
    expect post_term(teacher, spring).status() == 201
    expect teacher.get("/orders/{placed.text_at("id")}").body == placed.body
    expect teacher.get("/orders").json_at("items.0") == placed.body
  })
}
