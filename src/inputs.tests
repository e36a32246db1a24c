// Requests that send more than their route reads.
import json
import server/scenarios {
  BodyType, Reply, TestClient, anonymous, fill_in_path, served_routes, stored_rows,
}
import ./classroom {
  Class, batch, cobalt_used, offer, order_batch, poured_row, raw, recipe, shelve, sign_up, spring,
  tile_row, with_class,
}

with scenarios

test "an order with a query isn't placed, and a cancellation with a body isn't made" {
  with_class(class => {
    Class { teacher, ann, blue, .. } = class
    expect ann.post("/batches?preview=true", batch(blue, 500)).status() == 400
    expect ann.get("/orders").int_at("items.size") == 0

    path = "/orders/{order_batch(ann, blue, 350).text_at("id")}/cancel"
    expect [teacher, ann].map(who => who.post(path, `{"grams": 315}`).status()) == [400, 403]
    expect cobalt_used(ann) == "3.500"
    expect teacher.post(path, `{}`).status() == 200
  })
}

test "an offer isn't accepted, or its leftover thrown out, if that names a weight" {
  with_class(class => {
    Class { teacher, ann, blue, .. } = class
    offered = offer(ann, order_batch(ann, blue, 100), 100)
    path = "/offers/{offered.text_at("id")}/accept"
    expect teacher.post(path, `{"grams": 60}`).status() == 400
    expect teacher.post("{path}?grams=60", "").status() == 400
    expect teacher.get("/offers").json_at("items") == "[{offered.body}]"

    id = shelve(teacher, offered)
    expect teacher.call("DELETE", "/shelf/{id}", `{"grams": 10}`).status() == 400
    expect teacher.get("/shelf").json_at("items.0.grams") == "100.000"
  })
}

// A request that the server would carry out. `at` fills in its route's parameter.
data Write { by: TestClient, route: Text, at: Text = "", body: Text = "" }

fn Write.send(self, query: Str = "", body_type: BodyType = :json) -> Reply {
  [method, pattern] = @route.words().list() else panic("a route is a method and a path")
  @by.call(method, fill_in_path(pattern, [@at])[0] + query, @body, body_type)
}

// One for each route that changes something, in an order that works.
fn every_write(class: Class) -> List<Write> {
  Class { teacher, ann, tinted, clear, .. } = class
  orders = List.filled_by(5, _ => order_batch(ann, clear, 100))
  new_offer = json.object().put("order", orders[1].text_at("id")).put("grams", 10).finish()
  (dropped, accepted) = (offer(ann, orders[2], 10), offer(ann, orders[3], 10))
  shelved = shelve(teacher, offer(ann, orders[4], 10))
  (new_recipe, password) =
    (`{"name": "Frit", "lines": [` + raw("frit", 1) + "]}", `{"password": "a new password"}`)
  [
    Write { by: ann, route: "POST /recipes", body: new_recipe },
    Write { by: ann, route: "POST /batches", body: batch(tinted, 10) },
    Write { by: ann, route: "POST /tile-rows", body: tile_row(tinted, clear, 2, 10) },
    Write { by: ann, route: "POST /offers", body: new_offer },
    Write { by: ann, route: "DELETE /offers/:id", at: dropped.text_at("id") },
    Write { by: ann, route: "DELETE /recipes/:id", at: recipe(ann, [raw("frit", 1)]) },
    Write { by: teacher, route: "POST /orders/:id/cancel", at: orders[0].text_at("id") },
    Write { by: teacher, route: "POST /offers/:id/accept", at: accepted.text_at("id") },
    Write { by: teacher, route: "DELETE /shelf/:id", at: shelved },
    Write { by: teacher, route: "DELETE /students/:name", at: "bo" },
    Write { by: teacher, route: "PUT /students/:name", at: "bo" },
    Write { by: teacher, route: "PUT /students/:name/password", at: "bo", body: password },
    Write { by: teacher, route: "PUT /term", body: json.encode(spring.with_jar("cobalt", 30)) },
    Write { by: teacher, route: "POST /terms", body: json.encode(spring) },
  ]
}

const lenient_paths: List<Text> = [
  "/join", "/login", "/logout", "/batches/preview", "/tile-rows/preview",
]

test "no route that changes something is left out of these tests" {
  with_class(class => {
    writes =
      served_routes().filter(((method, path)) => method != "GET" and not lenient_paths.has(path))
    expect writes.map(((method, path)) => "{method} {path}").sorted()
      == every_write(class).map(write => copy write.route).sorted()
  })
}

test "a write is refused for anything that its route wouldn't read, and nothing is saved" {
  with_class(class => {
    (writes, ann) = (every_write(class), class.ann)
    saved = stored_rows()
    for write in writes {
      for query in ["?preview=true", "?limit=1", "?grams=", "?dry", "?=1", "?%FF", "?&a=1"] {
        expect write.send(query).status() == 400
      }

      bodies: List<Text> = if write.body.is_empty() {
        [`{"grams": 1}`, `{"grams": null}`, `{}{"grams": 1}`, "[]", "null", "1", "grams=1", `{`]
      } else {
        [write.body.trim_suffix("}") + `, "preview": true}`]
      }

      for body in bodies {
        for body_type in [BodyType.json, :form, :text] {
          expect Write { ..write, body }.send("", body_type).status() == 400
        }
      }

      wrong = Write { ..write, body: bodies[0] }
      expect Write { ..wrong, by: anonymous() }.send("?a=1").status() == 401
      expect Write { ..wrong, by: ann }.send("?a=1").status()
        == if write.by.name == "teacher" { 403 } else { 400 }
    }

    expect stored_rows() == saved
  })
}

test "an empty query or an empty object is as good as none" {
  (query, nothing, body_type) =
    each(("", "", BodyType.json), ("?", `{}`, :json), ("", " \{ }\n", :form))
  with_class(
    class => for write in every_write(class) {
      reply = if write.body.is_empty() {
        Write { ..write, body: nothing }.send(query, body_type)
      } else {
        write.send(query)
      }

      expect reply.status() is 200 | 201 | 204
    }
  )
}

test "reads, previews, joining, and logging in and out ignore what they don't read" {
  with_class(class => {
    Class { ann, tinted, .. } = class
    expect ann.get("/orders?a=1").status() == 200
    expect ann.post("/batches/preview?a=1", batch(tinted, 10)).status() == 200
    expect ann.post("/tile-rows/preview?a=1", tile_row(tinted, tinted, 2, 10)).status() == 200
    expect ann.post("/logout?a=1", `{"a": 1}`).status() == 204

    login = "name=cy&password=cy+password"
    expect anonymous().post("/join?a=1", login, :form).status() == 200
    expect anonymous().post("/login?a=1", login, :form).status() == 200
  })
}

fn with_null(body: Str, field: Str) -> Text { body.trim_suffix("}") + ",\"{field}\":null}" }

test "a field that may be left out can't be null" {
  with_class(class => {
    Class { ann, blue, .. } = class
    made = order_batch(ann, blue, 100)
    new_offer = json.object().put("order", made.text_at("id")).put("grams", 50).finish()
    (row, poured) = (tile_row(blue, blue, 2, 50), poured_row(blue, blue, 2, 50))
    expect ann.post("/tile-rows", with_null(row, "poured")).status() == 400
    expect ann.post("/tile-rows", with_null(poured, "extra")).status() == 400
    expect ann.post("/offers", with_null(new_offer, "cup")).status() == 400
    expect ann.post("/offers", with_null(new_offer, "bucket")).status() == 400

    // The null was all that was wrong with them.
    expect [row, poured].all(body => ann.post("/tile-rows", body).status() == 201)
    expect ann.post("/offers", new_offer).status() == 201
  })
}

test "a query is refused before someone who isn't enrolled, and before an unknown id" {
  with_class(class => {
    Class { teacher, blue, .. } = class
    cy = sign_up("cy")
    refusal = order_batch(cy, blue, 100)
    expect refusal.status() == 403 and refusal.text_at("error") == "not_enrolled"
    expect cy.post("/batches?x=1", batch(blue, 100)).status() == 400

    expect teacher.post("/orders/unknown/cancel", "").status() == 404
    expect teacher.post("/orders/unknown/cancel?x=1", "").status() == 400
  })
}
