// Helpers for tests that run the real server on a simulated network, disk and clock.
import json
import server/scenarios { Reply, TestClient, anonymous, as_user }
import ./main
import ./scale { Grams }

// The server has only the teacher's account. Most scenes begin with `with_class` instead.
pub fn with_server(scene: fn()) {
  scenarios.run(
    main.main,
    settings: ["TEACHER_NAME=teacher", "TEACHER_PASSWORD=teacher password"],
    scene,
  )
}

pub fn sign_up(name: Str) -> TestClient {
  as_user(name).with_login(anonymous().post("/join", "name={name}&password={name}+password", :form))
}

pub fn log_in(name: Str) -> TestClient {
  as_user(name)
    .with_login(anonymous().post("/login", "name={name}&password={name}+password", :form))
}

// What the teacher sends to start or revise a term. It has no bounds, so it can be a bad one.
pub data TermSetup { name: Text, scale: ScaleSetup, supply: SupplySetup }
pub data ScaleSetup { step: Grams, minimum: Grams }
pub data SupplySetup { seats: Int, jars: Map<Text, Grams>, plentiful: List<Text> }
pub TermSetup is json.Json

// Every test's term is this one, or says how it differs. Each share is 10 g of each jar.
pub const spring = TermSetup {
  name: "Spring",
  scale: ScaleSetup { step: 0.1, minimum: 0.5 },
  supply: SupplySetup {
    seats: 2,
    jars: Map.of_pairs([("cobalt", 20), ("copper", 20)]),
    plentiful: ["frit", "kaolin", "silica"],
  },
}

// Each share is 10 g of cobalt and 25 g of copper.
pub const four_seats = spring.with_seats(4).with_jar("cobalt", 40).with_jar("copper", 100)

pub fn TermSetup.with_scale(self, step: Grams, minimum: Grams) -> TermSetup {
  TermSetup { ..self, scale: ScaleSetup { step, minimum } }
}

pub fn TermSetup.with_seats(take self, seats: Int) -> TermSetup {
  @supply.seats = seats
  self
}

// If the ingredient was plentiful, it no longer is.
pub fn TermSetup.with_jar(take self, ingredient: Str, grams: Grams) -> TermSetup {
  @supply.plentiful.retain(name => name != ingredient)
  @supply.jars[ingredient] = grams
  self
}

pub fn TermSetup.with_only_plentiful(take self, take ingredients: List<Text>) -> TermSetup {
  @supply.plentiful = ingredients
  self
}

pub fn TermSetup.without(take self, ingredient: Str) -> TermSetup {
  @supply.jars.retain((name, _) => name != ingredient)
  @supply.plentiful.retain(name => name != ingredient)
  self
}

pub fn post_term(teacher: TestClient, term: TermSetup) -> Reply {
  teacher.post("/terms", json.encode(term))
}

pub fn put_term(teacher: TestClient, term: TermSetup) -> Reply {
  teacher.put("/term", json.encode(term))
}

pub fn enrolled(teacher: TestClient, name: Str) -> TestClient {
  student = sign_up(name)
  expect teacher.put("/students/{name}", "").status() == 200
  student
}

pub fn with_key(client: TestClient, key: Str) -> TestClient {
  client.with_header("idempotency-key", key)
}

fn line(kind: Str, name: Str, parts: Grams) -> Text {
  json.object().object("of", json.object().put(kind, name)).put("parts", parts).finish()
}

pub fn raw(name: Str, parts: Grams) -> Text { line("ingredient", name, parts) }
pub fn inner(id: Str, parts: Grams) -> Text { line("recipe", id, parts) }
pub fn leftover(id: Str, parts: Grams) -> Text { line("leftover", id, parts) }

pub fn post_recipe(author: TestClient, lines: [Text], name: Str = "Glaze") -> Reply {
  author.post("/recipes", `{"name": ` + json.quote(name) + `, "lines": [` + lines.join(",") + "]}")
}

// Returns the new recipe's id.
pub fn recipe(author: TestClient, lines: [Text], name: Str = "Glaze") -> Text {
  post_recipe(author, lines, name).text_at("id")
}

// Saves a recipe that's frit, but for this percentage of one ingredient. Returns its id.
pub fn glaze(author: TestClient, name: Str, ingredient: Str, percent: Grams) -> Text {
  recipe(author, [raw("frit", 100 - percent), raw(ingredient, percent)], name)
}

pub fn batch(recipe_id: Str, grams: Grams) -> Text {
  json.object().put("recipe", recipe_id).put("grams", grams).finish()
}

pub fn order_batch(student: TestClient, recipe_id: Str, grams: Grams) -> Reply {
  student.post("/batches", batch(recipe_id, grams))
}

pub fn cancel(teacher: TestClient, order: Reply) -> Reply {
  teacher.post("/orders/{order.text_at("id")}/cancel", "")
}

// How this order is shown once it's canceled.
pub fn as_canceled(order: Reply) -> Text { order.body.trim_suffix("}") + `,"canceled":true}` }

pub fn cobalt_used(student: TestClient) -> Text {
  student.get("/allowance").json_at("allowance.cobalt.used")
}

// All that the teacher can read.
pub fn everything(teacher: TestClient) -> List<Text> {
  paths = ["/term", "/students", "/recipes", "/orders", "/offers", "/shelf"]
  paths.map(path => copy teacher.get(path).body)
}

pub fn tile_row(from: Str, to: Str, tiles: Int, grams: Grams) -> Text {
  json.object().put("from", from).put("to", to).put("tiles", tiles).put("grams", grams).finish()
}

pub fn poured_row(from: Str, to: Str, tiles: Int, grams: Grams, extra: Grams? = none) -> Text {
  fields = if extra is some(more) { `,"poured":true,"extra":` + "{more}" } else { `,"poured":true` }
  tile_row(from, to, tiles, grams).trim_suffix("}") + fields + "}"
}

pub type OrderKind = batch | row | poured

// The path and the body for an order of this kind. A batch is one cup of `from`.
pub fn OrderKind.request(self, from: Str, to: Str, tiles: Int, grams: Grams) -> (Text, Text) {
  match self {
    :batch => ("/batches", batch(from, grams))
    :row => ("/tile-rows", tile_row(from, to, tiles, grams))
    :poured => ("/tile-rows", poured_row(from, to, tiles, grams))
  }
}

pub fn offer(student: TestClient, order: Reply, grams: Grams, cup: Int = 1) -> Reply {
  student.post(
    "/offers",
    json.object().put("order", order.text_at("id")).put("cup", cup).put("grams", grams).finish(),
  )
}

pub fn offer_without_cup(student: TestClient, order: Reply, grams: Grams) -> Reply {
  student.post(
    "/offers",
    json.object().put("order", order.text_at("id")).put("grams", grams).finish(),
  )
}

pub fn offer_bucket(student: TestClient, order: Reply, grams: Grams, bucket: Str) -> Reply {
  body = json.object().put("order", order.text_at("id")).put("bucket", bucket).put("grams", grams)
  student.post("/offers", body.finish())
}

pub fn accept(teacher: TestClient, offered: Reply) -> Reply {
  teacher.post("/offers/{offered.text_at("id")}/accept", "")
}

// Accepts an offer, and returns the leftover's id.
pub fn shelve(teacher: TestClient, offered: Reply) -> Text {
  accept(teacher, offered).text_at("id")
}

// Who is in the classroom, and the ids of the teacher's recipes.
pub data Class {
  teacher: TestClient,
  ann: TestClient,
  bo: TestClient,
  blue: Text,
  navy: Text,
  tinted: Text,
  green: Text,
  clear: Text,
}

// Runs a scene in a term that has just started. Ann and Bo have accounts, even if they aren't on
// the roster.
pub fn with_class(term: TermSetup = spring, roster: [Str] = ["ann", "bo"], scene: fn(Class)) {
  with_server(() => {
    (teacher, ann, bo) = (log_in("teacher"), sign_up("ann"), sign_up("bo"))
    expect post_term(teacher, term).status() == 201
    for name in roster { expect teacher.put("/students/{name}", "").status() == 200 }

    scene(Class {
      teacher,
      ann,
      bo,
      blue: glaze(teacher, "Blue", "cobalt", 1),
      navy: glaze(teacher, "Navy", "cobalt", 2),
      tinted: glaze(teacher, "Tinted", "cobalt", 10),
      green: glaze(teacher, "Green", "copper", 3),
      clear: glaze(teacher, "Clear", "kaolin", 20),
    })
  })
}

// Ann orders a poured row from Blue to Green.
pub fn Class.pour(self, tiles: Int, grams: Grams, extra: Grams? = none) -> Reply {
  @ann.post("/tile-rows", poured_row(@blue, @green, tiles, grams, extra))
}
