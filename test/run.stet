// Checks the built server for what a simulation can't show: real files, and the largest requests.
// It's given the program's path in PROGRAM, a free port in PORT, and that port's address in URL.
import error
import exec
import json { Json }
import settings
import system
import unix
import web

data Login is Json { name: Text, password: Text }
data Session is Json { token: Text }

const first_password = "a long password"

// Starts the server, and waits until it says that it's ready. A `new_password` resets the
// teacher's.
fn start(new_password: system.Setting? = none) -> exec.Child {
  program = settings.program("PROGRAM") else panic("PROGRAM isn't set")
  options = exec.Start {
    output: :pipe,
    error: :inherit,
    settings: [
      exec.EnvVar { name: "TEACHER_NAME", value: "teacher" },
      exec.EnvVar { name: "TEACHER_PASSWORD", value: new_password else first_password },
      exec.EnvVar { name: "RESET_TEACHER", value: if new_password is none { "" } else { "1" } },
    ],
    overrides: exec.any_environment(),
  }

  :started(server) = exec.start(program, options) else panic("the server didn't start")
  if Exec.stream(server, :output)?.next() is none { panic("the server didn't start") }
  server
}

// `path` is /join or /login.
fn sign_in(path: Url, name: Str, password: Str = first_password) -> web.Client {
  url = settings.url("URL") else panic("URL isn't set")
  var api = web.Client { site: web.site(url) }
  token = api.post_json<Session>(path, json.encode(Login { name, password })).token
  api.auth = web.bearer_from_secret(copy token, url)
  api
}

fn post(api: web.Client, path: Url, body: Text, status: Int) -> json.Doc {
  request = web.Request { method: "POST", body: :bytes("application/json", body.bytes) }
  :response(response) = api.send(path, request) else panic("there was no response")
  if response.status != status {
    fail error.other("expected {status}, but got {response.status}")
  }

  json.parse(response.body)
}

fn create(api: web.Client, path: Url, body: Text) -> Text {
  post(api, path, body, 201).at("id").text()
}

type Thousandths = Decimal(3)
type Source = ingredient(Text) | recipe(Text) | leftover(Text)
data Line { of: Source, parts: Thousandths = 1 }
data Recipe is Json { name: Text, lines: List<Line> }
data Batch is Json { recipe: Text, grams: Int }

data Row is Json {
  from: Text,
  to: Text,
  tiles: Int,
  grams: Thousandths,
  poured: Bool? = none,
  extra: Int? = none,
}

data Offer is Json { order: Text, cup: Int? = none, bucket: Text? = none, grams: Int }

fn recipe(take lines: List<Line>) -> Text { json.encode(Recipe { name: "g".repeat(80), lines }) }

// Starts a term with as many ingredients as it can have, on the finest scale, and returns them.
fn start_largest_term(teacher: web.Client) -> List<Text> {
  names = List.filled_by(200, at => at.zero_pad(80))
  milligram = Thousandths.units(1)
  jars = Map.of(names[..100], name => (name, 1_000_000))
  term = json.object()
    .put("name", "Spring")
    .object("scale", json.object().put("step", milligram).put("minimum", milligram))
    .object(
      "supply",
      json.object().put("seats", 1_000).put("jars", jars).put("plentiful", copy names[100..]),
    )
  _ = post(teacher, "/terms", term.finish(), 201)
  names
}

// Shelves 100 leftovers that each hold every ingredient.
fn fill_shelf(teacher: web.Client, student: web.Client, names: [Text]) -> List<Text> {
  var quarters = List<Line>(), leftovers = List<Text>()
  for chunk in names.chunks(50) {
    id = create(student, "/recipes", recipe(chunk.map(name => Line { of: :ingredient(name) })))
    quarters.push(Line { of: :leftover(shelve(teacher, student, id, 50_000)) })
  }

  everything = create(student, "/recipes", recipe(quarters))
  for _ in 0..100 { leftovers.push(shelve(teacher, student, everything, 2_000)) }
  leftovers
}

fn shelve(teacher: web.Client, student: web.Client, recipe_id: Str, grams: Int) -> Text {
  order = create(student, "/batches", json.encode(Batch { recipe: recipe_id, grams }))
  offer = create(student, "/offers", json.encode(Offer { order, grams }))
  create(teacher, "/offers/{offer}/accept", "")
}

// Nests a recipe of these leftovers until its proportions are nearly as long as is allowed.
fn deep_recipe(student: web.Client, leftovers: [Text], seed: Int) -> Text {
  var id = create(student, "/recipes", recipe(leftovers.map(each => Line { of: :leftover(each) })))
  for depth in 0..43 {
    inner = Line { of: :recipe(id), parts: Thousandths.units(9_999_990 - 6 * (50 * seed + depth)) }
    outer = create(student, "/recipes", recipe([
      inner,
      Line { of: :leftover(leftovers[depth]), parts: 0.001 },
    ]))

    // to stay within the quota
    _ = student.request("/recipes/{id}", web.Request { method: "DELETE" })
    id = outer
  }

  id
}

// Has the row refused as too small and as too large, and orders this part of what's offered.
fn order_most(student: web.Client, row: Row, divided_by: Int) -> json.Doc {
  _ = post(student, "/tile-rows", json.encode(Row { ..row, grams: 0.001 }), 422)
  _ = post(student, "/tile-rows/preview", json.encode(row), 409)
  refusal = post(student, "/tile-rows", json.encode(row), 409)
  grams = refusal.at("largest_affordable").at("grams").decode<Thousandths>().div(divided_by, :down)
  post(student, "/tile-rows", json.encode(Row { ..row, grams }), 201)
}

// Cancels a row that draws on every jar, and has an offer waiting for each cup.
fn cancel_largest(
  teacher: web.Client,
  student: web.Client,
  names: [Text],
  poured: Bool,
) -> json.Doc {
  ends = names[..100].chunks(50).map(chunk => {
    create(student, "/recipes", recipe(chunk.map(name => Line { of: :ingredient(name) })))
  })

  row = Row { from: ends[0], to: ends[1], tiles: 25, grams: 3_999, poured }
  order = create(student, "/tile-rows", json.encode(row))
  for cup in 1..=25 {
    _ = create(student, "/offers", json.encode(Offer { order, cup, grams: 1 }))
  }

  post(teacher, "/orders/{order}/cancel", "", 200)
}

fn main() {
  var server = start()
  (teacher, ann) = (sign_in("/login", "teacher"), sign_in("/join", "ann"))
  names = start_largest_term(teacher)
  _ = teacher.request("/students/ann", web.Request { method: "PUT" })

  // Each takes nearly all of Ann's share, so the orders after it need the refund.
  canceled_row = cancel_largest(teacher, ann, names, poured: false)
  canceled_pour = cancel_largest(teacher, ann, names, poured: true)
  leftovers = fill_shelf(teacher, ann, names)

  var deep = List<Text>()
  for seed in 0..50 {
    deep.push(deep_recipe(ann, if seed % 2 == 0 { leftovers[..50] } else { leftovers[50..] }, seed))
  }

  _ = post(ann, "/recipes", recipe(deep.map(id => Line { of: :recipe(id) })), 422)

  even_row = json.encode(Row { from: deep[0], to: deep[0], tiles: 25, grams: 1 })
  if post(ann, "/tile-rows/preview", even_row, 200).at("same_tiles").item(0).items().count() != 25 {
    panic("tiles of one recipe aren't the same")
  }

  row = Row { from: deep[0], to: deep[1], tiles: 25, grams: 1_000_000 }
  poured = order_most(ann, Row { ..row, grams: 79_999, poured: true, extra: 12 }, divided_by: 2)
  placed = order_most(ann, row, divided_by: 1)
  if not [placed, poured].all(order => order.at("leftovers").entries().count() == 100) {
    panic("an order doesn't name all of its leftovers")
  }

  for offer in [
    Offer { order: placed.at("id").text(), cup: 25, grams: 1 },
    Offer { order: poured.at("id").text(), cup: 13, grams: 1 },
    Offer { order: poured.at("id").text(), bucket: "to", grams: 12 },
  ] {
    _ = create(teacher, "/offers/{create(ann, "/offers", json.encode(offer))}/accept", "")
  }

  _ = ann.get("/allowance")
  for list in ["recipes", "orders", "offers", "shelf", "students"] {
    _ = teacher.get("/{list}?limit=200")
  }

  // The orders are really on the disk, and a reset leaves them and Ann's session alone.
  _ = exec.stop(server, :kill, 0s)
  server = start(new_password: "a new password")
  _ = post(teacher, "/orders/unknown/cancel", "", 401)
  _ = post(sign_in("/login", "teacher", "a new password"), "/orders/unknown/cancel", "", 404)
  for order in [placed, poured, canceled_row, canceled_pour] {
    saved = json.parse(ann.get("/orders/{order.at("id").text()}").body)
    if saved.root().json() != order.root().json() { panic("the order has changed") }
  }

  // On Windows, :term is a kill.
  stopped = exec.stop(server, :term, 10s)
  if stopped is not :exited(0) and Process.system() is not :windows {
    panic("the server didn't stop cleanly")
  }
}
