// These tests break each rule in `State.rules` on purpose. The routes never do, so nothing else
// would notice if a rule were weakened or removed.
import ./mixes { amounts_of }
import ./scale { Grams }

// A term in which two seats share 10 g of cobalt.
fn spring() -> Term {
  Term {
    name: "Spring",
    scale: Scale { step: 0.1, minimum: 0.5 },
    supply: Supply { seats: 2, jars: Map.of_pairs([("cobalt", 10)]), plentiful: ["silica"] },
  }
}

fn classroom() -> State {
  var state = State {}
  state.terms.insert("spring", spring())
  state.seats.insert(("spring", "ann"), Seat { name: "ann" })
  add_recipe(edit state, 0, "silica")
  state
}

// Returns the name of the rule that stops `user` from making this edit, if any does.
fn broken_by(user: Str, make_edit: fn(edit State)) -> Text? {
  broken_from(classroom(), user, make_edit)
}

fn broken_from(before: State, user: Str, make_edit: fn(edit State)) -> Text? {
  role = if user == "teacher" { teacher_role } else { 0 }
  var after = copy before, tx = saved_state.fake_tx(user, Moment.epoch(), role)
  make_edit(edit after)
  saved_state.run_rules(before, after, edit tx)
  tx.broken_rule.map(rule => "{rule.text()}")
}

test "only the teacher sets up a term" {
  expect broken_by("teacher", state => state.terms.insert("summer", spring())) is none
  expect broken_by("ann", state => state.terms.insert("summer", spring()))
    == "only the teacher sets up a term"
}

fn seat(edit state: State, names: [Str]) {
  for name in names { state.seats.insert(("spring", name), Seat { name }) }
}

fn draw(edit state: State, grams: Grams) {
  _ = state.terms.update("spring", term => term.drawn.add("cobalt", grams))
}

// Ann takes cobalt from the jar, and is charged for it.
fn spend(edit state: State, grams: Grams) {
  draw(edit state, grams)
  charge(edit state, grams)
}

fn charge(edit state: State, grams: Grams) {
  _ = state.seats.update(("spring", "ann"), ann => ann.used.add("cobalt", grams))
}

test "only the teacher enrolls students" {
  expect broken_by("teacher", state => seat(edit state, ["bo"])) is none
  expect broken_by("bo", state => seat(edit state, ["bo"])) == "only the teacher enrolls students"
}

test "a student spends only their own share" {
  expect broken_by("ann", state => spend(edit state, 5)) is none
  expect broken_by("bo", state => spend(edit state, 5)) == "a student spends only their own share"
}

test "the supply covers every seat" {
  rule = "the supply covers every seat"
  expect broken_by("ann", state => spend(edit state, 5.001)) == rule
  expect broken_by("teacher", state => seat(edit state, ["bo", "cy"])) == rule
  expect broken_by("teacher", state => state.terms.remove("spring")) == rule
}

fn add_recipe(edit state: State, number: Int, ingredient: Str) {
  state.recipes.put("{number}", Recipe {
    name: "Glaze",
    author: "ann",
    lines: [],
    mix: Mix.only(:ingredient(ingredient)),
  })
}

test "a recipe never changes" {
  expect broken_by("ann", state => add_recipe(edit state, 0, "cobalt")) == "a recipe never changes"
}

test "recipes are within the quota" {
  expect broken_by("ann", state => for i in 1..1_000 { add_recipe(edit state, i, "silica") })
    is none
  expect broken_by("ann", state => for i in 1..1_001 { add_recipe(edit state, i, "silica") })
    == "You have too many recipes."
}

test "no jar is overdrawn" {
  expect broken_by("ann", state => draw(edit state, 10.001)) == "no jar is overdrawn"
}

fn add_orders(edit state: State, count: Int) {
  for number in 0..count {
    state.orders.insert("{number}", Order {
      term: "spring",
      student: "ann",
      student_name: "ann",
      title: "Glaze",
      placed_at: Moment.epoch(),
      grams: 1,
      sheets: [],
      charges: Map(),
      kept: [],
    })
  }
}

test "orders are within the quota" {
  expect broken_by("ann", state => add_orders(edit state, 1_000)) is none
  expect broken_by("ann", state => add_orders(edit state, 1_001)) == "You have too many orders."
}

fn cobalt(grams: Grams) -> Amounts { amounts_of([("cobalt", grams)]) }

fn put_on_shelf(edit state: State, grams: Grams) {
  state.shelf.put("blue", Leftover {
    title: "Blue",
    shelved_at: Moment.epoch(),
    contents: cobalt(grams),
  })
}

fn give_back(edit state: State, credit: Grams, shelved: Grams) {
  _ = state.seats.update(("spring", "ann"), ann => ann.used.subtract(cobalt(credit)))
  put_on_shelf(edit state, shelved)
}

fn after_an_order() -> State {
  var state = classroom()
  spend(edit state, 3)
  state
}

test "only the teacher grants a credit" {
  expect broken_from(after_an_order(), "teacher", state => give_back(edit state, 2, 2)) is none
  expect broken_from(after_an_order(), "ann", state => give_back(edit state, 2, 2))
    == "only the teacher grants a credit"
}

test "no gram is charged twice" {
  rule = "no gram is charged twice"
  expect broken_by("ann", state => charge(edit state, 1)) == rule
  expect broken_by("ann", state => draw(edit state, 1)) == rule
  expect broken_by("teacher", state => put_on_shelf(edit state, 1)) == rule
  expect broken_from(after_an_order(), "teacher", state => give_back(edit state, 1.999, 2)) == rule
  expect broken_from(after_an_order(), "teacher", state => give_back(edit state, 2.001, 2)) == rule
}

fn drop_cobalt(edit state: State) {
  _ = state.terms.update("spring", term => { term.supply = Supply { ..term.supply, jars: Map() } })
}

test "only what the term lists is taken" {
  rule = "only what the term lists is taken"
  var unlisted = after_an_order()
  give_back(edit unlisted, 1, 1)
  drop_cobalt(edit unlisted)
  expect broken_from(unlisted, "ann", state => spend(edit state, 1)) == rule

  // It's taken from a leftover, and then straight to the shelf.
  expect broken_from(unlisted, "ann", state => {
    charge(edit state, 0.5)
    put_on_shelf(edit state, 0.5)
  }) == rule

  expect broken_from(unlisted, "teacher", state => {
    draw(edit state, 1)
    put_on_shelf(edit state, 2)
  }) == rule

  expect broken_from(after_an_order(), "teacher", state => drop_cobalt(edit state)) is none
}
