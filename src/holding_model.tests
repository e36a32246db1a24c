// Compares the server with a plain model of what one jar holds and has spare, as README.md explains
// those. The model shares no code with the server. All of the glaze is 10% cobalt, and comes in
// fives of grams, so nothing is rounded.
import json
import random
import server/scenarios { Reply, TestClient }
import ./classroom {
  TermSetup, batch, cancel, inner, leftover, offer, order_batch, post_term, poured_row, put_term,
  recipe, shelve, sign_up, spring, with_class,
}
import ./scale { Grams }

with scenarios

// Weights here are grams of cobalt.
data Student { is_enrolled: Bool = false, ordered: Grams = 0, used: Grams = 0 }
data Model { seats: Int = 3, jar: Grams = 30, drawn: Grams = 0, students: List<Student> }

fn Student.has_seat(self) -> Bool { @is_enrolled or @ordered > 0 }

fn Model.term(self) -> TermSetup { spring.with_seats(@seats).with_jar("cobalt", @jar) }
fn Model.share(self) -> Grams { @jar.div(@seats, :down) }
fn Model.in_jar(self) -> Grams { @jar - @drawn }
fn Model.free_seats(self) -> Int { @seats - @students.count(student => student.has_seat()) }
fn Model.held_for(self, student: Student) -> Grams { max(@share() - student.ordered, 0) }

fn Model.all_held(self) -> Grams {
  var held = @share() * @free_seats()
  for student in @students {
    if student.has_seat() { held += @held_for(student) }
  }

  held
}

fn Model.is_allowed(self) -> Bool {
  @free_seats() >= 0
    and @all_held() <= @in_jar()
    and @students.all(student => student.used <= @share())
}

// What's left of the share, what's in the jar, and what's held for the student plus the spare.
fn Model.limits(self, student: Student) -> (Grams, Grams, Grams) {
  (@share() - student.used, @in_jar(), @held_for(student) + @in_jar() - @all_held())
}

fn Model.limits_passed(self, student: Student, fresh: Grams, reused: Grams) -> List<Text> {
  (share, jar, held) = @limits(student)
  var passed = List<Text>()
  if fresh + reused > share { passed.push("share") }
  if fresh > jar { passed.push("jar") }
  if fresh > held and held < share and held < jar { passed.push("held") }
  passed
}

// A leftover on the shelf, with a recipe that's all of it and one that's half fresh.
data Shelved { plain: Text, mixed: Text, left: Grams }

// `refund` is what canceling it would give back, or none if it can't be canceled.
data Placed { reply: Reply, who: Int, refund: Grams? }

// The server's clients, what they've done so far, and the model that has followed along.
data Trial {
  teacher: TestClient,
  clients: List<TestClient>,
  tinted: Text,
  shelf: List<Shelved> = [],
  orders: List<Placed> = [],
  model: Model,
}

fn limits_listed(reply: Reply) -> List<Text> {
  if reply.status() == 201 { return [] }
  List.filled_by(reply.int_at("shortages.size"), at => reply.text_at("shortages.{at}.limit"))
}

// The student orders fresh glaze, a leftover or half of each, and may shelve some of it. That's a
// batch, or a poured row with half of it in each bucket.
fn Trial.order(edit self, who: Int, edit rng: random.Rng) {
  var id = copy @tinted, fresh = Grams(1 + rng.below(7)), reused: Grams = 0
  if @shelf.last() is some(shelved) and rng.below(2) == 0 {
    reused = min(fresh, shelved.left)
    (id, fresh) = if rng.below(2) == 0 {
      (copy shelved.plain, Grams(0))
    } else {
      (copy shelved.mixed, reused)
    }
  }

  cups = 1 + rng.below(2)
  made = if cups == 1 {
    order_batch(@clients[who], id, (fresh + reused) * 10)
  } else {
    @clients[who].post("/tile-rows", poured_row(id, id, cups, (fresh + reused) * 5))
  }

  expect limits_listed(made) == @model.limits_passed(@model.students[who], fresh, reused)
  if made.status() != 201 { return }

  @model.drawn += fresh
  @model.students[who].ordered += fresh + reused
  @model.students[who].used += fresh + reused
  if reused > 0 {
    @shelf[@shelf.size - 1].left -= reused
    @shelf.retain(shelved => shelved.left > 0)
  }

  returned = min(Grams(max(rng.below(10) - 2, 0)), Grams((fresh + reused).units / 1_000 / cups))
  refund = if reused == 0 and returned == 0 { fresh } else { none }
  @orders.push(Placed { reply: made, who, refund })
  if returned == 0 { return }
  line = leftover(shelve(@teacher, offer(@clients[who], made, returned * 10)), 1)
  @model.students[who].used -= returned
  @shelf.push(Shelved {
    plain: recipe(@teacher, [line]),
    mixed: recipe(@teacher, [line, inner(@tinted, 1)]),
    left: returned,
  })
}

// The teacher tries to cancel one of the latest orders. Then it's as if it was never placed.
fn Trial.call_off(edit self, edit rng: random.Rng) {
  if @orders.is_empty() { return }
  edit order = @orders[@orders.size - 1 - rng.below(min(@orders.size, 5))]
  expect cancel(@teacher, order.reply).status() == if order.refund is none { 409 } else { 200 }
  refund = order.refund.take() else return
  @model.drawn -= refund
  @model.students[order.who].ordered -= refund
  @model.students[order.who].used -= refund
}

// The teacher asked for `wanted`, and the server has to agree just when the model allows it.
fn Trial.settle(edit self, reply: Reply, take wanted: Model) {
  expect reply.status() == if wanted.is_allowed() { 200 } else { 409 }
  if wanted.is_allowed() { @model = wanted }
}

fn Trial.take_turn(edit self, edit rng: random.Rng) {
  who = rng.below(@clients.size)
  var wanted = copy @model
  match rng.below(24) {
    0 => {
      expect post_term(@teacher, @model.term()).status() == 201
      @model = Model { ..wanted, drawn: 0, students: List.filled(@clients.size, Student {}) }
      for edit order in @orders { order.refund = none }
    }
    1 => {
      _ = @teacher.delete("/students/student{who}")
      @model.students[who].is_enrolled = false
    }
    2..=4 => {
      (wanted.seats, wanted.jar) = (2 + rng.below(3), Grams(15 + rng.below(25)))
      @settle(put_term(@teacher, wanted.term()), wanted)
    }
    5..=8 => @call_off(edit rng)
    _ if @model.students[who].is_enrolled => @order(who, edit rng)
    else => {
      wanted.students[who].is_enrolled = true
      @settle(@teacher.put("/students/student{who}", ""), wanted)
    }
  }
}

fn Trial.check_student(self, who: Int) {
  (student, client) = (@model.students[who], @clients[who])
  (share, jar, held) = @model.limits(student)
  allowance = client.get("/allowance")
  expect json.decode<Grams>(allowance.json_at("allowance.cobalt.used")) == student.used
  expect json.decode<Grams>(allowance.json_at("allowance.cobalt.fresh"))
    == min(min(share, jar), held)

  // Whatever the others have done, they can still have each whole gram that they haven't ordered.
  unordered = (@model.share() - student.ordered).units / 1_000
  if unordered > 0 {
    expect client.post("/batches/preview", batch(@tinted, Grams(10 * unordered))).status() == 200
  }
}

test "orders, revisions and allowances follow the model, and nobody loses their share" (seed: u64) {
  set_time_limit(2m)
  model = Model { students: List.filled(4, Student {}) }
  with_class(model.term(), roster: [], class => {
    clients = List.filled_by(4, who => sign_up("student{who}"))
    var rng = random.new(seed)
    var trial = Trial { teacher: class.teacher, clients, tinted: class.tinted, model }
    for _ in 0..150 {
      trial.take_turn(edit rng)
      for who, student in trial.model.students {
        if student.is_enrolled { trial.check_student(who) }
      }
    }
  })
}
