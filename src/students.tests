import random
import server/scenarios { TestClient, anonymous }
import ./classroom {
  Class, TermSetup, cobalt_used, enrolled, four_seats, offer, order_batch, post_term, put_term, raw,
  recipe, shelve, sign_up, spring, with_class,
}

with scenarios

test "a student has an allowance only while they're enrolled" {
  with_class(roster: [], class => {
    Class { teacher, ann, .. } = class
    expect ann.get("/allowance").text_at("error") == "not_enrolled"
    expect ann.put("/students/ann", "").status() == 403
    expect teacher.put("/students/nobody", "").status() == 404

    expect teacher.put("/students/ann", "").status() == 200
    expect ann.get("/allowance").json_at("allowance.cobalt")
      == `{"share":10.000,"used":0.000,"left":10.000,"fresh":10.000}`
    expect teacher.get("/students").text_at("items.0.name") == "ann"

    expect teacher.delete("/students/ann").status() == 204
    expect ann.get("/allowance").status() == 403 and ann.get("/term").status() == 403
  })
}

test "a term has no more students than seats" {
  with_class(four_seats, class => {
    teacher = class.teacher
    for name in ["cy", "di"] { _ = enrolled(teacher, name) }
    _ = sign_up("ed")
    expect teacher.put("/students/ann", "").status() == 200
    expect teacher.put("/students/ed", "").text_at("error") == "no_seat"
    expect put_term(teacher, four_seats.with_seats(3)).status() == 409

    expect put_term(teacher, four_seats.with_seats(5)).status() == 200
    expect teacher.put("/students/ed", "").json_at("allowance.cobalt.share") == "8.000"
  })
}

test "the teacher orders only from a seat of their own" {
  with_class(roster: ["ann"], class => {
    Class { teacher, ann, blue, .. } = class
    refusal = order_batch(teacher, blue, 100)
    expect refusal.status() == 403 and refusal.text_at("error") == "not_enrolled"

    expect teacher.put("/students/teacher", "").status() == 200
    expect order_batch(teacher, blue, 100).status() == 201
    expect cobalt_used(teacher) == "1.000" and cobalt_used(ann) == "0.000"
    full = teacher.put("/students/bo", "")
    expect full.status() == 409 and full.text_at("error") == "no_seat"
  })
}

test "a new term starts with nobody enrolled" {
  with_class(class => {
    Class { teacher, ann, .. } = class
    expect post_term(teacher, TermSetup { ..spring, name: "Fall" }).status() == 201
    expect teacher.get("/term").text_at("name") == "Fall"
    expect teacher.get("/students").int_at("items.size") == 0
    expect ann.get("/allowance").status() == 403
  })
}

test "the teacher replaces a forgotten password" {
  with_class(class => {
    Class { teacher, ann, bo, .. } = class
    body = `{"password": "a new password"}`
    expect bo.put("/students/ann/password", body).status() == 403
    expect teacher.put("/students/ann/password", body).status() == 204
    expect ann.get("/allowance").status() == 401
    expect anonymous().post("/login", "name=ann&password=a+new+password", :form).status() == 200
  })
}

test "the teacher can manage a student who joined under an email address" {
  with_class(roster: [], class => {
    (teacher, ann) = (class.teacher, sign_up("ann@school.example"))
    path = "/students/ann@school.example"
    expect teacher.put(path, "").status() == 200 and ann.get("/allowance").status() == 200
    expect teacher.delete(path).status() == 204 and ann.get("/allowance").status() == 403
    expect teacher.put("{path}/password", `{"password": "a new password"}`).status() == 204
    expect anonymous()
        .post("/login", "name=ann@school.example&password=a+new+password", :form)
        .status()
      == 200
  })
}

test "a withdrawn student who used only what's plentiful gives up their seat" {
  with_class(spring.with_seats(1), roster: ["ann"], class => {
    Class { teacher, ann, .. } = class
    made = order_batch(ann, recipe(ann, [raw("frit", 1)]), 100)
    offered = offer(ann, made, 50)
    expect made.json_at("charges") == `{}` and teacher.delete("/students/ann").status() == 204
    expect teacher.put("/students/bo", "").status() == 200
    expect teacher.put("/students/ann", "").text_at("error") == "no_seat"
    _ = shelve(teacher, offered)

    // Frit can be dropped, but to ration it, Ann needs a share again.
    no_frit = spring.with_seats(1).without("frit")
    expect put_term(teacher, no_frit).status() == 200
    expect put_term(teacher, no_frit.with_jar("frit", 100)).status() == 409
  })
}

test "a withdrawn student keeps their seat even if all of their colorant is credited" {
  with_class(class => {
    Class { teacher, ann, tinted, .. } = class
    _ = sign_up("cy")
    offered = offer(ann, order_batch(ann, tinted, 100), 100)
    shelves_first = each(true, false)
    if shelves_first { _ = shelve(teacher, offered) }
    expect teacher.delete("/students/ann").status() == 204
    expect teacher.put("/students/cy", "").text_at("error") == "no_seat"

    if not shelves_first { _ = shelve(teacher, offered) }
    refusal = teacher.put("/students/cy", "")
    expect refusal.status() == 409 and refusal.text_at("error") == "no_seat"
    expect teacher.put("/students/ann", "").status() == 200
  })
}

test "a plentiful ingredient that was all credited takes a seat only once it's rationed" {
  with_class(class => {
    Class { teacher, ann, clear, .. } = class
    _ = sign_up("cy")
    _ = shelve(teacher, offer(ann, order_batch(ann, clear, 100), 100))
    expect teacher.delete("/students/ann").status() == 204
    expect teacher.put("/students/cy", "").status() == 200

    rationed = spring.without("cobalt").with_jar("kaolin", 200)
    expect put_term(teacher, rationed).text_at("error") == "supply_too_small"
    expect teacher.delete("/students/cy").status() == 204
    expect put_term(teacher, rationed).status() == 200
    expect teacher.put("/students/cy", "").text_at("error") == "no_seat"
  })
}

type Who = ann | bo | cy

// What a student does once they're enrolled. They offer all of a batch as soon as it's made.
type Work = nothing | plain_batch | navy_batch
type Event = enroll(Who, Work) | withdraw(Who) | accept_offers | revise(seats: Int)

// The tests' own generator starts with the simplest events, and a scene gets only a few runs.
fn draw_event(edit rng: random.Rng) -> Event {
  who = Who.all[rng.below(Who.all.size)]
  match rng.below(6) {
    0 | 1 => :enroll(who, Work.all[rng.below(Work.all.size)])
    2 | 3 => :withdraw(who)
    4 => :accept_offers
    else => :revise(1 + rng.below(2))
  }
}

// Those who took cobalt, even if it was all credited, and whoever the roster shows as enrolled.
fn seat_holders(teacher: TestClient, took_cobalt: Set<Text>) -> List<Text> {
  roster = teacher.get("/students")
  var names = copy took_cobalt
  for at in 0..roster.int_at("items.size") {
    if roster.json_at("items.{at}.is_enrolled") == "true" {
      names.add(roster.text_at("items.{at}.name"))
    }
  }

  names.keys()
}

test "a seat is refused just when all are held by students who are enrolled or took cobalt" (
  seed: u64,
) {
  ample = spring.with_jar("cobalt", 40)
  with_class(ample.with_seats(1), roster: [], class => {
    Class { teacher, ann, bo, navy, .. } = class
    (students, plain) = ([ann, bo, sign_up("cy")], recipe(teacher, [raw("frit", 1)]))
    var rng = random.new(seed), took_cobalt = Set<Text>()
    for _ in 0..100 {
      (holders, seats) =
        (seat_holders(teacher, took_cobalt), teacher.get("/term").int_at("supply.seats"))
      match draw_event(edit rng) {
        :enroll(who, work) => {
          has_seat = holders.has(who.name) or holders.size < seats
          expect teacher.put("/students/{who.name}", "").status()
            == if has_seat { 200 } else { 409 }
          if has_seat and work is not :nothing {
            student = students[Int(who)]
            made = order_batch(student, if work is :navy_batch { navy } else { plain }, 25)
            expect offer(student, made, 25).status() == 201
            if work is :navy_batch { took_cobalt.add(who.name) }
          }
        }
        :withdraw(who) => _ = teacher.delete("/students/{who.name}")
        :accept_offers => {
          offers = teacher.get("/offers")
          for at in 0..offers.int_at("items.size") {
            expect teacher.post("/offers/{offers.text_at("items.{at}.id")}/accept", "").status()
              == 201
          }
        }
        :revise(count) => {
          expect put_term(teacher, ample.with_seats(count)).status()
            == if holders.size <= count { 200 } else { 409 }
        }
      }
    }
  })
}
