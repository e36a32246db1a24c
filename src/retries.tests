// Orders and offers that are sent again with the same Idempotency-Key.
import tasks
import server/scenarios { Call, Reply, TestClient, kill, start }
import ./classroom {
  Class, OrderKind, accept, as_canceled, batch, cancel, cobalt_used, everything, glaze, offer,
  order_batch, post_term, put_term, raw, recipe, spring, tile_row, with_class, with_key,
}

with scenarios

fn is_refused_as_canceled(retry: Reply) -> Bool {
  retry.status() == 409
    and retry.text_at("error") == "order_canceled"
    and not retry.contains("sheet")
}

test "a retry gets its order until that's canceled, and is then refused" {
  with_class(class => {
    Class { teacher, ann, blue, .. } = class
    retrying = with_key(ann, "first")
    placed = order_batch(retrying, blue, 500)
    retry = order_batch(retrying, blue, 500)
    expect retry.status() == 201 and retry.body == placed.body
    expect retry.header("x-already-done") == "1" and not placed.contains("x-already-done")

    expect cancel(teacher, placed).status() == 200
    expect is_refused_as_canceled(order_batch(retrying, blue, 500))
    kill()
    start([])
    expect is_refused_as_canceled(order_batch(retrying, blue, 500))
    expect cobalt_used(ann) == "0.000"
    expect ann.get("/term").json_at("left_in_jars.cobalt") == "20.000"

    again = order_batch(with_key(ann, "second"), blue, 500)
    expect again.status() == 201 and again.text_at("id") != placed.text_at("id")
    expect cobalt_used(ann) == "5.000"
  })
}

type Step = order(OrderKind) | cancel(OrderKind) | restart | withdraw | start_term

// An order that was placed, and all that it takes to send it again.
data Sent { kind: OrderKind, call: Call, first_reply: Reply, is_canceled: Bool = false }

// Checks every reply that could show this order.
fn Sent.check(self, teacher: TestClient) {
  retry = @call.send()
  shown = if @is_canceled { as_canceled(@first_reply) } else { copy @first_reply.body }
  if @is_canceled {
    expect is_refused_as_canceled(retry)
  } else {
    expect retry.status() == 201 and retry.body == shown
  }

  expect teacher.get("/orders/{@first_reply.text_at("id")}").body == shown
  expect teacher.get("/orders").body.contains(shown)
}

test "whatever has happened since, an order is shown as it now stands" (steps: [Step; 8]) {
  with_class(class => {
    Class { teacher, ann, tinted, clear, .. } = class
    var placed = List<Sent>()
    for at, step in steps {
      match step {
        :order(kind) => {
          expect teacher.put("/students/ann", "").status() == 200
          (path, body) = kind.request(tinted, clear, 2, 5)
          call = with_key(ann, "{at}").new_request("POST", path, body)
          placed.push(Sent { kind, call, first_reply: call.send() })
        }
        :cancel(kind) => if edit placed.last_where(sent => sent.kind == kind) is some(latest) {
          if cancel(teacher, latest.first_reply).status() == 200 { latest.is_canceled = true }
        }
        :restart => start([])
        :withdraw => _ = teacher.delete("/students/ann")
        :start_term => expect post_term(teacher, spring).status() == 201
      }

      earlier = everything(teacher)
      for sent in placed { sent.check(teacher) }
      expect everything(teacher) == earlier
    }
  })
}

// The library keeps no reply of over 1 MiB for a retry, or of over 2,000 bytes once memory is half
// full. Each of these names takes some 470 bytes in JSON.
test "a retry is refused as canceled, however large the order" {
  with_class(class => {
    Class { teacher, ann, .. } = class
    names = List.filled_by(100, at => "\u{1}".repeat(78) + "{at}")
    revised = spring.with_only_plentiful(names)
    expect put_term(teacher, revised).status() == 200
    ends = names.chunks(50).map(chunk => recipe(ann, chunk.map(name => raw(name, 1))))

    (retrying, row) = (with_key(ann, "large"), tile_row(ends[0], ends[1], 25, 1_000))
    placed = retrying.post("/tile-rows", row)
    expect placed.body.size > 1 << 20 and cancel(teacher, placed).status() == 200
    expect is_refused_as_canceled(retrying.post("/tile-rows", row))
  })
}

test "retries that race with a cancellation get the order or the refusal, and aren't charged" {
  with_class(class => {
    Class { teacher, ann, tinted, .. } = class
    call = with_key(ann, "raced").new_request("POST", "/batches", batch(tinted, 50))
    (twins, racers) = simulate(only: [], () => {
      first = tasks.map_index(2, _ => call.send())
      (
        first,
        tasks.map_index(3, at => if at == 0 { cancel(teacher, first[0]) } else { call.send() }),
      )
    })

    expect twins.all(twin => twin.status() == 201 and twin.body == twins[0].body)
    expect racers[0].status() == 200
    expect racers[1..].all(retry => retry.body == twins[0].body or is_refused_as_canceled(retry))
    expect is_refused_as_canceled(call.send()) and cobalt_used(ann) == "0.000"
  })
}

test "a key stands for one request from one student" {
  with_class(class => {
    Class { ann, bo, blue, .. } = class
    anns = order_batch(with_key(ann, "same"), blue, 100)
    other = order_batch(with_key(ann, "same"), blue, 200)
    expect other.status() == 409 and other.text_at("error") == "key_reused"

    bos = order_batch(with_key(bo, "same"), blue, 100)
    expect bos.status() == 201 and bos.text_at("id") != anns.text_at("id")
    expect cobalt_used(ann) == "1.000" and cobalt_used(bo) == "1.000"
  })
}

test "a refused order is decided afresh when it's sent again" {
  with_class(class => {
    Class { teacher, ann, blue, .. } = class
    (large, retrying) = (order_batch(ann, blue, 600), with_key(ann, "refused"))
    refusal = order_batch(retrying, blue, 500)
    expect refusal.status() == 409 and refusal.text_at("error") == "unaffordable"
    expect refusal.json_at("largest_affordable.grams") == "404.900"

    expect cancel(teacher, large).status() == 200
    expect order_batch(retrying, blue, 500).status() == 201 and cobalt_used(ann) == "5.000"
  })
}

test "an offer's retry gets its first reply, even once a cancellation has dropped it" {
  with_class(class => {
    Class { teacher, ann, blue, .. } = class
    (made, retrying) = (order_batch(ann, blue, 100), with_key(ann, "offer"))
    offered = offer(retrying, made, 50)
    expect cancel(teacher, made).status() == 200

    retry = offer(retrying, made, 50)
    expect retry.status() == 201 and retry.body == offered.body
    expect teacher.get("/offers").int_at("items.size") == 0
    expect accept(teacher, retry).status() == 404 and cobalt_used(ann) == "0.000"
  })
}

test "an order can be retried and credited after its recipe is deleted" {
  with_class(class => {
    Class { teacher, ann, .. } = class
    (mine, retrying) = (glaze(ann, "Mine", "cobalt", 2), with_key(ann, "mine"))
    placed = order_batch(retrying, mine, 100)
    expect ann.delete("/recipes/{mine}").status() == 204

    (retry, another) = (order_batch(retrying, mine, 100), order_batch(ann, mine, 100))
    expect retry.status() == 201 and retry.body == placed.body
    expect another.status() == 422 and another.text_at("error") == "unknown_recipe"
    expect accept(teacher, offer(ann, placed, 50)).text_at("title") == "Mine"
    expect cobalt_used(ann) == "1.000"
  })
}
