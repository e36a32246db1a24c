// Orders that are sent again with the same Idempotency-Key.
import server/scenarios { Reply, TestClient, kill, start }
import ./classroom {
  Pair, blue_and_deep, cancel, cobalt_used, order_batch, start_pair, with_server,
}

with scenarios

fn with_key(student: TestClient, key: Str) -> TestClient {
  student.with_header("idempotency-key", key)
}

fn is_refused_as_canceled(retry: Reply) -> Bool {
  retry.status() == 409
    and retry.text_at("error") == "order_canceled"
    and not retry.contains("sheet")
}

test "a retry gets its order until that's canceled, and is then refused" {
  with_server(() => {
    Pair { teacher, ann, .. } = start_pair()
    (blue, _) = blue_and_deep(teacher)
    retrying = with_key(ann, "first")
    placed = order_batch(retrying, blue, 500)
    retry = order_batch(retrying, blue, 500)
    expect retry.status() == 201 and retry.body == placed.body
    expect retry.header("x-already-done") == "1" and not placed.contains("x-already-done")

    expect cancel(teacher, placed).status() == 200
    expect is_refused_as_canceled(order_batch(retrying, blue, 500))
    kill()
    start([])
    expect is_refused_as_canceled(order_batch(retrying, blue, 500))
    expect cobalt_used(ann) == "0.000"
    expect ann.get("/term").json_at("left_in_jars.cobalt") == "20.000"

    again = order_batch(with_key(ann, "second"), blue, 500)
    expect again.status() == 201 and again.text_at("id") != placed.text_at("id")
    expect cobalt_used(ann) == "5.000"
  })
}
