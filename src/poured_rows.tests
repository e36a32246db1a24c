// Poured rows, as the class sees them.
import json
import tasks
import server/scenarios { Reply, TestClient, kill, start }
import ./classroom {
  cobalt_used, enrolled, log_in, order_batch, poured_row, raw, recipe, sign_up, tile_row,
  with_server,
}
import ./scale { Grams }
import ./sheet { Line }

with scenarios

// Each share is 5 g of cobalt and 10 g of copper.
const term: Str = `{"name": "Tiles", "scale": {"step": 0.1, "minimum": 0.5}, "supply": {"seats": 2, "jars": {"cobalt": 10, "copper": 20}, "plentiful": ["frit"]}}`

data Class { teacher: TestClient, ann: TestClient, bo: TestClient, blue: Text, green: Text }

fn with_class(scene: fn(Class)) {
  with_server(() => {
    teacher = log_in("teacher")
    expect teacher.post("/terms", term).status() == 201
    scene(Class {
      teacher,
      ann: enrolled(teacher, "ann"),
      bo: enrolled(teacher, "bo"),
      blue: recipe(teacher, [raw("frit", 99), raw("cobalt", 1)], "Blue"),
      green: recipe(teacher, [raw("frit", 97), raw("copper", 3)], "Green"),
    })
  })
}

// Ann orders a poured row from Blue to Green.
fn Class.pour(self, tiles: Int, grams: Grams, extra: Grams? = none) -> Reply {
  @ann.post("/tile-rows", poured_row(@blue, @green, tiles, grams, extra))
}

fn Class.preview(self, tiles: Int, grams: Grams) -> Reply {
  @ann.post("/tile-rows/preview", poured_row(@blue, @green, tiles, grams))
}

fn pours(row: Reply) -> List<List<Grams>> {
  json.decode<List<List<Line>>>(row.json_at("sheets")).map(lines => lines.map(line => line.grams))
}

fn bucket_weights(reply: Reply, path: Str = "buckets") -> List<Grams> {
  ["from", "to"].map(end => json.decode<Grams>(reply.json_at("{path}.{end}.grams")))
}

test "a poured row is charged for its two buckets, and outlasts a restart" {
  with_class(class => {
    row = class.pour(5, 40)
    expect row.status() == 201 and pours(row) == [[40], [30, 10], [20, 20], [10, 30], [40]]
    expect row.json_at("sheets.3")
      == `[{"material":{"bucket":"from"},"grams":10.000},{"material":{"bucket":"to"},"grams":30.000}]`
    expect [0, 4].map(at => row.text_at("sheets.{at}.0.material.bucket")) == ["from", "to"]
    expect row.json_at("buckets.from")
      == `{"grams":100.000,"sheet":[{"material":{"ingredient":"cobalt"},"grams":1.000},{"material":{"ingredient":"frit"},"grams":99.000}]}`
    expect row.json_at("buckets.to")
      == `{"grams":100.000,"sheet":[{"material":{"ingredient":"copper"},"grams":3.000},{"material":{"ingredient":"frit"},"grams":97.000}]}`
    expect row.json_at("charges") == `{"cobalt":1.000,"copper":3.000}`
    expect class.ann.get("/term").json_at("left_in_jars") == `{"cobalt":9.000,"copper":17.000}`

    kill()
    start([])
    expect class.ann.get("/orders/{row.text_at("id")}").body == row.body
    expect class.teacher.get("/orders").json_at("items.0") == row.body
  })
}

test "other orders show no buckets" {
  with_class(class => {
    for reply in [
      order_batch(class.ann, class.blue, 100),
      order_batch(class.ann, class.blue, 1_000),
      class.ann.post("/tile-rows/preview", tile_row(class.blue, class.green, 2, 100)),
      class.ann.get("/orders"),
    ] {
      expect reply.contains("sheets") and not reply.contains("bucket")
    }
  })
}

test "a preview shows the rounded pours, and charges nothing" {
  with_class(class => {
    (odd, even) = (class.preview(5, 40.1), class.preview(5, 40.2))
    expect pours(odd) == [[40.1], [30.1, 10], [20.1, 20], [10, 30.1], [40.1]]
    expect bucket_weights(odd) == [100.3, 100.2]
    expect pours(even)[1] == [30.1, 10.1] and pours(even)[3] == [10.1, 30.1]
    expect bucket_weights(even) == [100.5, 100.5]
    expect cobalt_used(class.ann) == "0.000"
  })
}

test "each pour has to be weighable, and so does each material in a bucket" {
  with_class(class => {
    weak = class.pour(5, 10)
    expect weak.status() == 422 and weak.text_at("error") == "too_little_to_weigh"
    expect weak.json_at("materials") == `[{"ingredient":"cobalt"}]`
    expect weak.json_at("smallest_weighable") == "20.000"
    expect class.pour(5, 10, extra: 25).json_at("charges") == `{"cobalt":0.500,"copper":1.500}`

    small = class.pour(5, 1.9, extra: 50)
    expect small.json_at("materials") == `[{"bucket":"from"},{"bucket":"to"}]`
    expect small.json_at("smallest_weighable") == "2.000"
  })
}

test "a row that's too little to weigh from scratch is told the smallest that could be poured" {
  with_class(class => {
    refused = class.ann.post("/tile-rows", tile_row(class.blue, class.green, 5, 40))
    expect refused.status() == 422 and refused.json_at("smallest_weighable") == "200.000"
    expect refused.json_at("smallest_poured") == "20.000"
    expect class.preview(5, 20).status() == 200

    faint = recipe(class.ann, [raw("frit", 10_000), raw("cobalt", 0.001)])
    hopeless = class.ann.post("/tile-rows/preview", tile_row(class.blue, faint, 5, 40))
    expect hopeless.json_at("smallest_poured") == "null"

    for other in [class.pour(5, 19.9), order_batch(class.ann, class.blue, 10)] {
      expect other.text_at("error") == "too_little_to_weigh"
        and not other.contains("smallest_poured")
    }
  })
}

test "the largest affordable poured row has the same tiles and extra" {
  with_class(class => {
    refused = class.pour(11, 100, extra: 20)
    expect refused.status() == 409
      and refused.json_at("shortages")
        == `[{"material":{"ingredient":"cobalt"},"limit":"share","needed":5.700,"available":5.000},{"material":{"ingredient":"copper"},"limit":"share","needed":17.100,"available":10.000}]`
    expect refused.json_at("largest_affordable.grams") == "57.200"
    expect bucket_weights(refused, "largest_affordable.buckets") == [334.6, 334.6]
    expect refused.json_at("largest_affordable.charges") == `{"cobalt":3.300,"copper":10.000}`
    expect class.pour(11, 100, extra: 320).json_at("largest_affordable") == "null"

    taken = class.pour(11, 57.2, extra: 20)
    for field in ["sheets", "buckets", "charges"] {
      expect taken.json_at(field) == refused.json_at("largest_affordable.{field}")
    }
  })
}

test "a bucket is at most 1,000,000 g, and a weight between steps is refused before that" {
  with_class(class => {
    plain = recipe(class.ann, [raw("frit", 1)])
    full = class.ann.post("/tile-rows/preview", poured_row(plain, plain, 25, 80_000))
    expect full.status() == 200 and bucket_weights(full) == [1_000_000, 1_000_000]

    cases: List<(Grams, Grams, Str)> = [
      (80_000, 0.1, "too_heavy"),
      (1_000_000, 1_000_000, "too_heavy"),
      (0.1, 1_000_000, "too_heavy"),
      (80_000, 0.05, "finer_than_scale"),
      (80_000.05, 0.1, "finer_than_scale"),
    ]
    for (grams, extra, code) in cases {
      for path in ["/tile-rows/preview", "/tile-rows"] {
        refused = class.ann.post(path, poured_row(plain, plain, 25, grams, extra))
        expect refused.status() == 422 and refused.text_at("error") == code
      }
    }

    unknown = poured_row(plain, "nothing", 5, 40, extra: 0.05)
    expect class.ann.post("/tile-rows", unknown).text_at("error") == "unknown_recipe"
    expect sign_up("cy").post("/tile-rows", unknown).text_at("error") == "not_enrolled"
  })
}

test "extra is 0 to 1,000,000 g, and only a poured row has it" {
  with_class(class => {
    expect class.pour(5, 40, extra: -1).status() == 400
    expect class.pour(5, 40, extra: 1_000_000.1).status() == 400

    body = poured_row(class.blue, class.green, 2, 100, extra: Grams(each(0, 10)))
    for unpoured in ["", `"poured":false,`] {
      expect class.ann.post("/tile-rows", body.replace(`"poured":true,`, unpoured)).status() == 400
    }

    expect class.ann.post("/tile-rows", body).status() == 201
  })
}

test "both buckets count against a share together, even in rows that are sent at once" {
  with_class(class => {
    body = poured_row(class.blue, class.blue, 2, 100)
    statuses =
      simulate(only: [], () => tasks.map_index(3, _ => class.ann.post("/tile-rows", body).status()))
    expect statuses.sorted() == [201, 201, 409] and cobalt_used(class.ann) == "4.000"
  })
}
