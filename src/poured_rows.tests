// Poured rows, as the class sees them.
import json
import tasks
import server/scenarios { Reply, kill, start }
import ./classroom {
  Class, accept, cobalt_used, leftover, offer, offer_bucket, offer_without_cup, order_batch,
  post_term, poured_row, raw, recipe, shelve, sign_up, spring, tile_row, with_class,
}
import ./scale { Grams }
import ./sheet { Line }

with scenarios

fn Class.preview(self, tiles: Int, grams: Grams) -> Reply {
  @ann.post("/tile-rows/preview", poured_row(@blue, @green, tiles, grams))
}

fn pours(row: Reply) -> List<List<Grams>> {
  json.decode<List<List<Line>>>(row.json_at("sheets")).map(lines => lines.map(line => line.grams))
}

fn bucket_weights(reply: Reply, path: Str = "buckets") -> List<Grams> {
  ["from", "to"].map(end => json.decode<Grams>(reply.json_at("{path}.{end}.grams")))
}

test "a poured row is charged for its two buckets, and outlasts a restart" {
  with_class(spring.with_jar("cobalt", 10), class => {
    row = class.pour(5, 40)
    expect row.status() == 201 and pours(row) == [[40], [30, 10], [20, 20], [10, 30], [40]]
    expect row.json_at("sheets.3")
      == `[{"material":{"bucket":"from"},"grams":10.000},{"material":{"bucket":"to"},"grams":30.000}]`
    expect [0, 4].map(at => row.text_at("sheets.{at}.0.material.bucket")) == ["from", "to"]
    expect row.json_at("buckets.from")
      == `{"grams":100.000,"sheet":[{"material":{"ingredient":"cobalt"},"grams":1.000},{"material":{"ingredient":"frit"},"grams":99.000}]}`
    expect row.json_at("buckets.to")
      == `{"grams":100.000,"sheet":[{"material":{"ingredient":"copper"},"grams":3.000},{"material":{"ingredient":"frit"},"grams":97.000}]}`
    expect row.json_at("charges") == `{"cobalt":1.000,"copper":3.000}`
    expect class.ann.get("/term").json_at("left_in_jars") == `{"cobalt":9.000,"copper":17.000}`

    kill()
    start([])
    expect class.ann.get("/orders/{row.text_at("id")}").body == row.body
    expect class.teacher.get("/orders").json_at("items.0") == row.body
    for end in ["from", "to"] {
      emptied = offer_bucket(class.ann, row, 1, end)
      expect emptied.status() == 409 and emptied.text_at("error") == "more_than_made"
    }
  })
}

test "other orders show no buckets" {
  with_class(class => {
    for reply in [
      order_batch(class.ann, class.blue, 100),
      order_batch(class.ann, class.blue, 1_000),
      class.ann.post("/tile-rows/preview", tile_row(class.blue, class.green, 2, 100)),
      class.ann.get("/orders"),
    ] {
      expect reply.contains("sheets") and not reply.contains("bucket")
    }
  })
}

test "a preview shows the rounded pours, and charges nothing" {
  with_class(class => {
    (odd, even) = (class.preview(5, 40.1), class.preview(5, 40.2))
    expect pours(odd) == [[40.1], [30.1, 10], [20.1, 20], [10, 30.1], [40.1]]
    expect bucket_weights(odd) == [100.3, 100.2]
    expect pours(even)[1] == [30.1, 10.1] and pours(even)[3] == [10.1, 30.1]
    expect bucket_weights(even) == [100.5, 100.5]
    expect cobalt_used(class.ann) == "0.000"
  })
}

test "each pour has to be weighable, and so does each material in a bucket" {
  with_class(class => {
    weak = class.pour(5, 10)
    expect weak.status() == 422 and weak.text_at("error") == "too_little_to_weigh"
    expect weak.json_at("materials") == `[{"ingredient":"cobalt"}]`
    expect weak.json_at("smallest_weighable") == "20.000"
    expect class.pour(5, 10, extra: 25).json_at("charges") == `{"cobalt":0.500,"copper":1.500}`

    small = class.pour(5, 1.9, extra: 50)
    expect small.json_at("materials") == `[{"bucket":"from"},{"bucket":"to"}]`
    expect small.json_at("smallest_weighable") == "2.000"
  })
}

test "a row that's too little to weigh from scratch is told the smallest that could be poured" {
  with_class(class => {
    refused = class.ann.post("/tile-rows", tile_row(class.blue, class.green, 5, 40))
    expect refused.status() == 422 and refused.json_at("smallest_weighable") == "200.000"
    expect refused.json_at("smallest_poured") == "20.000"
    expect class.preview(5, 20).status() == 200

    faint = recipe(class.ann, [raw("frit", 10_000), raw("cobalt", 0.001)])
    hopeless = class.ann.post("/tile-rows/preview", tile_row(class.blue, faint, 5, 40))
    expect hopeless.json_at("smallest_poured") == "null"

    for other in [class.pour(5, 19.9), order_batch(class.ann, class.blue, 10)] {
      expect other.text_at("error") == "too_little_to_weigh"
        and not other.contains("smallest_poured")
    }
  })
}

test "the largest affordable poured row has the same tiles and extra" {
  with_class(spring.with_jar("cobalt", 10), class => {
    refused = class.pour(11, 100, extra: 20)
    expect refused.status() == 409
      and refused.json_at("shortages")
        == `[{"material":{"ingredient":"cobalt"},"limit":"share","needed":5.700,"available":5.000},{"material":{"ingredient":"copper"},"limit":"share","needed":17.100,"available":10.000}]`
    expect refused.json_at("largest_affordable.grams") == "57.200"
    expect bucket_weights(refused, "largest_affordable.buckets") == [334.6, 334.6]
    expect refused.json_at("largest_affordable.charges") == `{"cobalt":3.300,"copper":10.000}`
    expect class.pour(11, 100, extra: 320).json_at("largest_affordable") == "null"

    taken = class.pour(11, 57.2, extra: 20)
    for field in ["sheets", "buckets", "charges"] {
      expect taken.json_at(field) == refused.json_at("largest_affordable.{field}")
    }
  })
}

test "a bucket is at most 1,000,000 g, and a weight between steps is refused before that" {
  with_class(class => {
    plain = recipe(class.ann, [raw("frit", 1)])
    full = class.ann.post("/tile-rows/preview", poured_row(plain, plain, 25, 80_000))
    expect full.status() == 200 and bucket_weights(full) == [1_000_000, 1_000_000]

    cases: List<(Grams, Grams, Str)> = [
      (80_000, 0.1, "too_heavy"),
      (1_000_000, 1_000_000, "too_heavy"),
      (0.1, 1_000_000, "too_heavy"),
      (80_000, 0.05, "finer_than_scale"),
      (80_000.05, 0.1, "finer_than_scale"),
    ]
    for (grams, extra, code) in cases {
      for path in ["/tile-rows/preview", "/tile-rows"] {
        refused = class.ann.post(path, poured_row(plain, plain, 25, grams, extra))
        expect refused.status() == 422 and refused.text_at("error") == code
      }
    }

    unknown = poured_row(plain, "nothing", 5, 40, extra: 0.05)
    expect class.ann.post("/tile-rows", unknown).text_at("error") == "unknown_recipe"
    expect sign_up("cy").post("/tile-rows", unknown).text_at("error") == "not_enrolled"
  })
}

test "extra is 0 to 1,000,000 g, and only a poured row has it" {
  with_class(class => {
    expect class.pour(5, 40, extra: -1).status() == 400
    expect class.pour(5, 40, extra: 1_000_000.1).status() == 400

    body = poured_row(class.blue, class.green, 2, 100, extra: Grams(each(0, 10)))
    for unpoured in ["", `"poured":false,`] {
      expect class.ann.post("/tile-rows", body.replace(`"poured":true,`, unpoured)).status() == 400
    }

    expect class.ann.post("/tile-rows", body).status() == 201
  })
}

test "both buckets count against a share together, even in rows that are sent at once" {
  with_class(spring.with_jar("cobalt", 10), class => {
    body = poured_row(class.blue, class.blue, 2, 100)
    statuses =
      simulate(only: [], () => tasks.map_index(3, _ => class.ann.post("/tile-rows", body).status()))
    expect statuses.sorted() == [201, 201, 409] and cobalt_used(class.ann) == "4.000"
  })
}

test "a cup and a bucket are credited for what they hold, and their next user pays for it" {
  with_class(spring.with_jar("cobalt", 10), class => {
    Class { teacher, ann, bo, .. } = class
    row = class.pour(5, 40, extra: 25)
    expect row.json_at("charges") == `{"cobalt":1.300,"copper":3.800}`
    cup = accept(teacher, offer(ann, row, 40, cup: 2))
    expect cup.json_at("contents.cobalt") == "0.312" and cup.json_at("contents.copper") == "0.304"
    expect cup.text_at("title") == "Blue to Green, tile 2 of 5"

    expect offer_bucket(ann, row, 25.1, "from").text_at("error") == "more_than_made"
    offered = offer_bucket(ann, row, 25, "from")
    expect offered.text_at("bucket") == "from" and not offered.contains(`"cup"`)
    expect offer_bucket(ann, row, 25, "from").text_at("error") == "already_offered"
    expect offer_bucket(ann, row, 10, "to").text_at("title") == "Blue to Green, to bucket"
    first = offer(ann, row, 10, cup: 1)
    expect first.int_at("cup") == 1 and not first.contains("bucket")

    kill()
    start([])
    expect ann.get("/offers").json_at("items.0") == offered.body
    shelved = accept(teacher, offered)
    expect shelved.text_at("title") == "Blue to Green, from bucket"
    expect shelved.json_at("contents.cobalt") == "0.260"
    expect ann.get("/allowance").json_at("allowance.cobalt")
      == `{"share":5.000,"used":0.728,"left":4.272,"fresh":3.700}`
    expect offer_bucket(ann, row, 0.5, "from").text_at("error") == "more_than_made"

    again = recipe(bo, [leftover(shelved.text_at("id"), 1)], "Again")
    pale = recipe(bo, [leftover(shelved.text_at("id"), 1), raw("frit", 1)], "Pale")
    short = bo.post("/tile-rows", poured_row(again, pale, 3, 20))
    expect short.int_at("shortages.size") == 1 and short.text_at("shortages.0.limit") == "shelf"
    expect short.json_at("shortages.0.needed") == "45.000"
    expect short.json_at("shortages.0.available") == "25.000"
    expect short.json_at("largest_affordable.grams") == "11.100"
    expect bo.post("/tile-rows", poured_row(again, pale, 3, 10)).json_at("charges")
      == `{"cobalt":0.234}`
    expect bo.get("/shelf").json_at("items.1.grams") == "2.500"
  })
}

test "an offer names one cup or one bucket that its order has" {
  with_class(class => {
    ann = class.ann
    row = class.pour(5, 40, extra: 25)
    both = json.object().put("order", row.text_at("id")).put("cup", 1).put("bucket", "from")
    for refused in [
      offer_without_cup(ann, row, 10),
      ann.post("/offers", both.put("grams", 10).finish()),
      offer(ann, row, 10, cup: 6),
      offer_bucket(ann, order_batch(ann, class.blue, 50), 10, "from"),
      offer_bucket(ann, ann.post("/tile-rows", tile_row(class.blue, class.green, 2, 50)), 10, "to"),
    ] {
      expect refused.status() == 422 and refused.text_at("error") == "unknown_cup"
    }

    expect offer_bucket(ann, row, 10, "middle").status() == 400
    expect offer_bucket(class.bo, row, 10, "from").status() == 404
  })
}

test "a bucket's offer has to be weighable and usable, and its credit goes to the term that paid" {
  with_class(class => {
    Class { teacher, ann, .. } = class
    row = class.pour(5, 40, extra: 25)
    expect offer_bucket(ann, row, 0.4, "to").text_at("error") == "too_little_to_weigh"
    expect offer_bucket(ann, row, 1.05, "to").text_at("error") == "finer_than_scale"

    green = offer_bucket(ann, row, 10, "to")
    expect post_term(teacher, spring.without("copper").with_jar("tin", 20)).status() == 201
    expect teacher.put("/students/ann", "").status() == 200
    expect accept(teacher, green).text_at("error") == "unknown_ingredient"
    expect ann.delete("/offers/{green.text_at("id")}").status() == 204
    expect offer_bucket(ann, row, 10, "to").text_at("error") == "unknown_ingredient"

    expect order_batch(ann, class.blue, 100).status() == 201
    expect accept(teacher, offer_bucket(ann, row, 25, "from")).status() == 201
    expect cobalt_used(ann) == "1.000"
  })
}

type FewTiles = Int where 2 <= it <= 6

test "shelving every cup and both buckets credits just what was paid" (
  tiles: FewTiles,
  size: u8,
  more: u8,
) {
  with_class(class => {
    (grams, extra) = (Grams.units(50_000 + 100 * Int(size)), Grams.units(500 + 100 * Int(more)))
    row = class.pour(tiles, grams, extra)
    for cup in 1..=tiles { _ = shelve(class.teacher, offer(class.ann, row, grams, cup)) }
    for end in ["from", "to"] {
      _ = shelve(class.teacher, offer_bucket(class.ann, row, extra, end))
    }

    allowance = class.ann.get("/allowance")
    expect ["cobalt", "copper"].all(name => allowance.json_at("allowance.{name}.used") == "0.000")
  })
}
