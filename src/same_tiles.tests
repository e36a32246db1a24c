// The warning that rounding has made some of a row's tiles the same glaze.
import server/scenarios { Reply }
import ./classroom {
  Pair, batch, blue_and_deep, cobalt_used, poured_row, start_pair, tile_row, with_server,
}

with scenarios

fn cobalt_in_tiles(row: Reply) -> Text {
  List.filled_by(row.int_at("sheets.size"), at => row.json_at("sheets.{at}.0.grams")).join(" ")
}

test "a row says which of its tiles are the same, and is still approved and charged" {
  with_server(() => {
    Pair { teacher, ann, .. } = start_pair()
    (blue, deep) = blue_and_deep(teacher)
    row = tile_row(blue, deep, 11, 50)
    (previewed, placed) = (ann.post("/tile-rows/preview", row), ann.post("/tile-rows", row))
    for reply in [previewed, placed, ann.get("/orders/{placed.text_at("id")}")] {
      expect cobalt_in_tiles(reply)
        == "0.500 0.500 0.600 0.600 0.600 0.600 0.700 0.700 0.700 0.700 0.800"
      expect reply.json_at("same_tiles") == "[[1,2],[3,4,5,6],[7,8,9,10]]"
    }

    expect placed.status() == 201 and cobalt_used(ann) == "7.000"
  })
}

test "a smaller row that's offered has the warning, and other orders don't" {
  with_server(() => {
    Pair { teacher, bo, .. } = start_pair()
    (blue, deep) = blue_and_deep(teacher)
    refusal = bo.post("/tile-rows/preview", tile_row(blue, deep, 11, 100))
    expect refusal.status() == 409 and refusal.json_at("largest_affordable.grams") == "73.000"
    expect refusal.json_at("largest_affordable.same_tiles") == "[[2,3,4],[5,6,7],[8,9],[10,11]]"

    distinct = bo.post("/tile-rows/preview", tile_row(blue, deep, 3, 50))
    expect cobalt_in_tiles(distinct) == "0.500 0.600 0.800"
    poured = bo.post("/tile-rows/preview", poured_row(blue, deep, 11, 10))
    for reply in [distinct, poured, bo.post("/batches/preview", batch(blue, 50))] {
      expect reply.status() == 200 and not reply.contains("same_tiles")
    }
  })
}
