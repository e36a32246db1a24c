// The warning that rounding has made some of a row's tiles the same glaze.
import json
import server/scenarios { Reply, TestClient }
import ./classroom {
  Class, batch, cancel, cobalt_used, glaze, poured_row, raw, recipe, spring, tile_row, with_class,
  with_key,
}
import ./pour { TileCount }
import ./scale { Grams }
import ./sheet { Line }

with scenarios

fn cobalt_in_tiles(row: Reply) -> Text {
  List.filled_by(row.int_at("sheets.size"), at => row.json_at("sheets.{at}.0.grams")).join(" ")
}

test "a row says which of its tiles are the same, and is still approved and charged" {
  with_class(class => {
    Class { teacher, ann, blue, .. } = class
    deep = glaze(teacher, "Deep", "cobalt", 1.5)
    row = tile_row(blue, deep, 11, 50)
    (previewed, placed) = (ann.post("/tile-rows/preview", row), ann.post("/tile-rows", row))
    for reply in [previewed, placed, ann.get("/orders/{placed.text_at("id")}")] {
      expect cobalt_in_tiles(reply)
        == "0.500 0.500 0.600 0.600 0.600 0.600 0.700 0.700 0.700 0.700 0.800"
      expect reply.json_at("same_tiles") == "[[1,2],[3,4,5,6],[7,8,9,10]]"
    }

    expect placed.status() == 201 and cobalt_used(ann) == "7.000"
  })
}

test "a smaller row that's offered has the warning, and other orders don't" {
  with_class(class => {
    Class { teacher, bo, blue, .. } = class
    deep = glaze(teacher, "Deep", "cobalt", 1.5)
    refusal = bo.post("/tile-rows/preview", tile_row(blue, deep, 11, 100))
    expect refusal.status() == 409 and refusal.json_at("largest_affordable.grams") == "73.000"
    expect refusal.json_at("largest_affordable.same_tiles") == "[[2,3,4],[5,6,7],[8,9],[10,11]]"

    distinct = bo.post("/tile-rows/preview", tile_row(blue, deep, 3, 50))
    expect cobalt_in_tiles(distinct) == "0.500 0.600 0.800"
    poured = bo.post("/tile-rows/preview", poured_row(blue, deep, 11, 10))
    for reply in [distinct, poured, bo.post("/batches/preview", batch(blue, 50))] {
      expect reply.status() == 200 and not reply.contains("same_tiles")
    }
  })
}

// Each tile is in a group with just those that have its lines, in any order.
fn check_groups(reply: Reply, place: Str = "") {
  sheets = json.decode<List<List<Line>>>(reply.json_at("{place}sheets"))
  var expected = List<List<Int>>()
  for lines in sheets {
    var group = List<Int>()
    for at, other in sheets {
      if other.size == lines.size and other.all(line => lines.has(line)) { group.push(at + 1) }
    }

    if group.size > 1 { expected.push_unique(group) }
  }

  if expected.is_empty() {
    expect not reply.contains("same_tiles")
  } else {
    expect reply.json_at("{place}same_tiles") == json.encode(expected)
  }
}

// Parts this close give tiles that round alike, with their lines in different orders.
type Part = Int where 20 <= it <= 24
type Tenths = Int where 20 <= it <= 60

fn three_parts(author: TestClient, parts: [Part; 3]) -> Text {
  [cobalt, frit, kaolin] = parts
  recipe(author, [
    raw("cobalt", Grams(cobalt)),
    raw("frit", Grams(frit)),
    raw("kaolin", Grams(kaolin)),
  ])
}

test "wherever a row's sheets are shown, so are its same tiles" (
  from: [Part; 3],
  to: [Part; 3],
  tiles: TileCount,
  size: Tenths,
) {
  with_class(spring.with_jar("cobalt", 120), class => {
    Class { teacher, ann, .. } = class
    (first, last) = (three_parts(ann, from), three_parts(ann, to))
    for path in ["/tile-rows/preview", "/tile-rows"] {
      check_groups(ann.post(path, tile_row(first, last, tiles, 1_000)), "largest_affordable.")
    }

    row = tile_row(first, last, tiles, Grams.units(100 * size))
    check_groups(ann.post("/tile-rows/preview", row))
    retrying = with_key(ann, "row")
    placed = retrying.post("/tile-rows", row)
    check_groups(placed)
    check_groups(retrying.post("/tile-rows", row))
    check_groups(ann.get("/orders/{placed.text_at("id")}"))
    check_groups(cancel(teacher, placed))
    for who in [ann, teacher] { check_groups(who.get("/orders"), "items.0.") }
  })
}
