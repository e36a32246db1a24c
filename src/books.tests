import ./mixes { amounts_of, new_books }

fn fresh(name: Str, grams: Grams) -> Needs { Needs { fresh: amounts_of([(name, grams)]) } }
fn leftover(id: Str, grams: Grams) -> Needs { Needs { leftovers: Map.of_pairs([(id, grams)]) } }

test "a share can be spent to the last milligram" {
  books = Books { ..new_books(), used: amounts_of([("cobalt", 4)]) }
  expect books.shortages(fresh("cobalt", 6)) == []
  expect books.shortages(fresh("cobalt", 6.001))
    == [Shortage { material: :ingredient("cobalt"), limit: :share, needed: 6.001, available: 6 }]
}

test "what's plentiful never runs out, and there's none of what isn't stocked" {
  expect new_books().shortages(fresh("frit", 1_000_000)) == []
  expect new_books().shortages(fresh("tin", 0.1)).map(short => short.limit) == [:share, :jar]

  once_stocked = Books { ..new_books(), used: amounts_of([("tin", 3)]) }
  expect once_stocked.shortages(fresh("tin", 0.1)).map(short => short.available) == [0, 0]
}

test "an empty jar stops fresh colorant, but not what's in a leftover" {
  books = Books { ..new_books(), drawn: amounts_of([("cobalt", 40)]) }
  expect books.shortages(fresh("cobalt", 1)).map(short => short.limit) == [:jar]
  expect books.shortages(leftover("#blue", 100)) == []
}

test "a leftover's colorant counts against the share, along with what's fresh" {
  needs = Needs { ..leftover("#blue", 100), fresh: amounts_of([("cobalt", 6)]) }
  expect new_books().shortages(needs)
    == [Shortage { material: :ingredient("cobalt"), limit: :share, needed: 11, available: 10 }]
}

test "a leftover gives no more than it holds" {
  expect new_books().shortages(leftover("#blue", 100.1)).map(short => short.available) == [100]
  expect new_books().shortages(leftover("#gone", 1)).map(short => short.available) == [0]
}

test "a leftover is charged to its user, and takes nothing from the jars" {
  var books = new_books()
  scooped = books.charge(leftover("#blue", 40))
  expect books.used == amounts_of([("cobalt", 2), ("frit", 38)]) and scooped["#blue"] == books.used
  expect books.shelf["#blue"] == amounts_of([("cobalt", 3), ("frit", 57)])
  expect books.drawn.is_empty()
}
