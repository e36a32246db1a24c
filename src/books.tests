import ./fixtures { amounts_of, new_books }

// Each of these is one cup, of one material.
fn fresh(name: Str, grams: Grams) -> List<List<Line>> {
  [[Line { material: :ingredient(name), grams }]]
}

fn leftover(id: Str, grams: Grams) -> List<List<Line>> {
  [[Line { material: :leftover(id), grams }]]
}

test "a share can be spent to the last milligram" {
  books = Books { ..new_books(), used: amounts_of([("cobalt", 4)]) }
  expect books.shortages(fresh("cobalt", 6)) == []
  expect books.shortages(fresh("cobalt", 6.001))
    == [Shortage { material: :ingredient("cobalt"), limit: :share, needed: 6.001, available: 6 }]
}

test "what's plentiful never runs out, and there's none of what isn't stocked" {
  expect new_books().shortages(fresh("frit", 1_000_000)) == []
  expect new_books().shortages(fresh("tin", 0.1)).map(short => short.limit) == [:share, :jar]

  once_stocked = Books { ..new_books(), used: amounts_of([("tin", 3)]) }
  expect once_stocked.shortages(fresh("tin", 0.1)).map(short => short.available) == [0, 0]
}

test "an empty jar stops fresh colorant, but not what's in a leftover" {
  books = Books { ..new_books(), drawn: amounts_of([("cobalt", 40)]) }
  expect books.shortages(fresh("cobalt", 1)).map(short => short.limit) == [:jar]
  expect books.shortages(leftover("#blue", 100)) == []
}

test "a leftover's colorant counts against the share, along with what's fresh" {
  expect new_books().shortages(leftover("#blue", 100) + fresh("cobalt", 6))
    == [Shortage { material: :ingredient("cobalt"), limit: :share, needed: 11, available: 10 }]
}

// The student has ordered 8 g and been credited 6 g, so 8 g of the share is left and 2 g is held.
fn after_a_credit(spare: Grams, in_jar: Grams = 32) -> Books {
  Books {
    ..new_books(),
    used: amounts_of([("cobalt", 2)]),
    credited: amounts_of([("cobalt", 6)]),
    drawn: amounts_of([("cobalt", 40 - in_jar)]),
    spare: amounts_of([("cobalt", spare)]),
  }
}

test "fresh colorant stops at what's held plus the spare, and a leftover's doesn't" {
  books = after_a_credit(spare: 1)
  expect books.shortages(fresh("cobalt", 3) + leftover("#blue", 100)) == []
  expect books.shortages(fresh("cobalt", 3.001) + leftover("#blue", 50))
    == [Shortage { material: :ingredient("cobalt"), limit: :held, needed: 3.001, available: 3 }]
}

fn limits_hit(books: Books) -> List<Limit> {
  books.shortages(fresh("cobalt", 9)).map(short => short.limit)
}

test "what's held is listed only if it's less than both the share and the jar" {
  expect limits_hit(after_a_credit(spare: 5.999)) == [:share, :held]
  expect limits_hit(after_a_credit(spare: 6)) == [:share]
  expect limits_hit(after_a_credit(spare: 0, in_jar: 2.001)) == [:share, :jar, :held]
  expect limits_hit(after_a_credit(spare: 0, in_jar: 2)) == [:share, :jar]
}

test "the most that's fresh is the least of the share, the jar and what's held plus the spare" {
  expect after_a_credit(spare: 7).most_fresh("cobalt") == 8
  expect after_a_credit(spare: 0, in_jar: 1).most_fresh("cobalt") == 1
  expect after_a_credit(spare: 1).most_fresh("cobalt") == 3
}

test "a leftover gives no more than it holds" {
  expect new_books().shortages(leftover("#blue", 100.1)).map(short => short.available) == [100]
  expect new_books().shortages(leftover("#gone", 1)).map(short => short.available) == [0]
}

test "a leftover is charged to its user, and takes nothing from the jars" {
  var books = new_books()
  scooped = books.charge(leftover("#blue", 40))
  expect books.used == amounts_of([("cobalt", 2), ("frit", 38)]) and scooped["#blue"] == books.used
  expect books.shelf["#blue"] == amounts_of([("cobalt", 3), ("frit", 57)])
  expect books.drawn.is_empty()
}

test "a refund leaves the books as if its sheets had never been charged" {
  mistake = fresh("cobalt", 1.5) + fresh("frit", 98) + fresh("cobalt", 0.5)
  var books = after_a_credit(spare: 0), without = after_a_credit(spare: 0)
  _ = books.fill(mistake)
  _ = books.fill(leftover("#blue", 40))
  books.refund(mistake)

  _ = without.fill(leftover("#blue", 40))
  expect books == without
}

test "each cup of a row holds its own leftovers, in their proportions" {
  var books = new_books()
  books.shelf["#green"] = amounts_of([("copper", 10), ("frit", 90)])
  both: List<Line> = [
    Line { material: :leftover("#blue"), grams: 20 },
    Line { material: :leftover("#green"), grams: 20 },
  ]
  expect books.fill(leftover("#blue", 40) + [both] + leftover("#green", 40)) == [
    amounts_of([("cobalt", 2), ("frit", 38)]),
    amounts_of([("cobalt", 1), ("copper", 2), ("frit", 37)]),
    amounts_of([("copper", 4), ("frit", 36)]),
  ]
}

test "the cups that share a leftover each hold their proportion of it" (
  contents: [u16; 3],
  wanted: [u8; 4],
) {
  tub = amounts_of([
    ("cobalt", Grams.units(contents[0])),
    ("copper", Grams.units(contents[1])),
    ("frit", Grams.units(contents[2]) + 2),
  ])
  var books = Books { ..new_books(), shelf: Map.of_pairs([("#blue", tub)]) }
  total = tub.total().units
  for at, cup in books.fill(
    wanted.flat_map(milligrams => leftover("#blue", Grams.units(milligrams)))
  ) {
    // The order's scoop and each cup's so far may be off by half a milligram for each ingredient.
    for name, weight in tub.grams {
      expect 2 * (cup.of(name).units * total - wanted[at] * weight.units).abs()
        <= 3 * (at + 2) * total
    }
  }
}

// Up to 12.75 g of fresh cobalt, and up to 255 g of each leftover.
fn order_of(sizes: [u8; 3]) -> List<List<Line>> {
  fresh("cobalt", Grams.units(50 * Int(sizes[0])))
    + leftover("#blue", Grams(sizes[1]))
    + leftover("#green", Grams(sizes[2]))
}

test "a larger order is short of all that a smaller one is, and needs no less of it" (
  smaller: [u8; 3],
  added: [u8; 3],
) {
  var books = new_books()
  books.shelf["#green"] = amounts_of([("copper", 40), ("frit", 60)])
  larger = books.shortages(order_of(smaller) + order_of(added))
  for short in books.shortages(order_of(smaller)) {
    expect larger.any(
      other => other.needed >= short.needed and other == Shortage { ..short, needed: other.needed }
    )
  }
}
