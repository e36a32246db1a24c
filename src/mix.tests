import ./fixtures { mix_of }

test "a mix is in lowest terms, with its smallest part first and each material once" {
  found = mix_of([("silica", 30), ("cobalt", 2), ("silica", 20)])
  expect found.materials == [:ingredient("cobalt"), :ingredient("silica")]
  expect "{found.parts}" == "[1, 25]"
}

test "an inner recipe counts by its portion, whatever its own parts add up to" {
  base = mix_of([("frit", 2), ("silica", 1)])
  blue = blend([
    Portion { mix: base, parts: 100 },
    Portion { mix: mix_of([("cobalt", 1), ("silica", 1)]), parts: 4 },
  ])
  expect blue == mix_of([("frit", 200), ("silica", 106), ("cobalt", 6)])
}

test "a row starts and ends with its two recipes, and moves in equal steps" {
  (blue, green) = (mix_of([("cobalt", 1), ("frit", 9)]), mix_of([("copper", 1), ("frit", 4)]))
  row = line_blend(blue, green, 5)
  expect row.size == 5 and row[0] == blue and row[4] == green
  expect row[1] == mix_of([("cobalt", 75), ("copper", 50), ("frit", 875)])
  expect row[2] == mix_of([("cobalt", 5), ("copper", 10), ("frit", 85)])
}

test "a trace of an ingredient survives any depth of nesting" {
  var diluted = mix_of([("cobalt", 1)])
  for _ in 0..30 {
    diluted =
      blend([Portion { mix: diluted, parts: 1 }, Portion { mix: mix_of([("frit", 1)]), parts: 9 }])
  }

  expect diluted.parts[0] == Nat.from_u64(1) and diluted.total() == Nat.from_u64(10).pow(30)
}

type Raw = cobalt | copper | frit
type Count = Int where 1 <= it <= 1_000
type Nested = raw(Raw) | both(Nested, Count, Nested, Count)

fn expanded(recipe: Nested) -> Mix {
  match recipe {
    :raw(raw) => Mix.only(:ingredient(raw.name))
    :both(a, m, b, n) =>
      blend([Portion { mix: expanded(a), parts: m }, Portion { mix: expanded(b), parts: n }])
  }
}

fn fraction(recipe: Nested, wanted: Raw) -> F64 {
  match recipe {
    :raw(raw) => if raw == wanted { 1.0 } else { 0.0 }
    :both(a, m, b, n) => (fraction(a, wanted) * F64(m) + fraction(b, wanted) * F64(n)) / F64(m + n)
  }
}

test "expanding agrees with following one ingredient down through the recipes" (
  recipe: Nested,
  raw: Raw,
) {
  (found, expected) = (expanded(recipe), fraction(recipe, raw))
  if found.materials.find(:ingredient(raw.name)) is some(at) {
    actual = found.parts[at].to_integer().divide_to_float(found.total().to_integer())
    expect actual is some(value) and (value / expected - 1.0).abs() < 1e-12
  } else {
    expect expected == 0.0
  }
}
