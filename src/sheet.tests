import ./fixtures { mix_of, tenths }

test "thirds add up to the batch" {
  thirds = mix_of([("frit", 1), ("kaolin", 1), ("silica", 1)])
  expect weigh(thirds, 1_000, tenths).map(line => line.grams) == [33.3, 33.4, 33.3]
  expect weigh(thirds, 50, Scale { step: 2, minimum: 2 }).map(line => line.grams) == [34, 34, 32]
}

test "the colorant is rounded to the nearest step, and the bulk takes up the difference" {
  expect weigh(mix_of([("frit", 100), ("cobalt", 2)]), 2_500, tenths) == [
    Line { material: :ingredient("cobalt"), grams: 4.9 },
    Line { material: :ingredient("frit"), grams: 245.1 },
  ]
}

test "an ingredient isn't rounded up to the minimum" {
  blue = mix_of([("frit", 99), ("cobalt", 1)])
  expect too_little(blue, 500, tenths) == []
  expect too_little(blue, 499, tenths) == [:ingredient("cobalt")]
  expect too_little(blue, 5, tenths) == [:ingredient("cobalt"), :ingredient("frit")]
}

test "sheets are alike in any order, and needn't be neighbors" {
  (frit, kaolin) = (Material.ingredient("frit"), Material.ingredient("kaolin"))
  first: List<Line> = [Line { material: frit, grams: 1 }, Line { material: kaolin, grams: 2 }]
  swapped: List<Line> = [Line { material: kaolin, grams: 1 }, Line { material: frit, grams: 2 }]
  longer = first + [Line { material: :leftover("frit"), grams: 1 }]
  expect alike([first, swapped, longer, swapped, first.reversed()]) == [[1, 5], [2, 4]]
  expect alike([first, swapped, longer]).is_empty() and alike([]).is_empty()
}
