import ./fixtures { amounts_of, blue_to_green, tenths }

fn weights(tiles: TileCount, steps: Steps) -> List<List<Grams>> {
  blue_to_green(tiles).pours(steps, tenths).map(lines => lines.map(line => line.grams))
}

test "the smaller pour is rounded, halves up, and a middle tile's is the first" {
  expect weights(5, 401) == [[40.1], [30.1, 10], [20.1, 20], [10, 30.1], [40.1]]
  expect weights(5, 402) == [[40.2], [30.1, 10.1], [20.1, 20.1], [10.1, 30.1], [40.2]]
  expect weights(4, 100) == [[10], [6.7, 3.3], [3.3, 6.7], [10]]
  expect weights(2, 5) == [[0.5], [0.5]]
}

test "a pour isn't rounded up to the minimum, and a trace within one is fine" {
  expect blue_to_green(5, extra: 500).too_little(19, tenths) == [:bucket(:from), :bucket(:to)]
  expect blue_to_green(5, extra: 500).too_little(20, tenths) == []
  expect blue_to_green(2, extra: 200).too_little(4, tenths)
    == [:bucket(:from), :bucket(:to), :ingredient("cobalt")]
}

test "a bucket's materials go by its own weight, with its pours rounded" {
  row = blue_to_green(3)
  expect row.buckets(333, tenths).from.grams == 50 and row.too_little(333, tenths) == []
  expect Row { ..row, to: row.from }.too_little(333, tenths) == [:ingredient("cobalt")]
}

test "a middle tile's odd step can make a bucket too heavy" {
  expect not blue_to_green(3, extra: 1).is_too_heavy(6_666_666, tenths)
  expect blue_to_green(3).is_too_heavy(6_666_667, tenths)
}

test "each pour is a scoop of what the earlier ones left" {
  from = amounts_of([("cobalt", 0.002), ("frit", 2.998)])
  filled = into_vessels(blue_to_green(4).pours(15, tenths), from, amounts_of([("silica", 3)]))
  expect filled.cups.map(cup => cup.of("cobalt")) == [0.001, 0.001, 0, 0]
  expect filled.buckets == InBuckets { from: Amounts(), to: Amounts() }
  expect filled.cups[2] == amounts_of([("frit", 0.5), ("silica", 1)])
}

test "the pours fill each cup, and leave the extra in each bucket" (
  tiles: TileCount,
  steps: u16,
  extra: u16,
) {
  row = blue_to_green(tiles, extra)
  buckets = row.buckets(steps, tenths)
  filled = into_vessels(
    row.pours(steps, tenths),
    amounts_of([("blue", buckets.from.grams)]),
    amounts_of([("green", buckets.to.grams)]),
  )
  expect filled.cups.map(cup => cup.total()) == List.filled(tiles, tenths.step * steps)
  expect End.all.all(end => filled.of(:bucket(end))?.total() == tenths.step * extra)
}
