import ./fixtures { amounts_of }

test "a scoop has each ingredient in proportion" {
  var cup = amounts_of([("cobalt", 2), ("frit", 98)])
  expect cup.scoop(25) == amounts_of([("cobalt", 0.5), ("frit", 24.5)])
  expect cup == amounts_of([("cobalt", 1.5), ("frit", 73.5)])
}

fn mixture(milligrams: [u8]) -> Amounts {
  var cup = Amounts()
  for at, weight in milligrams { cup.add("{at}", Grams.units(weight)) }
  cup
}

test "each scoop weighs what was asked, and together they're what the cup held" (
  contents: List<u8>,
  scoops: List<u8>,
) {
  var cup = mixture(contents), taken = Amounts()
  for milligrams in scoops {
    weight = min(Grams.units(milligrams), cup.total())
    scooped = cup.scoop(weight)
    expect scooped.total() == weight
    taken.add_all(scooped)
  }

  taken.add_all(cup.scoop(cup.total()))
  expect cup.is_empty() and taken == mixture(contents)
}

test "a larger portion never has less of anything" (contents: List<u8>, milligrams: u16) {
  cup = mixture(contents + [1])
  smaller = Grams.units(Int(milligrams) % cup.total().units)
  larger = cup.portion(smaller + 0.001)
  expect cup.portion(smaller).grams.all((name, weight) => weight <= larger.of(name))
}
