// Sample values that other tests share: a scale, mixes, amounts and a student's books.
import ./amounts { Amounts }
import ./books { Books }
import ./mix { Mix, Portion }
import ./pour { Row, TileCount }
import ./scale { Grams, Scale, Steps }
import ./supply { Supply }

pub const tenths = Scale { step: 0.1, minimum: 0.5 }

// A name that starts with # is a leftover's id.
pub fn mix_of(lines: [(Str, Int)]) -> Mix {
  mix.blend(lines.map(((name, parts)) => Portion {
    mix: Mix.only(if name.starts_with("#") { :leftover(name) } else { :ingredient(name) }),
    parts,
  }))
}

// A row from 1% cobalt to 3% copper.
pub fn blue_to_green(tiles: TileCount, extra: Steps = 0) -> Row {
  Row {
    from: mix_of([("frit", 99), ("cobalt", 1)]),
    to: mix_of([("frit", 97), ("copper", 3)]),
    tiles,
    extra,
  }
}

pub fn amounts_of(lines: [(Str, Grams)]) -> Amounts {
  var found = Amounts()
  for (name, weight) in lines { found.add(name, weight) }
  found
}

// The student has 10 g of cobalt and 25 g of copper to spend.
pub fn new_books() -> Books {
  Books {
    supply: Supply {
      seats: 4,
      jars: Map.of_pairs([("cobalt", 40), ("copper", 100)]),
      plentiful: ["frit", "silica"],
    },
    used: Amounts(),
    credited: Amounts(),
    drawn: Amounts(),
    spare: Amounts(),
    shelf: Map.of_pairs([("#blue", amounts_of([("cobalt", 5), ("frit", 95)]))]),
  }
}
