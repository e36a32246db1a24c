// Helpers for tests that need a mix, a mixture or a student's books.
import ./amounts { Amounts }
import ./books { Books }
import ./mix { Mix, Portion }
import ./scale { Grams }
import ./supply { Supply }

// A name that starts with # is a leftover's id.
pub fn mix_of(lines: [(Str, Int)]) -> Mix {
  mix.blend(lines.map(((name, parts)) => Portion {
    mix: Mix.only(if name.starts_with("#") { :leftover(name) } else { :ingredient(name) }),
    parts,
  }))
}

pub fn amounts_of(lines: [(Str, Grams)]) -> Amounts {
  var found = Amounts()
  for (name, weight) in lines { found.add(name, weight) }
  found
}

// The student has 10 g of cobalt and 25 g of copper to spend.
pub fn new_books() -> Books {
  Books {
    supply: Supply {
      seats: 4,
      jars: Map.of_pairs([("cobalt", 40), ("copper", 100)]),
      plentiful: ["frit", "silica"],
    },
    used: Amounts(),
    credited: Amounts(),
    drawn: Amounts(),
    spare: Amounts(),
    shelf: Map.of_pairs([("#blue", amounts_of([("cobalt", 5), ("frit", 95)]))]),
  }
}
