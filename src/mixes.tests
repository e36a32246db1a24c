// Helpers for tests that need a mix or a mixture.
import ./amounts { Amounts }
import ./mix { Mix, Portion }
import ./scale { Grams }

// A name that starts with # is a leftover's id.
pub fn mix_of(lines: [(Str, Int)]) -> Mix {
  mix.blend(lines.map(((name, parts)) => Portion {
    mix: Mix.only(if name.starts_with("#") { :leftover(name) } else { :ingredient(name) }),
    parts,
  }))
}

pub fn amounts_of(lines: [(Str, Grams)]) -> Amounts {
  var found = Amounts()
  for (name, weight) in lines { found.add(name, weight) }
  found
}
