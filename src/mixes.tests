// Helpers for tests that need a mix.
import ./mix { Mix, Portion }

// A name that starts with # is a leftover's id.
pub fn mix_of(lines: [(Str, Int)]) -> Mix {
  mix.blend(lines.map(((name, parts)) => Portion {
    mix: Mix.only(if name.starts_with("#") { :leftover(name) } else { :ingredient(name) }),
    parts,
  }))
}
