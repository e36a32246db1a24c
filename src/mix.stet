// A recipe with every recipe inside it expanded. The proportions are exact, so that a weighing
// sheet is rounded only once, however deeply the recipes were nested.
import big { Nat }
import json { Json }
import ./apportion

// Something to put on the scale: a raw ingredient by its name, or a leftover by its id.
pub type Material = ingredient(Text) | leftover(Text)
pub Material is Json

// The smallest parts come first, which is the order that `apportion.split` rounds best.
pub data Mix { materials: List<Material>, parts: List<Nat> }
  where materials.size == parts.size,
    parts.size > 0,
    parts.all(part => not part.is_zero()),
    every at in 1..parts.size { parts[at - 1].compare(parts[at]) <= 0 }

pub fn Mix.only(take material: Material) -> Mix {
  Mix { materials: [material], parts: [Nat.from_u64(1)] }
}

pub fn Mix.total(self) -> Nat { apportion.total(@parts) }

pub spec fn Mix.all_parts(self) -> Int { @parts.sum(part => part.value()) }

pub data Portion { mix: Mix, parts: Size }

// Mixes the portions by weight. One of 0 parts is left out, and at least one has to be larger.
pub fn blend(portions: [Portion]) -> Mix {
  present = portions.filter(portion => portion.parts > 0)

  // Each mix is scaled up to the same total, so that only its portion's parts decide its weight.
  var common_total = Nat.from_u64(1)
  for portion in present {
    common_total = least_common_multiple(common_total, portion.mix.total())
  }

  var sums = Map<Material, Nat>()
  for portion in present {
    factor = divide(common_total, portion.mix.total()).mul(Nat.from_u64(u64(portion.parts)))
    for at, material in portion.mix.materials {
      edit sum = sums.get_or_insert(material, Nat.zero())
      sum = sum.add(portion.mix.parts[at].mul(factor))
    }
  }

  in_lowest_terms(sums)
}

// A row of tiles that goes from all `first` to all `last` in equal steps.
pub fn line_blend(first: Mix, last: Mix, tiles: Size) -> List<Mix> {
  require tiles >= 2

  List.filled_by(tiles, at => blend([
    Portion { mix: copy first, parts: tiles - 1 - at },
    Portion { mix: copy last, parts: at },
  ]))
}

// Ties go by name, so the same proportions give the same sheet however the recipe was written.
fn in_lowest_terms(parts: Map<Material, Nat>) -> Mix {
  var divisor = Nat.zero(), entries = parts.entry_list()
  for _, part in parts { divisor = divisor.gcd(part) }

  entries.sort_by(entry => "{entry.key}")
  entries.sort_with((a, b) => a.value.compare(b.value) < 0)
  Mix {
    materials: entries.map(entry => entry.key),
    parts: entries.map(entry => divide(entry.value, divisor)),
  }
}

fn least_common_multiple(a: Nat, b: Nat) -> Nat { a.mul(divide(b, a.gcd(b))) }

fn divide(number: Nat, divisor: Nat) -> Nat {
  (number.div_rem(divisor) else panic("a mix's parts are never 0")).quotient
}
