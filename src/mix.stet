// A recipe with every recipe inside it expanded. The proportions are exact, so that a weighing
// sheet is rounded only once, however deeply the recipes were nested.
part proofs/mix

import big { Nat }
import json { Json }
import ./apportion

// One end of a row of tiles.
pub type End = from | to

// Something to put on the scale: a raw ingredient by its name, a leftover by its id, or a pour by
// its bucket. Only a poured tile's sheet has a bucket, and a recipe never does.
pub type Material = ingredient(Text) | leftover(Text) | bucket(End)
pub Material is Json

// The smallest parts come first, which is the order that `apportion.split` rounds best.
pub data Mix { materials: List<Material>, parts: List<Nat> }
  where materials.size == parts.size,
    parts.size > 0,
    parts.all(part => not part.is_zero()),
    every at in 1..parts.size { parts[at - 1].compare(parts[at]) <= 0 }

pub fn Mix.only(take material: Material) -> Mix {
  claim result.materials == [old material]

  Mix { materials: [material], parts: [Nat.from_u64(1)] }
}

pub fn Mix.total(self) -> Nat { apportion.total(@parts) }

pub spec fn Mix.all_parts(self) -> Int { @parts.sum(part => part.value()) }

pub spec fn Mix.parts_of(self, material: Material) -> Int { @parts_among(@parts.size, material) }

// The parts that a material has in the first `count` lines.
spec fn Mix.parts_among(self, count: Int, material: Material) -> Int {
  if not (0 < count <= @parts.size) { return 0 }
  @parts_among(count - 1, material)
    + if @materials[count - 1] == material { @parts[count - 1].value() } else { 0 }
}

// Whether the material is exactly `over` / `under` of this mix.
pub spec fn Mix.has_fraction(self, material: Material, over: Int, under: Int) -> Bool {
  under > 0 and @parts_of(material) * under == over * @all_parts()
}

pub data Portion { mix: Mix, parts: Size }

// Each material's fraction is the average of its fractions in the portions, weighted by their
// parts.
pub spec fn Mix.is_blend_of(self, portions: [Portion]) -> Bool {
  every material: Material {
    @has_fraction(
      material,
      brought(portions, material),
      common(portions) * portions.sum(portion => portion.parts),
    )
  }
}

// The parts of a material that some portions bring, as a fraction. Each brings its own parts, times
// the fraction of its mix that's this material. The denominator is `common(portions)`.
spec fn brought(portions: [Portion], material: Material) -> Int {
  last = portions.last() else return 0
  others = portions[..portions.size - 1]
  brought(others, material) * last.mix.all_parts()
    + last.parts * last.mix.parts_of(material) * common(others)
}

spec fn common(portions: [Portion]) -> Int {
  claim result > 0

  last = portions.last() else return 1
  common(portions[..portions.size - 1]) * last.mix.all_parts()
}

// Mixes the portions by weight. One of 0 parts is left out, and at least one has to be larger.
pub fn blend(portions: [Portion]) -> Mix {
  claim result.is_blend_of(portions)
  claim every material in result.materials { result.materials.count_of(material) == 1 }

  // Each mix is scaled up to the same total, so that only its portion's parts decide its weight.
  var common_total = Nat.from_u64(1)
  for portion in portions {
    if portion.parts > 0 {
      common_total = least_common_multiple(common_total, portion.mix.total())
    }
  }

  var sums = Map<Material, Nat>()
  for at, portion in portions {
    invariant total_in(sums) == common_total.value() * portions[..at].sum(each => each.parts)
    invariant every material: Material {
      parts_in(sums, material) * common(portions[..at])
        == common_total.value() * brought(portions[..at], material)
    }

    spec earlier = sums
    if portion.parts > 0 {
      factor = divide(common_total, portion.mix.total()).mul(Nat.from_u64(u64(portion.parts)))
      add_scaled(edit sums, portion.mix, factor)

      // The common total is a multiple of this mix's, so the factor is exact.
      prove factor.value() * portion.mix.all_parts() == common_total.value() * portion.parts
    }

    // So each material has grown by just what this portion brings.
    prove every material: Material {
      (parts_in(sums, material) - parts_in(earlier, material)) * portion.mix.all_parts()
        == common_total.value() * portion.parts * portion.mix.parts_of(material)
    }
  }

  blended = in_lowest_terms(sums)
  prove every material: Material {
    blended.has_fraction(
      material,
      brought(portions, material),
      common(portions) * portions.sum(portion => portion.parts),
    )
  } by {
    same_fraction(
      blended.parts_of(material),
      blended.all_parts(),
      parts_in(sums, material),
      common_total.value(),
      portions.sum(portion => portion.parts),
      brought(portions, material),
      common(portions),
    )
  }

  blended
}

fn add_scaled(edit sums: Map<Material, Nat>, mix: Mix, factor: Nat) {
  claim total_in(sums) == total_in(old sums) + factor.value() * mix.all_parts()
  claim every material: Material {
    parts_in(sums, material)
      == parts_in(old sums, material) + factor.value() * mix.parts_of(material)
  }

  for at, material in mix.materials {
    invariant total_in(sums)
      == total_in(old sums) + factor.value() * mix.parts[..at].sum(part => part.value())
    invariant every other: Material {
      parts_in(sums, other)
        == parts_in(old sums, other) + factor.value() * mix.parts_among(at, other)
    }

    edit sum = sums.get_or_insert(material, Nat.zero())
    sum = sum.add(mix.parts[at].mul(factor))
  }
}

// A row of tiles that goes from all `first` to all `last` in equal steps.
pub fn line_blend(first: Mix, last: Mix, tiles: Size) -> List<Mix> {
  require tiles >= 2
  claim result.size == tiles

  // Of each tile, `at` / (`tiles` - 1) is `last`, and the rest is `first`.
  claim every at, tile in result {
    every material: Material {
      tile.has_fraction(
        material,
        (tiles - 1 - at) * first.parts_of(material) * last.all_parts()
          + at * last.parts_of(material) * first.all_parts(),
        (tiles - 1) * first.all_parts() * last.all_parts(),
      )
    }
  }

  List.filled_by(tiles, at => blend([
    Portion { mix: copy first, parts: tiles - 1 - at },
    Portion { mix: copy last, parts: at },
  ]))
}

// Ties go by name, so the same proportions give the same sheet however the recipe was written.
fn in_lowest_terms(parts: Map<Material, Nat>) -> Mix {
  claim every material: Material {
    result.has_fraction(material, parts_in(parts, material), total_in(parts))
  }

  claim every material in result.materials { result.materials.count_of(material) == 1 }

  var divisor = Nat.zero(), entries = parts.entry_list()
  for _, part in parts { divisor = divisor.gcd(part) }

  entries.sort_by(entry => "{entry.key}")
  entries.sort_with((a, b) => a.value.compare(b.value) < 0)
  lowest = Mix {
    materials: entries.map(entry => entry.key),
    parts: entries.map(entry => divide(entry.value, divisor)),
  }

  proof keeps_proportions(parts, entries, lowest, divisor.value())
  lowest
}

fn least_common_multiple(a: Nat, b: Nat) -> Nat { a.mul(divide(b, a.gcd(b))) }

// Every divisor here comes from `Nat.gcd`, which isn't proved, so each division is checked.
fn divide(number: Nat, divisor: Nat) -> Nat {
  claim divisor.value() > 0 and result.value() * divisor.value() == number.value()

  division = number.div_rem(divisor) else panic("a mix's parts are never 0")
  if not division.remainder.is_zero() { panic("a common divisor leaves nothing over") }
  division.quotient
}
