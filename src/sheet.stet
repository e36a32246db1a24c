// Weighing sheets: how much of each material goes into one cup or bucket.
part proofs/sheet

import big { Nat }
import json { Json }
import ./apportion
import ./mix { Material, Mix }
import ./rounding
import ./scale { Grams, Scale, Steps, max_steps }

pub data Line is Json { material: Material, grams: Grams }

// The sheet for a vessel that weighs `steps`. It can only be followed if nothing is `too_little`.
pub fn weigh(mix: Mix, steps: Steps, scale: Scale) -> List<Line> {
  claim result.size == mix.materials.size
  claim every at, line in result { line.material == mix.materials[at] }
  claim result.sum(line => line.grams.units) == steps * scale.step.units
  claim every line in result { line.grams >= 0 and line.grams.units % scale.step.units == 0 }
  claim if is_weighable(mix, steps, scale) {
    every line in result { line.grams >= scale.minimum }
  }

  claim identical(result, sheet_for(mix, steps, scale))

  // The first line is within half a step of the recipe, and each later one may drift a half more.
  claim every at, line in result {
    rounding.is_within(
      at + 1,
      line.grams.units / scale.step.units,
      steps,
      mix.parts[at].value(),
      mix.all_parts(),
    )
  }

  shares = apportion.split(steps, mix.parts)
  prove if is_weighable(mix, steps, scale) {
    every at in 0..shares.size { shares[at] >= scale.minimum_steps() }
  } by {
    prove every at in 0..shares.size { shares[at] >= scale.minimum_steps() } by {
      rounding.keeps_the_minimum(steps, apportion.values(mix.parts), scale.minimum_steps(), at)
    }
  }

  prove every at, share in shares {
    rounding.is_within(at + 1, share, steps, mix.parts[at].value(), mix.all_parts())
  } by {
    rounding.stays_close(steps, apportion.values(mix.parts), at)
  }

  var lines = List<Line>()
  for at, share in shares {
    invariant lines.sum(line => line.grams.units) == shares[..at].sum() * scale.step.units

    lines.push(Line { material: mix.materials[at], grams: scale.step * share })
  }

  lines
}

// The sheet that the rounding rule gives.
pub spec fn sheet_for(mix: Mix, steps: Steps, scale: Scale) -> List<Line> {
  range_list(0, mix.parts.size).map(at => Line {
    material: mix.materials[at],
    grams: Grams.units(milligrams_at(mix, steps, scale, at)),
  })
}

spec fn milligrams_at(mix: Mix, steps: Steps, scale: Scale, at: Int) -> Int {
  require 0 <= at < mix.parts.size
  claim 0 <= result <= max_steps * scale.step.units

  proof rounding.never_more_than_the_whole(steps, apportion.values(mix.parts), at)

  scale.step.units * rounding.share_at(steps, apportion.values(mix.parts), at)
}

// Every material's exact weight is at least the scale's minimum.
pub spec fn is_weighable(mix: Mix, steps: Int, scale: Scale) -> Bool {
  every part in mix.parts {
    steps * part.value() >= scale.minimum.units / scale.step.units * mix.all_parts()
  }
}

// This goes by exact weights. By rounded ones, a trace of colorant could be doubled to fit.
pub fn too_little(mix: Mix, steps: Steps, scale: Scale) -> List<Material> {
  claim result.is_empty() == is_weighable(mix, steps, scale)

  least = mix.total().mul(Nat.from_u64(u64(scale.minimum_steps())))
  var found = List<Material>()
  for at, part in mix.parts {
    if part.mul(Nat.from_u64(u64(steps))).compare(least) < 0 { found.push(mix.materials[at]) }
  }

  found
}

// Each group of two or more sheets that have the same lines in any order, counting from 1. The
// groups go by their first sheet.
pub fn alike(sheets: [List<Line>]) -> List<List<Int>> {
  glazes = sheets.map(lines => Set.of(lines))
  numbers = List.filled_by(sheets.size, at => at + 1)
  groups = numbers.group_by(number => glazes.find(glazes[number - 1]))
  groups.values().filter(group => group.size > 1)
}

// The sheet adds up to this much, and has only weights that the scale can show and can weigh.
pub spec fn can_follow(lines: [Line], milligrams: Int, scale: Scale) -> Bool {
  weight(lines) == milligrams and every line in lines {
    line.grams >= scale.minimum and line.grams.units % scale.step.units == 0
  }
}

// The milligrams on a sheet.
pub spec fn weight(lines: [Line]) -> Int { lines.sum(line => line.grams.units) }

// The milligrams of one material on a sheet.
pub spec fn weight_of(lines: [Line], material: Material) -> Int {
  lines.sum(line => if line.material == material { line.grams.units } else { 0 })
}
