// Lemmas for the claims in mix.stet.
part of mix

proof fn same_fraction(
  part: Int,
  whole: Int,
  sum: Int,
  scale: Int,
  parts: Int,
  over: Int,
  under: Int,
) {
  require scale * parts > 0, scale >= 0, under > 0
  require part * (scale * parts) == sum * whole, sum * under == scale * over
  claim under * parts > 0 and part * (under * parts) == over * whole
}

spec fn parts_in(sums: Map<Material, Nat>, material: Material) -> Int {
  if sums.get(material) is some(parts) { parts.value() } else { 0 }
}

spec fn total_in(sums: Map<Material, Nat>) -> Int {
  sums.entry_list().sum(entry => entry.value.value())
}

// Sorting the entries, and dividing them all by one number, changes no material's fraction.
proof fn keeps_proportions(
  parts: Map<Material, Nat>,
  entries: [MapEntry<Material, Nat>],
  lowest: Mix,
  divisor: Int,
) {
  require is_permutation(entries, parts.entry_list()),
    divisor > 0,
    is_divided(entries, lowest, divisor)
  claim every material: Material {
    lowest.has_fraction(material, parts_in(parts, material), total_in(parts))
  }

  claim every material in lowest.materials { lowest.materials.count_of(material) == 1 }

  divided_sums(entries, lowest, divisor, entries.size, lowest.materials[0])
  permutation_sum(entries, parts.entry_list(), entry => entry.value.value())
  prove lowest.all_parts() * divisor == total_in(parts) and lowest.all_parts() > 0
  prove every material: Material {
    lowest.parts_of(material) * divisor == parts_in(parts, material)
  } by {
    divided_sums(entries, lowest, divisor, entries.size, material)
    permutation_sum(entries, parts.entry_list(), entry => if entry.key == material {
      entry.value.value()
    } else {
      0
    })

    only_entry(parts, material, parts.size)
  }

  prove every material in lowest.materials { lowest.materials.count_of(material) == 1 } by {
    divided_sums(entries, lowest, divisor, entries.size, material)
    permutation_sum(entries, parts.entry_list(), entry => if entry.key == material { 1 } else { 0 })
    only_entry(parts, material, parts.size)
  }
}

spec fn is_divided(entries: [MapEntry<Material, Nat>], lowest: Mix, divisor: Int) -> Bool {
  lowest.parts.size == entries.size and every at, entry in entries {
    lowest.materials[at] == entry.key and lowest.parts[at].value() * divisor == entry.value.value()
  }
}

proof fn divided_sums(
  entries: [MapEntry<Material, Nat>],
  lowest: Mix,
  divisor: Int,
  count: Int,
  material: Material,
) {
  require is_divided(entries, lowest, divisor), 0 <= count <= entries.size
  claim lowest.parts[..count].sum(part => part.value()) * divisor
    == entries[..count].sum(entry => entry.value.value())
  claim lowest.parts_among(count, material) * divisor
    == entries[..count].sum(entry => if entry.key == material { entry.value.value() } else { 0 })
  claim lowest.materials[..count].count_of(material)
    == entries[..count].sum(entry => if entry.key == material { 1 } else { 0 })

  if count > 0 { divided_sums(entries, lowest, divisor, count - 1, material) }
}

// A material is in at most one of a map's entries.
proof fn only_entry(parts: Map<Material, Nat>, material: Material, count: Int) {
  require 0 <= count <= parts.size

  spec seen = parts.entry_list()[..count]
  spec is_seen = any entry in seen { entry.key == material }
  claim seen.sum(entry => if entry.key == material { entry.value.value() } else { 0 })
    == if is_seen { parts_in(parts, material) } else { 0 }
  claim seen.sum(entry => if entry.key == material { 1 } else { 0 }) == if is_seen { 1 } else { 0 }

  if count > 0 { only_entry(parts, material, count - 1) }
}
