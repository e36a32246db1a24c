// What the search for the largest affordable order needs to know of a sheet.
part of sheet

pub proof fn a_larger_vessel_never_needs_less(
  mix: Mix,
  small: Steps,
  large: Steps,
  scale: Scale,
  material: Material,
) {
  require small <= large
  claim 0
    <= weight_of(sheet_for(mix, small, scale), material)
    <= weight_of(sheet_for(mix, large, scale), material)

  prove every at in 0..mix.parts.size {
    milligrams_at(mix, small, scale, at) <= milligrams_at(mix, large, scale, at)
  } by {
    rounding.a_larger_whole_never_gives_less(small, large, apportion.values(mix.parts), at)
  }
}
