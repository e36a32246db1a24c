// Lemmas for the claims in pour.stet.
part of pour

// The steps that the first `count` tiles take from the `from` bucket.
spec fn from_in_first(count: Int, last: Int, steps: Int) -> Int {
  if count <= 0 { return 0 }
  from_in_first(count - 1, last, steps) + from_in(count - 1, last, steps)
}

// The tiles from `at` to its mirror image take half of their weight from `from`, rounded up.
proof fn tiles_pair_up(at: Int, last: Int, steps: Int) {
  require 0 <= 2 * at <= last + 1, last > 0, steps >= 0
  claim from_in_first(last + 1 - at, last, steps) - from_in_first(at, last, steps)
    == ((last + 1 - 2 * at) * steps + 1) / 2
  decreases last - at

  if 2 * at < last { tiles_pair_up(at + 1, last, steps) }
}

pub proof fn buckets_grow(row: Row, small: Int, large: Int) {
  require 0 <= small <= large
  claim every end: End { 0 <= row.in_bucket(end, small) <= row.in_bucket(end, large) }
}

pub proof fn a_larger_row_never_needs_less(
  row: Row,
  small: Steps,
  large: Steps,
  scale: Scale,
  material: Material,
) {
  require small <= large, row.fits(large, scale)
  claim 0
    <= books.called_for(row.sheets_for(small, scale), material)
    <= books.called_for(row.sheets_for(large, scale), material)

  sheet.a_larger_vessel_never_needs_less(
    row.from,
    row.in_bucket(:from, small),
    row.in_bucket(:from, large),
    scale,
    material,
  )
  sheet.a_larger_vessel_never_needs_less(
    row.to,
    row.in_bucket(:to, small),
    row.in_bucket(:to, large),
    scale,
    material,
  )
}
