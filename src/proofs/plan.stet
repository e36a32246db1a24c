// Lemmas for the claims in plan.stet.
part of plan

proof fn smaller_is_affordable(
  method: Method,
  small: Steps,
  large: Steps,
  scale: Scale,
  funds: Books,
) {
  require small <= large
  claim if is_affordable(method, large, scale, funds) { is_affordable(method, small, scale, funds) }

  if fits(method, large, scale) {
    prove every material: Material {
      0
        <= books.called_for(sheets_for(method, small, scale), material)
        <= books.called_for(sheets_for(method, large, scale), material)
    } by {
      match method {
        :weighed(mixes) => {
          prove every cup in mixes {
            0
              <= sheet.weight_of(sheet.sheet_for(cup, small, scale), material)
              <= sheet.weight_of(sheet.sheet_for(cup, large, scale), material)
          } by {
            sheet.a_larger_vessel_never_needs_less(cup, small, large, scale, material)
          }
        }
        :poured(row) => pour.a_larger_row_never_needs_less(row, small, large, scale, material)
      }
    }

    books.less_is_affordable(
      funds,
      sheets_for(method, small, scale),
      sheets_for(method, large, scale),
    )
  }
}

// Of this size and any other, the larger is no harder to weigh and the smaller is no heavier.
proof fn sizes_are_ordered(method: Method, steps: Steps, scale: Scale) {
  claim every size in 0..=steps { is_ordered(method, size, steps, scale) } by {
    two_are_ordered(method, size, steps, scale)
  }

  claim every size in steps..=max_steps { is_ordered(method, steps, size, scale) } by {
    // The larger sizes follow from the same lemma, the other way around.
    two_are_ordered(method, steps, size, scale)
  }
}

proof fn two_are_ordered(method: Method, small: Int, large: Int, scale: Scale) {
  require 0 <= small <= large
  claim is_ordered(method, small, large, scale)

  // A poured row is weighed by the bucket, and neither one shrinks as the cups grow.
  if method is :poured(row) { pour.buckets_grow(row, small, large) }
}

spec fn is_ordered(method: Method, small: Int, large: Int, scale: Scale) -> Bool {
  (are_weighable(method, large, scale) or not are_weighable(method, small, scale))
    and (fits(method, small, scale) or not fits(method, large, scale))
}
