// Lemmas for the claims in plan.stet.
part of plan

proof fn smaller_is_affordable(
  cups: Method,
  small: Steps,
  large: Steps,
  scale: Scale,
  funds: Books,
) {
  require small <= large
  claim if is_affordable(cups, large, scale, funds) { is_affordable(cups, small, scale, funds) }

  if fits(cups, large, scale) {
    prove every material: Material {
      0
        <= books.called_for(sheets_for(cups, small, scale), material)
        <= books.called_for(sheets_for(cups, large, scale), material)
    } by {
      match cups {
        :weighed(mixes) => {
          prove every cup in mixes {
            0
              <= sheet.weight_of(sheet.sheet_for(cup, small, scale), material)
              <= sheet.weight_of(sheet.sheet_for(cup, large, scale), material)
          } by {
            sheet.a_larger_cup_never_needs_less(cup, small, large, scale, material)
          }
        }
        :poured(row) => pour.a_larger_row_never_needs_less(row, small, large, scale, material)
      }
    }

    books.less_is_affordable(funds, sheets_for(cups, small, scale), sheets_for(cups, large, scale))
  }
}

// Of this size and any other, the larger is no harder to weigh and the smaller is no heavier.
proof fn sizes_are_ordered(cups: Method, steps: Steps, scale: Scale) {
  claim every size in 0..=steps { is_ordered(cups, size, steps, scale) } by {
    two_are_ordered(cups, size, steps, scale)
  }

  claim every size in steps..=max_steps { is_ordered(cups, steps, size, scale) } by {
    // The larger sizes follow from the same lemma, the other way around.
    two_are_ordered(cups, steps, size, scale)
  }
}

proof fn two_are_ordered(cups: Method, small: Int, large: Int, scale: Scale) {
  require 0 <= small <= large
  claim is_ordered(cups, small, large, scale)

  // A poured row is weighed by the bucket, and neither one shrinks as the cups grow.
  if cups is :poured(row) { pour.buckets_grow(row, small, large) }
}

spec fn is_ordered(cups: Method, small: Int, large: Int, scale: Scale) -> Bool {
  (are_weighable(cups, large, scale) or not are_weighable(cups, small, scale))
    and (fits(cups, small, scale) or not fits(cups, large, scale))
}
