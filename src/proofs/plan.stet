// Lemmas for the claims in plan.stet.
part of plan

proof fn smaller_is_affordable(
  cups: Method,
  small: Steps,
  large: Steps,
  scale: Scale,
  funds: Books,
) {
  require small <= large
  claim if is_affordable(cups, large, scale, funds) { is_affordable(cups, small, scale, funds) }

  prove every material: Material {
    0
      <= books.called_for(sheets_for(cups, small, scale), material)
      <= books.called_for(sheets_for(cups, large, scale), material)
  } by {
    prove every cup in cups.mixes() {
      0
        <= sheet.weight_of(sheet.sheet_for(cup, small, scale), material)
        <= sheet.weight_of(sheet.sheet_for(cup, large, scale), material)
    } by {
      sheet.a_larger_cup_never_needs_less(cup, small, large, scale, material)
    }
  }

  books.less_is_affordable(funds, sheets_for(cups, small, scale), sheets_for(cups, large, scale))
}
