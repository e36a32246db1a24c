// Lemmas for the claims in books.stet.
part of books

// The part of `cost` that comes from the leftovers that are `done`.
spec fn in_scoops(
  sheets: [List<Line>],
  shelf: Map<Text, Amounts>,
  done: SpecSet<Text>,
  name: Text,
) -> Int {
  shelf.entry_list()
    .sum(entry => if done.has(entry.key) { in_scoop(sheets, entry, name) } else { 0 })
}

proof fn one_more_scoop(
  sheets: [List<Line>],
  shelf: Map<Text, Amounts>,
  done: SpecSet<Text>,
  id: Text,
  name: Text,
) {
  require not done.has(id)
  claim in_scoops(sheets, shelf, done.with_key(id), name)
    == in_scoops(sheets, shelf, done, name)
      + if shelf.get(id) is some(leftover) {
        leftover.in_portion(called_for(sheets, :leftover(id)), name)
      } else {
        0
      }
}

proof fn all_scooped(
  sheets: [List<Line>],
  shelf: Map<Text, Amounts>,
  done: SpecSet<Text>,
  name: Text,
) {
  require every id: Text { done.has(id) or called_for(sheets, :leftover(id)) == 0 }
  claim called_for(sheets, :ingredient(name)) + in_scoops(sheets, shelf, done, name)
    == cost(sheets, shelf, name)

  prove every entry in shelf.entry_list() { entry.value.in_portion(0, name) == 0 } by {
    amounts.an_empty_portion_has_nothing(entry.value, name)
  }
}

proof fn an_empty_shelf_has_nothing(shelf: Map<Text, Amounts>, name: Text) {
  require every id: Text { leftover_weight(shelf, id) == 0 }
  claim shelved(shelf, name) == 0

  prove every id, leftover in shelf { leftover.of(name) == 0 } by {
    prove leftover_weight(shelf, id) == 0
  }
}

proof fn gave_nothing(before: Map<Text, Amounts>, after: Map<Text, Amounts>, id: Text) {
  require identical(before.get(id), after.get(id))
  claim gave(before, after, id, 0)

  if before.get(id) is some(leftover) {
    prove every name: Text { leftover.in_portion(0, name) == 0 } by {
      amounts.an_empty_portion_has_nothing(leftover, name)
    }
  }
}

// Sheets that call for no more of any material than ones that can be paid for can be paid for too.
pub proof fn less_is_affordable(books: Books, less: [List<Line>], more: [List<Line>]) {
  require every material: Material {
    0 <= called_for(less, material) <= called_for(more, material)
  }

  claim if books.can_pay(more) { books.can_pay(less) }

  prove every name: Text {
    0 <= cost(less, books.shelf, name) <= cost(more, books.shelf, name)
  } by {
    prove every entry in books.shelf.entry_list() {
      0 <= in_scoop(less, entry, name) <= in_scoop(more, entry, name)
    } by {
      amounts.a_larger_portion_never_has_less(
        entry.value,
        called_for(less, :leftover(entry.key)),
        called_for(more, :leftover(entry.key)),
        name,
      )
    }
  }
}
