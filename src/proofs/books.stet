// Lemmas for the claims in books.stet.
part of books

// The part of `cost` that comes from the leftovers that are `done`.
spec fn in_scoops(
  sheets: [List<Line>],
  shelf: Map<Text, Amounts>,
  done: Map<Text, Amounts>,
  name: Text,
) -> Int {
  shelf.entry_list().sum(entry => if done.has(entry.key) {
    entry.value.in_portion(called_for(sheets, :leftover(entry.key)), name)
  } else {
    0
  })
}

proof fn one_more_scoop(
  sheets: [List<Line>],
  shelf: Map<Text, Amounts>,
  before: Map<Text, Amounts>,
  after: Map<Text, Amounts>,
  id: Text,
  name: Text,
) {
  require shelf.has(id), not before.has(id)
  require every other: Text { after.has(other) == (before.has(other) or other == id) }
  claim in_scoops(sheets, shelf, after, name)
    == in_scoops(sheets, shelf, before, name)
      + shelf[id].in_portion(called_for(sheets, :leftover(id)), name)

  if shelf.entry_list().find_where(entry => entry.key == id) is some(at) {
    sum_differs_at(
      shelf.entry_list(),
      at,
      entry => if before.has(entry.key) {
        entry.value.in_portion(called_for(sheets, :leftover(entry.key)), name)
      } else {
        0
      },
      entry => if after.has(entry.key) {
        entry.value.in_portion(called_for(sheets, :leftover(entry.key)), name)
      } else {
        0
      },
    )
  }
}

proof fn all_scooped(
  sheets: [List<Line>],
  shelf: Map<Text, Amounts>,
  done: Map<Text, Amounts>,
  name: Text,
) {
  require every id: Text { done.has(id) or called_for(sheets, :leftover(id)) == 0 }
  claim called_for(sheets, :ingredient(name)) + in_scoops(sheets, shelf, done, name)
    == cost(sheets, shelf, name)

  prove every entry in shelf.entry_list() { entry.value.in_portion(0, name) == 0 } by {
    amounts.an_empty_portion_has_nothing(entry.value, name)
  }
}

proof fn an_empty_shelf_has_nothing(shelf: Map<Text, Amounts>, name: Text) {
  require every id: Text { held(shelf, id) == 0 }
  claim shelved(shelf, name) == 0

  prove every id, leftover in shelf { leftover.of(name) == 0 } by { prove held(shelf, id) == 0 }
}

proof fn gave_nothing(before: Map<Text, Amounts>, after: Map<Text, Amounts>, id: Text) {
  require identical(before.get(id), after.get(id))
  claim gave(before, after, id, 0)

  if before.get(id) is some(leftover) {
    prove every name: Text { leftover.in_portion(0, name) == 0 } by {
      amounts.an_empty_portion_has_nothing(leftover, name)
    }
  }
}
