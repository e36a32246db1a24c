// What an order costs a student, and whether they can pay for it.
import json { Json }
import ./amounts { Amounts }
import ./mix { Material }
import ./scale { Grams }
import ./sheet { Line }
import ./supply { Supply }

// Everything that one student's order draws on.
pub data Books {
  supply: Supply,
  used: Amounts,              // what the student has been charged
  drawn: Amounts,             // what the whole class has taken from the supply
  shelf: Map<Text, Amounts>,  // what's in each leftover, by its id
}

// An order's sheets, added up.
pub data Needs { fresh: Amounts = Amounts(), leftovers: Map<Text, Grams> = Map() }

pub fn needs_of(sheets: [List<Line>]) -> Needs {
  var needs = Needs {}
  for lines in sheets {
    for line in lines {
      match line.material {
        :ingredient(name) => needs.fresh.add(name, line.grams)
        :leftover(id) => needs.leftovers.get_or_insert(id, 0) += line.grams
      }
    }
  }

  needs
}

// Charges the student, whether or not they can afford it, so ask for `shortages` first. Returns
// what came out of each leftover.
pub fn Books.charge(edit self, needs: Needs) -> Map<Text, Amounts> {
  claim every name: Text {
    @drawn.of(name) == (old @drawn).of(name) + needs.fresh.of(name)
  }

  // The student pays for just what leaves the supply and the shelf.
  claim every name: Text {
    @used.of(name).units - (old @used).of(name).units
      == needs.fresh.of(name).units + shelved(old @shelf, name) - shelved(@shelf, name)
  }

  var scooped = Map<Text, Amounts>()
  for id, grams in needs.leftovers {
    invariant every name: Text {
      @used.of(name).units + shelved(@shelf, name)
        == (old @used).of(name).units + shelved(old @shelf, name)
    }

    edit leftover = @shelf.get(id) else panic("a missing leftover is a shortage")

    // allow(slow-guard): the scoop itself visits each ingredient anyway.
    taken = leftover.scoop(grams)
    @used.add_all(taken)
    scooped[id] = taken
  }

  @used.add_all(needs.fresh)
  @drawn.add_all(needs.fresh)
  scooped
}

// Charges for these sheets, and returns the raw ingredients that end up in each one's cup.
pub fn Books.fill(edit self, sheets: [List<Line>]) -> List<Amounts> {
  var scooped = @charge(needs_of(sheets)), cups = List<Amounts>()
  for lines in sheets {
    var cup = Amounts()
    for line in lines {
      match line.material {
        :ingredient(name) => cup.add(name, line.grams)
        // allow(slow-guard): the scoop itself visits each ingredient anyway.
        :leftover(id) => cup.add_all(scooped[id].scoop(line.grams))
      }
    }

    cups.push(cup)
  }

  cups
}

// What `charge` would take from the student's share of each rationed ingredient.
pub fn Books.price(self, needs: Needs) -> Map<Text, Grams> {
  var blank = Books { ..self, used: Amounts() }
  _ = blank.charge(needs)
  var price = copy blank.used.grams
  price.retain((name, _) => not @supply.is_plentiful(name))
  price
}

spec fn shelved(shelf: Map<Text, Amounts>, ingredient: Str) -> Int {
  shelf.values().sum(leftover => leftover.of(ingredient).units)
}

// What ran out: the student's share, the class's jar, or a leftover on the shelf.
pub type Limit = share | jar | shelf
pub data Shortage is Json { material: Material, limit: Limit, needed: Grams, available: Grams }

pub fn Books.shortages(self, needs: Needs) -> List<Shortage> {
  var found = List<Shortage>(), cost = copy needs.fresh
  for id, needed in needs.leftovers {
    // A leftover that was used up or thrown out holds nothing.
    leftover = @shelf.get(id) else Amounts()
    if needed > leftover.total() {
      found.push(Shortage {
        material: :leftover(id),
        limit: :shelf,
        needed,
        available: leftover.total(),
      })
    } else {
      cost.add_all(leftover.portion(needed))
    }
  }

  found
    + @short_of(:share, cost, name => @supply.share(name) - @used.of(name))
    + @short_of(:jar, needs.fresh, name => @supply.jar(name) - @drawn.of(name))
}

fn Books.short_of(
  self,
  limit: Limit,
  wanted: Amounts,
  left_of: fn(Str) -> Grams,
) -> List<Shortage> {
  var found = List<Shortage>()
  for name, needed in wanted.grams {
    // The teacher may have dropped an ingredient from the supply after some was used.
    available = max(left_of(name), 0)
    if needed > available and not @supply.is_plentiful(name) {
      found.push(Shortage { material: :ingredient(name), limit, needed, available })
    }
  }

  found
}
