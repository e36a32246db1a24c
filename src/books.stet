// What an order costs a student, and whether they can pay for it.
part proofs/books

import json { Json }
import ./amounts { Amounts }
import ./mix { Material }
import ./scale { Grams }
import ./sheet { Line }
import ./supply { Supply }

// Everything that one student's order draws on.
pub data Books {
  supply: Supply,
  used: Amounts,              // what the student has been charged, less their credits
  credited: Amounts,          // what those credits came to
  drawn: Amounts,             // what the whole class has taken from the supply
  spare: Amounts,             // what the jars have beyond all that's held, before the order
  shelf: Map<Text, Amounts>,  // what's in each leftover, by its id
}

// The milligrams of a material that these sheets call for.
pub spec fn called_for(sheets: [List<Line>], material: Material) -> Int {
  sheets.sum(lines => sheet.weight_of(lines, material))
}

// The milligrams of an ingredient that these sheets take, fresh or inside a leftover.
pub spec fn cost(sheets: [List<Line>], shelf: Map<Text, Amounts>, name: Text) -> Int {
  called_for(sheets, :ingredient(name))
    + shelf.entry_list().sum(entry => in_scoop(sheets, entry, name))
}

spec fn in_scoop(sheets: [List<Line>], leftover: MapEntry<Text, Amounts>, name: Text) -> Int {
  leftover.value.in_portion(called_for(sheets, :leftover(leftover.key)), name)
}

// An order's sheets, added up.
data Needs { fresh: Amounts = Amounts(), leftovers: Map<Text, Grams> = Map() }

spec fn Needs.of(self, material: Material) -> Int {
  match material {
    :ingredient(name) => @fresh.of(name).units
    :leftover(id) => (@leftovers.get(id) else 0).units
    :bucket(_) => 0
  }
}

fn needs_of(sheets: [List<Line>]) -> Needs {
  claim every name: Text {
    result.fresh.of(name).units == called_for(sheets, :ingredient(name))
  }

  claim every id: Text {
    (result.leftovers.get(id) else 0).units == called_for(sheets, :leftover(id))
  }

  var needs = Needs {}
  for done, lines in sheets {
    for at, line in lines {
      invariant every material: Material {
        needs.of(material)
          == called_for(sheets[..done], material) + sheet.weight_of(lines[..at], material)
      }

      match line.material {
        :ingredient(name) => needs.fresh.add(name, line.grams)
        :leftover(id) => needs.leftovers.get_or_insert(id, 0) += line.grams
        :bucket(_) => panic("a pour is paid for by its bucket's sheet")
      }
    }
  }

  needs
}

// Charges the student, whether or not they can afford it, so ask for `shortages` first. Returns
// what came out of each leftover.
fn Books.charge(edit self, sheets: [List<Line>]) -> Map<Text, Amounts> {
  claim every name: Text {
    @drawn.of(name).units == (old @drawn).of(name).units + called_for(sheets, :ingredient(name))
  }

  // The student pays for just what leaves the supply and the shelf.
  claim every name: Text {
    @used.of(name).units - (old @used).of(name).units
      == called_for(sheets, :ingredient(name)) + shelved(old @shelf, name) - shelved(@shelf, name)
  }

  claim every name: Text {
    @used.of(name).units == (old @used).of(name).units + cost(sheets, old @shelf, name)
  }

  claim every name: Text {
    called_for(sheets, :ingredient(name)) + shelved(result, name) == cost(sheets, old @shelf, name)
  }

  claim every id: Text {
    leftover_weight(result, id) == called_for(sheets, :leftover(id))
  }

  claim every id: Text {
    gave(old @shelf, @shelf, id, called_for(sheets, :leftover(id)))
  }

  needs = needs_of(sheets)
  var scooped = Map<Text, Amounts>()
  spec var done = SpecSet<Text>()
  for id, grams in needs.leftovers {
    invariant every name: Text {
      @used.of(name).units + shelved(@shelf, name)
        == (old @used).of(name).units + shelved(old @shelf, name)
    }

    invariant every name: Text {
      @used.of(name).units == (old @used).of(name).units + shelved(scooped, name)
    }

    invariant every other: Text {
      done.has(other) == (needs.leftovers.has(other) and not _rest.has(other))
        and scooped.has(other) == done.has(other)
    }

    invariant every other: Text {
      scooped.has(other) or identical(@shelf.get(other), (old @shelf).get(other))
    }

    invariant every other: Text {
      not scooped.has(other)
        or gave(old @shelf, @shelf, other, called_for(sheets, :leftover(other)))
    }

    invariant every other: Text {
      leftover_weight(scooped, other)
        == if scooped.has(other) { called_for(sheets, :leftover(other)) } else { 0 }
    }

    invariant every name: Text {
      shelved(scooped, name) == in_scoops(sheets, old @shelf, done, name)
    }

    edit leftover = @shelf.get(id) else panic("a missing leftover is a shortage")

    // allow(slow-guard): the scoop itself visits each ingredient anyway.
    taken = leftover.scoop(grams)
    @used.add_all(taken)
    scooped[id] = taken
    prove every name: Text {
      shelved(scooped, name) == in_scoops(sheets, old @shelf, done.with_key(id), name)
    } by {
      one_more_scoop(sheets, old @shelf, done, id, name)
    }

    spec done = done.with_key(id)
  }

  prove every id: Text {
    gave(old @shelf, @shelf, id, called_for(sheets, :leftover(id)))
  } by {
    if not scooped.has(id) { gave_nothing(old @shelf, @shelf, id) }
  }

  prove every name: Text {
    called_for(sheets, :ingredient(name)) + shelved(scooped, name) == cost(sheets, old @shelf, name)
  } by {
    all_scooped(sheets, old @shelf, done, name)
  }

  @used.add_all(needs.fresh)
  @drawn.add_all(needs.fresh)
  scooped
}

// Charges for these sheets, and returns the raw ingredients that end up in each one's vessel,
// which is a cup or a bucket.
pub fn Books.fill(edit self, sheets: [List<Line>]) -> List<Amounts> {
  claim every name: Text {
    @used.of(name).units == (old @used).of(name).units + cost(sheets, old @shelf, name)
  }

  claim every name: Text {
    @drawn.of(name).units == (old @drawn).of(name).units + called_for(sheets, :ingredient(name))
  }

  claim every id: Text {
    gave(old @shelf, @shelf, id, called_for(sheets, :leftover(id)))
  }

  // The student pays for just what leaves the supply and the shelf, and all of it is in the
  // vessels.
  claim every name: Text {
    @used.of(name).units - (old @used).of(name).units
      == called_for(sheets, :ingredient(name)) + shelved(old @shelf, name) - shelved(@shelf, name)
  }

  claim every name: Text {
    in_vessels(result, name) == @used.of(name).units - (old @used).of(name).units
  }

  // An order is never a credit, and one that can be paid for overdraws no share and no jar.
  claim every name: Text { @used.of(name) >= (old @used).of(name) }
  claim if (old self).can_pay(sheets) and (old self).is_within_limits() { @is_within_limits() }
  claim identical(@supply, old @supply)

  // Nor does it reach a classmate's share. A jar loses only its spare, and what it no longer holds
  // for this student.
  claim if (old self).can_pay(sheets) {
    every name, _ in @supply.jars {
      @drawn.of(name).units - (old @drawn).of(name).units
        <= (old @spare).of(name).units + (old self).own_hold(name) - @own_hold(name)
    }
  }

  claim result.size == sheets.size
    and every at, vessel in result { is_made_from(vessel, sheets[at]) }

  var scooped = @charge(sheets), vessels = List<Amounts>()
  spec charged = scooped
  for done, lines in sheets {
    invariant vessels.size == done
      and every i, vessel in vessels { is_made_from(vessel, sheets[i]) }
    invariant every id: Text {
      leftover_weight(scooped, id)
        == leftover_weight(charged, id) - called_for(sheets[..done], :leftover(id))
    }

    invariant every name: Text {
      in_vessels(vessels, name) + shelved(scooped, name)
        == called_for(sheets[..done], :ingredient(name)) + shelved(charged, name)
    }

    vessels.push(fill_vessel(lines, edit scooped))
  }

  prove every id: Text { leftover_weight(scooped, id) == 0 }
  prove every name: Text { shelved(scooped, name) == 0 } by {
    an_empty_shelf_has_nothing(scooped, name)
  }

  vessels
}

// Takes this sheet's part of what was `scooped` for the whole order.
fn fill_vessel(lines: [Line], edit scooped: Map<Text, Amounts>) -> Amounts {
  claim is_made_from(result, lines)
  claim every id: Text {
    leftover_weight(scooped, id)
      == leftover_weight(old scooped, id) - sheet.weight_of(lines, :leftover(id))
  }

  claim every name: Text {
    result.of(name).units + shelved(scooped, name)
      == sheet.weight_of(lines, :ingredient(name)) + shelved(old scooped, name)
  }

  var vessel = Amounts()
  for at, line in lines {
    invariant is_made_from(vessel, lines[..at])
    invariant every id: Text {
      leftover_weight(scooped, id)
        == leftover_weight(old scooped, id) - sheet.weight_of(lines[..at], :leftover(id))
    }

    invariant every name: Text {
      vessel.of(name).units + shelved(scooped, name)
        == sheet.weight_of(lines[..at], :ingredient(name)) + shelved(old scooped, name)
    }

    match line.material {
      :ingredient(name) => vessel.add(name, line.grams)
      // allow(slow-guard): the scoop itself visits each ingredient anyway.
      :leftover(id) => vessel.add_all(scooped[id].scoop(line.grams))
      :bucket(_) => panic("a pour is paid for by its bucket's sheet")
    }
  }

  vessel
}

// The vessel weighs what its sheet does, and has all of that sheet's fresh ingredients.
spec fn is_made_from(vessel: Amounts, lines: [Line]) -> Bool {
  vessel.milligrams() == sheet.weight(lines) and every name: Text {
    vessel.of(name).units >= sheet.weight_of(lines, :ingredient(name))
  }
}

pub spec fn in_vessels(vessels: [Amounts], name: Text) -> Int {
  vessels.sum(vessel => vessel.of(name).units)
}

// Takes back the charge for sheets that were never mixed. They can't call for a leftover.
pub fn Books.refund(edit self, sheets: [List<Line>]) {
  claim every name: Text {
    @used.of(name).units == (old @used).of(name).units - cost(sheets, @shelf, name)
  }

  claim every name: Text {
    @drawn.of(name).units == (old @drawn).of(name).units - called_for(sheets, :ingredient(name))
  }

  // It isn't a credit, and it leaves the shelf alone.
  claim identical(self, Books { ..old self, used: @used, drawn: @drawn })

  // Nor does it reach a classmate's share. A jar gets back at least what it holds again for this
  // student.
  claim every name: Text {
    @own_hold(name) - (old self).own_hold(name)
      <= (old @drawn).of(name).units - @drawn.of(name).units
  }

  needs = needs_of(sheets)
  if not needs.leftovers.is_empty() { panic("a scoop can't go back in its leftover") }

  prove every name: Text {
    cost(sheets, @shelf, name) == called_for(sheets, :ingredient(name))
  } by {
    all_scooped(sheets, @shelf, SpecSet<Text>(), name)
  }

  @used.subtract(needs.fresh)
  @drawn.subtract(needs.fresh)
}

// What `fill` would take from the student's share of each rationed ingredient.
pub fn Books.price(self, sheets: [List<Line>]) -> Map<Text, Grams> {
  claim every name: Text {
    (result.get(name) else 0).units
      == if @supply.is_plentiful(name) { 0 } else { cost(sheets, @shelf, name) }
  }

  var blank = Books { ..self, used: Amounts() }
  _ = blank.charge(sheets)
  var price = copy blank.used.grams
  price.retain((name, _) => not @supply.is_plentiful(name))
  price
}

spec fn shelved(shelf: Map<Text, Amounts>, ingredient: Str) -> Int {
  shelf.values().sum(leftover => leftover.of(ingredient).units)
}

// The milligrams in a leftover. One that was used up or thrown out holds nothing.
spec fn leftover_weight(shelf: Map<Text, Amounts>, id: Text) -> Int {
  if shelf.get(id) is some(leftover) { leftover.milligrams() } else { 0 }
}

// The leftover has lost a portion of this many milligrams, and nothing else.
spec fn gave(
  before: Map<Text, Amounts>,
  after: Map<Text, Amounts>,
  id: Text,
  milligrams: Int,
) -> Bool {
  was = before.get(id) else return milligrams == 0 and not after.has(id)
  now = after.get(id) else return false
  now.milligrams() == was.milligrams() - milligrams and every name: Text {
    now.of(name).units == was.of(name).units - was.in_portion(milligrams, name)
  }
}

// What ran out: the student's share, the class's jar, a leftover on the shelf, or the part of the
// jar that isn't held for classmates.
pub type Limit = share | jar | shelf | held
pub data Shortage is Json { material: Material, limit: Limit, needed: Grams, available: Grams }

// The shelf has the leftovers that these sheets take, and the student may have each ingredient.
pub spec fn Books.can_pay(self, sheets: [List<Line>]) -> Bool {
  every id: Text { called_for(sheets, :leftover(id)) <= @usable(id) } and every name: Text {
    @can_take(name, cost(sheets, @shelf, name), called_for(sheets, :ingredient(name)))
  }
}

// The share covers `all` of these milligrams. Those that are `fresh` are in the jar, and are held
// for the student or spare.
spec fn Books.can_take(self, name: Str, all: Int, fresh: Int) -> Bool {
  @supply.is_plentiful(name)
    or (has_room(all, @used.of(name), @supply.share(name))
      and has_room(fresh, @drawn.of(name), @supply.jar(name))
      and fresh <= @own_hold(name) + @spare.of(name).units)
}

// The milligrams that a jar holds for the student: their share, less all that their orders took.
spec fn Books.own_hold(self, name: Str) -> Int {
  max(@supply.share(name).units - @used.of(name).units - @credited.of(name).units, 0)
}

// The milligrams that may be taken from a leftover. That's none if it has anything that the term
// doesn't list, even so little that a scoop of it would round to nothing.
spec fn Books.usable(self, id: Text) -> Int {
  leftover = @shelf.get(id) else return 0
  if every name, _ in leftover.grams { @supply.stocks(name) } { leftover.milligrams() } else { 0 }
}

spec fn Books.is_within_limits(self) -> Bool {
  every name, jar in @supply.jars {
    @used.of(name) <= @supply.share(name) and @drawn.of(name) <= jar
  }
}

spec fn has_room(milligrams: Int, taken: Grams, limit: Grams) -> Bool {
  milligrams == 0 or taken.units + milligrams <= limit.units
}

pub fn Books.shortages(self, sheets: [List<Line>]) -> List<Shortage> {
  claim result.is_empty() == @can_pay(sheets)
  claim every short in result { short.needed > short.available }

  needs = needs_of(sheets)
  var found = List<Shortage>(), wanted = copy needs.fresh
  spec var done = SpecSet<Text>()
  for id, needed in needs.leftovers {
    invariant every other: Text {
      done.has(other) == (needs.leftovers.has(other) and not _rest.has(other))
    }

    invariant found.is_empty() == every other: Text {
      not done.has(other) or called_for(sheets, :leftover(other)) <= @usable(other)
    }

    invariant every name: Text { needs.fresh.of(name) <= wanted.of(name) }
    invariant if found.is_empty() {
      every name: Text {
        wanted.of(name).units == needs.fresh.of(name).units + in_scoops(sheets, @shelf, done, name)
      }
    }

    // A leftover that was used up or thrown out holds nothing.
    leftover = @shelf.get(id) else Amounts()
    available = if @supply.stocks_all(leftover) { leftover.total() } else { 0 }
    prove needed.units == called_for(sheets, :leftover(id)) and available.units == @usable(id)
    if needed > available {
      found.push(Shortage { material: :leftover(id), limit: :shelf, needed, available })
    }

    // A leftover that runs short still counts against the share, for all that it has.
    wanted.add_all(leftover.portion(min(needed, leftover.total())))
    prove every name: Text {
      not found.is_empty()
        or wanted.of(name).units
          == needs.fresh.of(name).units + in_scoops(sheets, @shelf, done.with_key(id), name)
    } by {
      one_more_scoop(sheets, @shelf, done, id, name)
    }

    spec done = done.with_key(id)
  }

  prove every name: Text {
    needs.fresh.of(name).units + in_scoops(sheets, @shelf, done, name) == cost(sheets, @shelf, name)
  } by {
    all_scooped(sheets, @shelf, done, name)
  }

  found + @short_of_ingredients(wanted, needs.fresh)
}

// `fresh` is the part of what's `wanted` that isn't in leftovers.
fn Books.short_of_ingredients(self, wanted: Amounts, fresh: Amounts) -> List<Shortage> {
  proved require every name: Text { fresh.of(name) <= wanted.of(name) }
  claim result.is_empty()
    == every name: Text { @can_take(name, wanted.of(name).units, fresh.of(name).units) }
  claim every short in result { short.needed > short.available }

  @short_of(:share, wanted, name => @left_of_share(name))
    + @short_of(:jar, fresh, name => @left_in_jar(name))
    + @short_of(:held, fresh, name => @tighter_held_limit(name))
}

// The most that the student can weigh out of a jar now.
pub fn Books.most_fresh(self, name: Str) -> Grams {
  claim every milligrams: Int {
    if milligrams > 0 and not @supply.is_plentiful(name) {
      @can_take(name, milligrams, milligrams) == (milligrams <= result.units)
    }
  }

  min(min(@left_of_share(name), @left_in_jar(name)), @held_limit(name))
}

fn Books.left_of_share(self, name: Str) -> Grams { @supply.share(name) - @used.of(name) }

fn Books.left_in_jar(self, name: Str) -> Grams { @supply.jar(name) - @drawn.of(name) }

// What's held for the student, plus the spare.
fn Books.held_limit(self, name: Str) -> Grams {
  max(@left_of_share(name) - @credited.of(name), 0) + @spare.of(name)
}

// Returns none if the share or the jar allows no more, since their shortage says it already.
fn Books.tighter_held_limit(self, name: Str) -> Grams? {
  claim if @credited.of(name) == 0 { result is none }

  limit = @held_limit(name)
  if limit < @left_of_share(name) and limit < @left_in_jar(name) { limit } else { none }
}

fn Books.short_of(
  self,
  limit: Limit,
  wanted: Amounts,
  left_of: fn(Str) -> Grams?,
) -> List<Shortage> {
  claim result.is_empty() == every name, needed in wanted.grams {
    @supply.is_plentiful(name) or needed <= (left_of(name) else needed)
  }

  claim every short in result { short.needed > short.available }

  var found = List<Shortage>()
  for name, needed in wanted.grams {
    left = left_of(name) else continue

    // The teacher may have dropped an ingredient from the supply after some was used.
    available = max(left, 0)
    if needed > available and not @supply.is_plentiful(name) {
      found.push(Shortage { material: :ingredient(name), limit, needed, available })
    }
  }

  found
}
