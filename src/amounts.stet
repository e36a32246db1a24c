// Weights of raw ingredients, such as what's in a cup or what a student has been charged.
import server/store
import ./scale { Grams }

pub type Amounts { pub readonly grams: Map<Text, Grams> = Map() }
  claim every _, weight in @grams { weight > 0 }

pub Amounts is store.Row
pub Amounts is Equal

pub fn Amounts.new() -> Amounts { Amounts {} }

pub fn Amounts.of(self, ingredient: Str) -> Grams { @grams.get(ingredient) else 0 }

pub fn Amounts.total(self) -> Grams { Grams.units(@grams.values().sum(weight => weight.units)) }

pub spec fn Amounts.milligrams(self) -> Int { @grams.values().sum(weight => weight.units) }

pub fn Amounts.is_empty(self) -> Bool { @grams.is_empty() }

pub fn Amounts.add(edit self, ingredient: Str, weight: Grams) {
  require weight >= 0
  claim @milligrams() == (old self).milligrams() + weight.units
  claim every name: Text {
    @of(name) == (old self).of(name) + if name == ingredient { weight } else { 0 }
  }

  if weight > 0 { @grams[ingredient] = @of(ingredient) + weight }
}

pub fn Amounts.add_all(edit self, other: Amounts) {
  claim every name: Text { @of(name) == (old self).of(name) + other.of(name) }

  for ingredient, weight in other.grams { @add(ingredient, weight) }
}

pub fn Amounts.subtract(edit self, other: Amounts) {
  require other.grams.all((name, weight) => weight <= @of(name))
  claim every name: Text { @of(name) == (old self).of(name) - other.of(name) }

  for ingredient, weight in other.grams {
    left = @of(ingredient) - weight
    if left > 0 { @grams[ingredient] = left } else { _ = @grams.swap_remove(ingredient) }
  }
}

// What's in `weight` of this mixture, to the milligram. It rounds as `apportion.split` does, so a
// larger portion never has less of anything.
pub fn Amounts.portion(self, weight: Grams) -> Amounts {
  require 0 <= weight <= @total()
  claim result.milligrams() == weight.units
  claim every name: Text { 0 <= result.of(name) <= @of(name) }

  var portion = Amounts(), left = weight, pool = @total()
  for ingredient, held in @grams {
    invariant 0 <= left <= pool and portion.milligrams() + left.units == weight.units
    invariant pool.units == _rest.entry_list().sum(entry => entry.value.units)
    invariant every name: Text {
      portion.of(name) <= if _rest.has(name) { 0 } else { @of(name) }
    }

    share = Grams.units(nearest_share(left.units, held.units, pool.units))
    portion.add(ingredient, share)
    left -= share
    pool -= held
  }

  portion
}

fn nearest_share(wanted: Int, part: Int, pool: Int) -> Int {
  require 0 <= wanted <= pool, 0 < part <= pool
  claim 0 <= result <= part and 0 <= wanted - result <= pool - part

  wanted.mul_div(part, pool, :half_up) else never
}

// Takes `weight` of this mixture away, and returns what was in it.
pub fn Amounts.scoop(edit self, weight: Grams) -> Amounts {
  require 0 <= weight <= @total()
  claim result.milligrams() == weight.units
  claim every name: Text { result.of(name) + @of(name) == (old self).of(name) }

  taken = @portion(weight)
  @subtract(taken)
  taken
}
