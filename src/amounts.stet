// Weights of raw ingredients, such as what's in a cup or what a student has been charged.
import server/store
import ./rounding { left_at, pool_from, share_at }
import ./scale { Grams }

pub type Amounts { pub readonly grams: Map<Text, Grams> = Map() }
  claim every _, weight in @grams { weight > 0 }

pub Amounts is store.Row
pub Amounts is Equal

pub fn Amounts.new() -> Amounts { Amounts {} }

pub fn Amounts.of(self, ingredient: Str) -> Grams { @grams.get(ingredient) else 0 }

pub fn Amounts.total(self) -> Grams { Grams.units(@grams.values().sum(weight => weight.units)) }

pub spec fn Amounts.milligrams(self) -> Int { @grams.values().sum(weight => weight.units) }

pub fn Amounts.is_empty(self) -> Bool { @grams.is_empty() }

pub fn Amounts.add(edit self, ingredient: Str, weight: Grams) {
  require weight >= 0
  claim @milligrams() == (old self).milligrams() + weight.units
  claim every name: Text {
    @of(name) == (old self).of(name) + if name == ingredient { weight } else { 0 }
  }

  if weight > 0 { @grams[ingredient] = @of(ingredient) + weight }
}

pub fn Amounts.add_all(edit self, other: Amounts) {
  claim @milligrams() == (old self).milligrams() + other.milligrams()
  claim every name: Text { @of(name) == (old self).of(name) + other.of(name) }

  for ingredient, weight in other.grams { @add(ingredient, weight) }
}

pub fn Amounts.subtract(edit self, other: Amounts) {
  require other.grams.all((name, weight) => weight <= @of(name))
  claim @milligrams() == (old self).milligrams() - other.milligrams()
  claim every name: Text { @of(name) == (old self).of(name) - other.of(name) }

  for ingredient, weight in other.grams {
    invariant @milligrams() - _rest.entry_list().sum(entry => entry.value.units)
      == (old self).milligrams() - other.milligrams()
    invariant every name: Text {
      @of(name) == (old self).of(name) - if _rest.has(name) { 0 } else { other.of(name) }
    }

    left = @of(ingredient) - weight
    if left > 0 { @grams[ingredient] = left } else { _ = @grams.swap_remove(ingredient) }
  }
}

// What's in `weight` of this mixture, to the milligram.
pub fn Amounts.portion(self, weight: Grams) -> Amounts {
  require 0 <= weight <= @total()
  claim result.milligrams() == weight.units
  claim every name: Text { 0 <= result.of(name) <= @of(name) }
  claim every name: Text { result.of(name).units == @in_portion(weight.units, name) }

  // Each ingredient is in proportion, to within half a milligram for each one in the mixture.
  claim every name: Text {
    rounding.is_within(
      @grams.size,
      result.of(name).units,
      weight.units,
      @of(name).units,
      @milligrams(),
    )
  } by {
    a_portion_is_in_proportion(self, weight.units, name)
  }

  var portion = Amounts(), left = weight, pool = @total()
  spec var done = 0
  for ingredient, present in @grams {
    invariant 0 <= left <= pool and portion.milligrams() + left.units == weight.units
    invariant pool.units == _rest.entry_list().sum(entry => entry.value.units)
    invariant done == @grams.size - _rest.size()
    invariant pool.units == pool_from(@weights(), done)
      and left.units == left_at(weight.units, @weights(), done)
    invariant every name: Text {
      portion.of(name) <= if _rest.has(name) { 0 } else { @of(name) }
    }

    invariant every name: Text {
      portion.of(name).units == if _rest.has(name) { 0 } else { @in_portion(weight.units, name) }
    }

    share = Grams.units(nearest_share(left.units, present.units, pool.units))
    prove @place_of(ingredient) == some(done)
    prove share.units == share_at(weight.units, @weights(), done)
    portion.add(ingredient, share)
    left -= share
    pool -= present
    spec done += 1
  }

  portion
}

fn nearest_share(wanted: Int, part: Int, pool: Int) -> Int {
  require 0 <= wanted <= pool, 0 < part <= pool
  claim 0 <= result <= part and 0 <= wanted - result <= pool - part
  claim result == rounding.nearest(wanted, part, pool)

  wanted.mul_div(part, pool, :half_up) else never
}

// The milligrams of an ingredient that the rounding rule puts in a portion of this size.
pub spec fn Amounts.in_portion(self, milligrams: Int, ingredient: Str) -> Int {
  at = @place_of(ingredient) else return 0
  share_at(milligrams, @weights(), at)
}

spec fn Amounts.place_of(self, ingredient: Str) -> Int? {
  @grams.entry_list().find_where(entry => entry.key == ingredient)
}

spec fn Amounts.weights(self) -> [Int] { @grams.entry_list().map(entry => entry.value.units) }

// The search for the largest affordable order relies on this.
pub proof fn a_larger_portion_never_has_less(mixture: Amounts, small: Int, large: Int, name: Str) {
  require 0 <= small <= large
  claim 0 <= mixture.in_portion(small, name) <= mixture.in_portion(large, name)

  if mixture.place_of(name) is some(at) {
    rounding.a_larger_whole_never_gives_less(small, large, mixture.weights(), at)
  }
}

pub proof fn an_empty_portion_has_nothing(mixture: Amounts, name: Str) {
  claim mixture.in_portion(0, name) == 0

  if mixture.place_of(name) is some(at) { rounding.nothing_gives_nothing(mixture.weights(), at) }
}

proof fn a_portion_is_in_proportion(mixture: Amounts, milligrams: Int, name: Str) {
  require milligrams >= 0
  claim rounding.is_within(
    mixture.grams.size,
    mixture.in_portion(milligrams, name),
    milligrams,
    mixture.of(name).units,
    mixture.milligrams(),
  )

  if mixture.place_of(name) is some(at) { rounding.stays_close(milligrams, mixture.weights(), at) }
}

// Takes `weight` of this mixture away, and returns what was in it.
pub fn Amounts.scoop(edit self, weight: Grams) -> Amounts {
  require 0 <= weight <= @total()
  claim result.milligrams() == weight.units
  claim @milligrams() == (old self).milligrams() - weight.units
  claim every name: Text { result.of(name) + @of(name) == (old self).of(name) }
  claim every name: Text {
    result.of(name).units == (old self).in_portion(weight.units, name)
  }

  taken = @portion(weight)
  @subtract(taken)
  taken
}
