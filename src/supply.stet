// What the teacher has for a term, and each student's share of it.
import json { Json }
import ./amounts { Amounts }
import ./scale { Grams, Weight }

pub type Name = Text
  where 1 <= it.size <= 80, it == it.trim(), "must be 1 to 80 bytes, with no space at either end"

pub type SeatCount = Int where 1 <= it <= 1_000
pub type Jars = Map<Name, Weight> where it.size <= 100
pub type Plentiful = List<Name> where it.size <= 100

// What's in `jars` is rationed, and what's `plentiful` isn't. There's none of anything else.
pub data Supply { seats: SeatCount, jars: Jars, plentiful: Plentiful }
  where plentiful.all(name => not jars.has(name)), "nothing can be both plentiful and in a jar"

pub Supply is Json

pub fn Supply.stocks(self, ingredient: Str) -> Bool {
  // A jar always holds something, so an ingredient that isn't listed is one that there's none of.
  claim result == (@jar(ingredient) > 0 or @is_plentiful(ingredient))

  @jars.has(ingredient) or @is_plentiful(ingredient)
}

pub fn Supply.stocks_all(self, mixture: Amounts) -> Bool {
  mixture.grams.all((name, _) => @stocks(name))
}

pub fn Supply.rations_any(self, mixture: Amounts) -> Bool {
  mixture.grams.any((name, _) => @jars.has(name))
}

pub fn Supply.is_plentiful(self, ingredient: Str) -> Bool {
  claim result == any name in @plentiful { Str(name) == ingredient }
  claim if @jars.has(ingredient) { not result }  // Otherwise a jar would go unrationed.

  @plentiful.any(name => Str(name) == ingredient)
}

pub fn Supply.jar(self, ingredient: Str) -> Grams {
  claim if @jars.get(ingredient) is some(grams) { result == grams } else { result == 0 }

  @jars.get(ingredient) else 0
}

// One student's share of a jar.
pub fn Supply.share(self, ingredient: Str) -> Grams {
  // The jar covers every seat's share, and wouldn't if they were a milligram larger.
  claim 0 <= result.units * @seats <= @jar(ingredient).units < (result.units + 1) * @seats

  @jar(ingredient).div(@seats, :down)
}

pub fn Supply.is_within_share(self, used: Amounts) -> Bool {
  @jars.all((name, _) => used.of(name) <= @share(name))
}

pub fn Supply.is_within_jars(self, drawn: Amounts) -> Bool {
  @jars.all((name, grams) => drawn.of(name) <= grams)
}

// Whether the supply lists each ingredient that there's more of `now` than there `was`.
pub fn Supply.stocks_all_added(self, was: Amounts, now: Amounts) -> Bool {
  now.grams.all((name, grams) => grams <= was.of(name) or @stocks(name))
}
