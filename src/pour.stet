// A poured row of tiles. Each end's glaze is mixed once, in a bucket, and every cup is poured from
// those two.
part proofs/pour

import json { Json }
import ./amounts { Amounts }
import ./books
import ./mix { End, Material, Mix }
import ./rounding { nearest }
import ./scale { Grams, Scale, Steps, max_steps }
import ./sheet { Line }
import ./vessels { Contents, InBuckets }

pub type TileCount = Int where 2 <= it <= 25

// Each bucket is mixed with `extra` more than is poured from it.
pub data Row { from: Mix, to: Mix, tiles: TileCount, extra: Steps = 0 }

pub data Bucket { grams: Grams, sheet: List<Line> }
pub data Buckets is Json { from: Bucket, to: Bucket }

pub fn Buckets.sheets(self) -> List<List<Line>> { [@from.sheet, @to.sheet] }

// A sheet for each tile, whose cup weighs `steps`.
pub fn Row.pours(self, steps: Steps, scale: Scale) -> List<List<Line>> {
  claim @has_pours(result, steps, scale)
  claim if @is_weighable(steps, scale) {
    every lines in result { sheet.can_follow(lines, steps * scale.step.units, scale) }
  }

  // They leave exactly the extra in each bucket.
  claim every end: End {
    books.called_for(result, :bucket(end)) == (@in_bucket(end, steps) - @extra) * scale.step.units
  }

  last = @tiles - 1
  var pours = List<List<Line>>()
  for at in 0..@tiles {
    invariant books.called_for(pours, :bucket(:from))
      == from_in_first(at, last, steps) * scale.step.units
    invariant books.called_for(pours, :bucket(:from)) + books.called_for(pours, :bucket(:to))
      == at * steps * scale.step.units

    pours.push(tile_sheet(at, last, steps, scale))
  }

  proof tiles_pair_up(0, last, steps)
  pours
}

pub spec fn Row.has_pours(self, pours: [List<Line>], steps: Int, scale: Scale) -> Bool {
  pours.size == @tiles and every at, lines in pours { is_tile(lines, at, @tiles - 1, steps, scale) }
}

spec fn is_tile(lines: [Line], at: Int, last: Int, steps: Int, scale: Scale) -> Bool {
  sheet.weight_of(lines, :bucket(:from)) == from_in(at, last, steps) * scale.step.units
    and sheet.weight_of(lines, :bucket(:to))
      == (steps - from_in(at, last, steps)) * scale.step.units
}

// The smaller pour is rounded to the nearest step, and the other makes up the cup.
spec fn from_in(at: Int, last: Int, steps: Int) -> Int {
  if last - at <= at { nearest(steps, last - at, last) } else { steps - nearest(steps, at, last) }
}

// Tiles are counted from 0 to `last`.
fn tile_sheet(at: Int, last: Int, steps: Steps, scale: Scale) -> List<Line> {
  require 0 <= at <= last, last > 0
  claim is_tile(result, at, last, steps, scale)
  claim if steps >= scale.minimum_steps() * last {
    sheet.can_follow(result, steps * scale.step.units, scale)
  }

  share = from_share(at, last, steps)
  from = Line { material: :bucket(:from), grams: scale.step * share }
  to = Line { material: :bucket(:to), grams: scale.step * (steps - share) }
  if at == 0 { [from] } else if at == last { [to] } else { [from, to] }
}

// The steps that a tile takes from the `from` bucket.
fn from_share(at: Int, last: Int, steps: Steps) -> Int {
  require 0 <= at <= last, last > 0
  claim result == from_in(at, last, steps)

  // No tile is more than half a step from its place in the blend.
  claim rounding.is_within(1, result, steps, last - at, last)

  if 2 * at < last { steps - rounded(steps, at, last) } else { rounded(steps, last - at, last) }
}

fn rounded(steps: Steps, part: Int, whole: Int) -> Int { (2 * steps * part + whole) / (2 * whole) }

// A tile and its mirror image take one cup from each bucket between them. So each bucket pours half
// of the row, and `from` has any odd step, which is the middle tile's.
fn Row.bucket_steps(self, end: End, steps: Steps) -> Int {
  claim result == @in_bucket(end, steps)

  @extra + match end {
    :from => (@tiles * steps + 1) / 2
    :to => @tiles * steps / 2
  }
}

spec fn Row.in_bucket(self, end: End, steps: Int) -> Int {
  @extra + (@tiles * steps + if end is :from { 1 } else { 0 }) / 2
}

// Neither bucket is over 1,000,000 g.
pub spec fn Row.fits(self, steps: Int, scale: Scale) -> Bool {
  max(@in_bucket(:from, steps), @in_bucket(:to, steps)) * scale.step.units <= 1_000_000_000
}

pub fn Row.is_too_heavy(self, steps: Steps, scale: Scale) -> Bool {
  claim result == not @fits(steps, scale)

  @bucket_steps(:from, steps) > max_steps / scale.step.units
}

pub fn Row.buckets(self, steps: Steps, scale: Scale) -> Buckets {
  proved require @fits(steps, scale)
  claim identical([result.from.sheet, result.to.sheet], @sheets_for(steps, scale))
  claim result.from.grams.units == @in_bucket(:from, steps) * scale.step.units
  claim result.to.grams.units == @in_bucket(:to, steps) * scale.step.units
  claim if @is_weighable(steps, scale) { result.can_be_mixed(scale) }

  Buckets {
    from: bucket(@from, @bucket_steps(:from, steps), scale),
    to: bucket(@to, @bucket_steps(:to, steps), scale),
  }
}

fn bucket(glaze: Mix, steps: Steps, scale: Scale) -> Bucket {
  Bucket { grams: scale.step * steps, sheet: sheet.weigh(glaze, steps, scale) }
}

// The sheets that batches of the buckets' weights would have.
pub spec fn Row.sheets_for(self, steps: Steps, scale: Scale) -> [List<Line>] {
  if not @fits(steps, scale) { return [] }
  [
    sheet.sheet_for(@from, @in_bucket(:from, steps), scale),
    sheet.sheet_for(@to, @in_bucket(:to, steps), scale),
  ]
}

pub spec fn Buckets.can_be_mixed(self, scale: Scale) -> Bool {
  sheet.can_follow(@from.sheet, @from.grams.units, scale)
    and sheet.can_follow(@to.sheet, @to.grams.units, scale)
}

// Each bucket has just this many milligrams more than these pours take from it.
pub spec fn Buckets.keep(self, milligrams: Int, pours: [List<Line>]) -> Bool {
  @from.grams.units - books.called_for(pours, :bucket(:from)) == milligrams
    and @to.grams.units - books.called_for(pours, :bucket(:to)) == milligrams
}

// Every pour's exact weight is at least the scale's minimum, and so is every material's.
pub spec fn Row.is_weighable(self, steps: Int, scale: Scale) -> Bool {
  sheet.is_weighable(@from, @in_bucket(:from, steps), scale)
    and sheet.is_weighable(@to, @in_bucket(:to, steps), scale)
    and every part in 1..@tiles { can_pour(steps, part, @tiles - 1, scale) }
}

spec fn can_pour(steps: Int, part: Int, whole: Int, scale: Scale) -> Bool {
  steps * part >= scale.minimum.units / scale.step.units * whole
}

// Each bucket's smallest pour is the same fraction of a cup, so both are too little or neither is.
pub fn Row.too_little(self, steps: Steps, scale: Scale) -> List<Material> {
  proved require @fits(steps, scale)
  claim result.is_empty() == @is_weighable(steps, scale)

  prove can_pour(steps, 1, @tiles - 1, scale)
    == every part in 1..@tiles { can_pour(steps, part, @tiles - 1, scale) }
  var found = Set<Material>()
  if steps < scale.minimum_steps() * (@tiles - 1) { found.extend([:bucket(:from), :bucket(:to)]) }
  found.extend(sheet.too_little(@from, @bucket_steps(:from, steps), scale))
  found.extend(sheet.too_little(@to, @bucket_steps(:to, steps), scale))
  found.keys()
}

// Pours the tiles in order, from buckets that hold `from` and `to`.
pub fn into_vessels(pours: [List<Line>], take from: Amounts, take to: Amounts) -> Contents {
  claim result.cups.size == pours.size
  claim every at, lines in pours { result.cups[at].milligrams() == sheet.weight(lines) }
  claim result.buckets is some(left)
    and left.from.milligrams() == (old from).milligrams() - books.called_for(pours, :bucket(:from))
  claim result.buckets is some(left)
    and left.to.milligrams() == (old to).milligrams() - books.called_for(pours, :bucket(:to))

  // Pouring makes or loses none of any ingredient.
  claim every name: Text {
    result.milligrams_of(name) == (old from).of(name).units + (old to).of(name).units
  }

  var cups = List<Amounts>()
  for done, lines in pours {
    invariant cups.size == done
      and every at, cup in cups { cup.milligrams() == sheet.weight(pours[at]) }
    invariant from.milligrams()
      == (old from).milligrams() - books.called_for(pours[..done], :bucket(:from))

    // Like the first bucket, the second has lost just what was poured from it.
    invariant to.milligrams()
      == (old to).milligrams() - books.called_for(pours[..done], :bucket(:to))

    // All that has left the buckets is in the cups.
    invariant every name: Text {
      books.in_vessels(cups, name) + from.of(name).units + to.of(name).units
        == (old from).of(name).units + (old to).of(name).units
    }

    cups.push(pour_cup(lines, edit from, edit to))
  }

  Contents { cups, buckets: InBuckets { from, to } }
}

fn pour_cup(lines: [Line], edit from: Amounts, edit to: Amounts) -> Amounts {
  claim result.milligrams() == sheet.weight(lines)
  claim from.milligrams() == (old from).milligrams() - sheet.weight_of(lines, :bucket(:from))
  claim to.milligrams() == (old to).milligrams() - sheet.weight_of(lines, :bucket(:to))
  claim every name: Text {
    result.of(name).units + from.of(name).units + to.of(name).units
      == (old from).of(name).units + (old to).of(name).units
  }

  var cup = Amounts()
  for at, line in lines {
    invariant cup.milligrams() == sheet.weight(lines[..at])
    invariant from.milligrams()
      == (old from).milligrams() - sheet.weight_of(lines[..at], :bucket(:from))
    invariant to.milligrams() == (old to).milligrams() - sheet.weight_of(lines[..at], :bucket(:to))

    // Each scoop puts in the cup just what it takes from a bucket.
    invariant every name: Text {
      cup.of(name).units + from.of(name).units + to.of(name).units
        == (old from).of(name).units + (old to).of(name).units
    }

    match line.material {
      :bucket(:from) => cup.add_all(from.scoop(line.grams))
      :bucket(:to) => cup.add_all(to.scoop(line.grams))
      :ingredient(_) | :leftover(_) => panic("a poured tile has only pours")
    }
  }

  cup
}
