// A poured row of tiles. Each end's glaze is mixed once, in a bucket, and every cup is poured from
// those two.
import json { Json }
import ./amounts { Amounts }
import ./mix { End, Material, Mix }
import ./scale { Grams, Scale, Steps, max_steps }
import ./sheet { Line }

pub type TileCount = Int where 2 <= it <= 25

// Each bucket is mixed with `extra` more than is poured from it.
pub data Row { from: Mix, to: Mix, tiles: TileCount, extra: Steps = 0 }

pub data Bucket { grams: Grams, sheet: List<Line> }
pub data Buckets is Json { from: Bucket, to: Bucket }

pub fn Buckets.sheets(self) -> List<List<Line>> { [@from.sheet, @to.sheet] }

// A sheet for each tile, whose cup weighs `steps`.
pub fn Row.pours(self, steps: Steps, scale: Scale) -> List<List<Line>> {
  List.filled_by(@tiles, at => tile_sheet(at, @tiles - 1, steps, scale))
}

// Tiles are counted from 0 to `last`.
fn tile_sheet(at: Int, last: Int, steps: Steps, scale: Scale) -> List<Line> {
  share = from_share(at, last, steps)
  from = Line { material: :bucket(:from), grams: scale.step * share }
  to = Line { material: :bucket(:to), grams: scale.step * (steps - share) }
  if at == 0 { [from] } else if at == last { [to] } else { [from, to] }
}

// The steps that a tile takes from the `from` bucket. Its smaller pour is the one that's rounded.
fn from_share(at: Int, last: Int, steps: Steps) -> Int {
  if 2 * at < last { steps - rounded(steps, at, last) } else { rounded(steps, last - at, last) }
}

fn rounded(steps: Steps, part: Int, whole: Int) -> Int { (2 * steps * part + whole) / (2 * whole) }

// A tile and its mirror image take one cup from each bucket between them. So each bucket pours half
// of the row, and `from` has any odd step, which is the middle tile's.
fn Row.bucket_steps(self, end: End, steps: Steps) -> Int {
  @extra + match end {
    :from => (@tiles * steps + 1) / 2
    :to => @tiles * steps / 2
  }
}

spec fn Row.in_bucket(self, end: End, steps: Int) -> Int {
  @extra + (@tiles * steps + if end is :from { 1 } else { 0 }) / 2
}

// Neither bucket is over 1,000,000 g.
pub spec fn Row.fits(self, steps: Int, scale: Scale) -> Bool {
  max(@in_bucket(:from, steps), @in_bucket(:to, steps)) * scale.step.units <= 1_000_000_000
}

// The sheets that batches of the buckets' weights would have.
pub spec fn Row.sheets_for(self, steps: Steps, scale: Scale) -> [List<Line>] {
  if not @fits(steps, scale) { return [] }
  [
    sheet.sheet_for(@from, @in_bucket(:from, steps), scale),
    sheet.sheet_for(@to, @in_bucket(:to, steps), scale),
  ]
}

// Every pour's exact weight is at least the scale's minimum, and so is every material's.
pub spec fn Row.is_weighable(self, steps: Int, scale: Scale) -> Bool {
  sheet.is_weighable(@from, @in_bucket(:from, steps), scale)
    and sheet.is_weighable(@to, @in_bucket(:to, steps), scale)
    and every part in 1..@tiles {
      steps * part >= scale.minimum.units / scale.step.units * (@tiles - 1)
    }
}

// Whether a bucket would be more than the largest Weight.
pub fn Row.is_too_heavy(self, steps: Steps, scale: Scale) -> Bool {
  @bucket_steps(:from, steps) > max_steps / scale.step.units
}

pub fn Row.buckets(self, steps: Steps, scale: Scale) -> Buckets {
  require not @is_too_heavy(steps, scale)

  Buckets {
    from: bucket(@from, @bucket_steps(:from, steps), scale),
    to: bucket(@to, @bucket_steps(:to, steps), scale),
  }
}

fn bucket(glaze: Mix, steps: Steps, scale: Scale) -> Bucket {
  Bucket { grams: scale.step * steps, sheet: sheet.weigh(glaze, steps, scale) }
}

// Each bucket's smallest pour is the same fraction of a cup, so both are too little or neither is.
pub fn Row.too_little(self, steps: Steps, scale: Scale) -> List<Material> {
  require not @is_too_heavy(steps, scale)

  var found = Set<Material>()
  if steps < scale.minimum_steps() * (@tiles - 1) { found.extend([:bucket(:from), :bucket(:to)]) }
  found.extend(sheet.too_little(@from, @bucket_steps(:from, steps), scale))
  found.extend(sheet.too_little(@to, @bucket_steps(:to, steps), scale))
  found.keys()
}

// Pours the tiles in order, from buckets that hold `from` and `to`. Returns what's in each cup, and
// then what stays in each bucket.
pub fn into_cups(pours: [List<Line>], take from: Amounts, take to: Amounts) -> List<Amounts> {
  var cups = List<Amounts>()
  for lines in pours { cups.push(pour_cup(lines, edit from, edit to)) }

  cups + [from, to]
}

fn pour_cup(lines: [Line], edit from: Amounts, edit to: Amounts) -> Amounts {
  var cup = Amounts()
  for line in lines {
    match line.material {
      :bucket(:from) => cup.add_all(from.scoop(line.grams))
      :bucket(:to) => cup.add_all(to.scoop(line.grams))
      :ingredient(_) | :leftover(_) => panic("a poured tile has only pours")
    }
  }

  cup
}
