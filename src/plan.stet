// Decides an order. A batch is one cup, and a row of tiles is a cup for each tile.
part proofs/plan

import ./books { Books, Shortage }
import ./mix { Material, Mix }
import ./pour { Buckets, Row }
import ./scale { Grams, Scale, Steps, max_steps }
import ./sheet { Line }
import ./vessels { Contents }

// How an order's cups are made: each weighed from scratch, or all poured from two buckets.
pub type Method = weighed(List<Mix>) | poured(Row)

// The glazes that have to be mixed.
pub fn Method.mixes(self) -> List<Mix> {
  match self {
    :weighed(mixes) => mixes
    :poured(row) => [row.from, row.to]
  }
}

// A sheet for each cup. Every cup weighs `grams`. An order is saved with its plan.
pub data Plan { grams: Grams, sheets: List<List<Line>>, buckets: Buckets? = none }

// The sheets that the student pays for. A pour only moves what its bucket's sheet has paid for.
pub fn Plan.paid_sheets(self) -> List<List<Line>> {
  if @buckets is some(buckets) { buckets.sheets() } else { @sheets }
}

// A search asks this of many sizes, so it doesn't copy a whole row's sheets.
fn Plan.shortages(self, funds: Books) -> List<Shortage> {
  if @buckets is none { funds.shortages(@sheets) } else { funds.shortages(@paid_sheets()) }
}

// Charges the student. Returns what's then in each vessel.
pub fn Plan.carry_out(self, edit funds: Books) -> Contents {
  // The student pays once, and between them the cups and buckets hold just what was paid for.
  claim every name: Text {
    result.milligrams_of(name) == funds.used.of(name).units - (old funds).used.of(name).units
      and result.milligrams_of(name) == books.cost(@paid_sheets(), (old funds).shelf, name)
  }

  claim result.cups.size == @sheets.size and (result.buckets is none) == (@buckets is none)
  claim every at, lines in @sheets { result.cups[at].milligrams() == sheet.weight(lines) }
  claim every name: Text { funds.used.of(name) >= (old funds).used.of(name) }
  claim if @buckets is some(buckets) {
    result.buckets is some(left)
      and left.from.milligrams()
        == sheet.weight(buckets.from.sheet) - books.called_for(@sheets, :bucket(:from))
      and left.to.milligrams()
        == sheet.weight(buckets.to.sheet) - books.called_for(@sheets, :bucket(:to))
  }

  mixed = funds.fill(@paid_sheets())
  if @buckets is none {
    Contents { cups: mixed }
  } else {
    pour.into_vessels(@sheets, mixed[0], mixed[1])
  }
}

pub type Verdict =
  | approved(Plan)
  | too_heavy
  | too_little(materials: List<Material>, smallest_weighable: Grams?)
  | unaffordable(shortages: List<Shortage>, largest_affordable: Plan?)

pub fn decide(method: Method, steps: Steps, scale: Scale, funds: Books) -> Verdict {
  claim (result is :too_heavy) == not fits(method, steps, scale)
  claim (result is :too_little(_, _))
    == (fits(method, steps, scale) and not are_weighable(method, steps, scale))
  claim if result is :too_little(_, smallest) { is_smallest(smallest, method, scale) }
  claim (result is :approved(_)) == can_order(method, steps, scale, funds)
  claim if result is :approved(plan) {
    is_plan_for(plan, method, steps, scale)
      and can_follow(plan, scale)
      and funds.can_pay(plan.paid_sheets())
  }

  // What's offered instead would be approved, and nothing larger would.
  claim if result is :unaffordable(_, some(plan)) {
    can_follow(plan, scale) and funds.can_pay(plan.paid_sheets()) and any largest: Steps {
      largest < steps
        and is_plan_for(plan, method, largest, scale)
        and is_largest(largest, method, scale, funds)
    }
  }

  claim if result is :unaffordable(_, none) {
    every size: Steps { not can_order(method, size, scale, funds) }
  }

  claim if result is :unaffordable(shortages, _) { not shortages.is_empty() }

  if is_too_heavy(method, steps, scale) { return :too_heavy }

  unweighable = too_little(method, steps, scale)
  if not unweighable.is_empty() {
    return :too_little(unweighable, smallest_weighable(method, scale))
  }

  wanted = weigh(method, steps, scale)
  shortages = wanted.shortages(funds)
  if shortages.is_empty() { return :approved(wanted) }

  largest =
    largest_affordable(method, steps, scale, funds) else return :unaffordable(shortages, none)
  proof sizes_are_ordered(method, largest, scale)
  if not too_little(method, largest, scale).is_empty() { return :unaffordable(shortages, none) }

  :unaffordable(shortages, weigh(method, largest, scale))
}

spec fn can_order(method: Method, steps: Steps, scale: Scale, funds: Books) -> Bool {
  are_weighable(method, steps, scale) and is_affordable(method, steps, scale, funds)
}

spec fn is_affordable(method: Method, steps: Steps, scale: Scale, funds: Books) -> Bool {
  fits(method, steps, scale) and funds.can_pay(sheets_for(method, steps, scale))
}

spec fn is_largest(steps: Steps, method: Method, scale: Scale, funds: Books) -> Bool {
  can_order(method, steps, scale, funds) and every size: Steps {
    size <= steps or not is_affordable(method, size, scale, funds)
  }
}

spec fn is_plan_for(plan: Plan, method: Method, steps: Steps, scale: Scale) -> Bool {
  plan.grams.units == steps * scale.step.units
    and identical(plan.paid_sheets(), sheets_for(method, steps, scale))
    and match method {
      :weighed(_) => plan.buckets is none
      :poured(row) => row.has_pours(plan.sheets, steps, scale)
        and plan.buckets is some(buckets)
        and buckets.keep(row.extra * scale.step.units, plan.sheets)
    }
}

// The sheets that are paid for.
spec fn sheets_for(method: Method, steps: Steps, scale: Scale) -> [List<Line>] {
  match method {
    :weighed(mixes) => mixes.map(cup => sheet.sheet_for(cup, steps, scale))
    :poured(row) => row.sheets_for(steps, scale)
  }
}

// A larger cup never needs less of anything, so the affordable sizes are all those up to a limit.
// There are none if the student can't even pay for the extra in the buckets.
fn largest_affordable(method: Method, too_large: Steps, scale: Scale, funds: Books) -> Steps? {
  proved require not is_affordable(method, too_large, scale, funds)
  claim every size: Steps {
    is_affordable(method, size, scale, funds) == (result is some(most) and size <= most)
  }

  if not can_afford(method, 0, scale, funds) { return none }

  largest = last_where(too_large, size => can_afford(method, size, scale, funds))
  prove is_affordable(method, largest, scale, funds)
    and not is_affordable(method, largest + 1, scale, funds)
  prove every size: Steps {
    is_affordable(method, size, scale, funds) == (size <= largest)
  } by {
    // A smaller size costs no more than `largest`, and a larger one no less than the next size up.
    if size <= largest {
      smaller_is_affordable(method, size, largest, scale, funds)
    } else {
      smaller_is_affordable(method, largest + 1, size, scale, funds)
    }
  }

  largest
}

fn can_afford(method: Method, steps: Steps, scale: Scale, funds: Books) -> Bool {
  claim result == is_affordable(method, steps, scale, funds)

  not is_too_heavy(method, steps, scale) and weigh(method, steps, scale).shortages(funds).is_empty()
}

// Each cup's sheet can be followed, and so can each bucket's.
spec fn can_follow(plan: Plan, scale: Scale) -> Bool {
  every lines in plan.sheets { sheet.can_follow(lines, plan.grams.units, scale) }
    and if plan.buckets is some(buckets) { buckets.can_be_mixed(scale) } else { true }
}

spec fn are_weighable(method: Method, steps: Int, scale: Scale) -> Bool {
  match method {
    :weighed(mixes) => every cup in mixes { sheet.is_weighable(cup, steps, scale) }
    :poured(row) => row.is_weighable(steps, scale)
  }
}

spec fn fits(method: Method, steps: Int, scale: Scale) -> Bool {
  if method is :poured(row) { row.fits(steps, scale) } else { true }
}

fn is_too_heavy(method: Method, steps: Steps, scale: Scale) -> Bool {
  claim result == not fits(method, steps, scale)

  method is :poured(row) and row.is_too_heavy(steps, scale)
}

fn weigh(method: Method, steps: Steps, scale: Scale) -> Plan {
  proved require fits(method, steps, scale)
  claim is_plan_for(result, method, steps, scale)
  claim if are_weighable(method, steps, scale) { can_follow(result, scale) }

  grams = scale.step * steps
  match method {
    :weighed(mixes) => Plan { grams, sheets: mixes.map(cup => sheet.weigh(cup, steps, scale)) }
    :poured(row) => Plan {
      grams,
      sheets: row.pours(steps, scale),
      buckets: row.buckets(steps, scale),
    }
  }
}

fn too_little(method: Method, steps: Steps, scale: Scale) -> List<Material> {
  proved require fits(method, steps, scale)
  claim result.is_empty() == are_weighable(method, steps, scale)

  mixes = match method {
    :weighed(each_cup) => each_cup
    :poured(row) => return row.too_little(steps, scale)
  }

  var found = Set<Material>()
  for at, cup in mixes {
    invariant found.is_empty()
      == every done in mixes[..at] { sheet.is_weighable(done, steps, scale) }

    found.extend(sheet.too_little(cup, steps, scale))
  }

  found.keys()
}

// Returns none if nobody could order that much.
pub fn smallest_weighable(method: Method, scale: Scale) -> Grams? {
  proved require not are_weighable(method, 0, scale)
  claim is_smallest(result, method, scale)

  most = max_steps / scale.step.units
  proof sizes_are_ordered(method, most, scale)
  if is_too_small(method, most, scale) { return none }

  least = last_where(most, size => is_too_small(method, size, scale)) + 1
  prove least <= most
    and not are_weighable(method, least - 1, scale)
    and (are_weighable(method, least, scale) or not fits(method, least, scale))
  proof sizes_are_ordered(method, least - 1, scale)
  proof sizes_are_ordered(method, least, scale)

  if is_too_heavy(method, least, scale) { none } else { scale.step * least }
}

fn is_too_small(method: Method, steps: Steps, scale: Scale) -> Bool {
  claim result == (fits(method, steps, scale) and not are_weighable(method, steps, scale))

  not is_too_heavy(method, steps, scale) and not too_little(method, steps, scale).is_empty()
}

// Of the sizes that someone may ask for, those from `smallest` up are weighable, and no others.
// It's none if every one that's weighable is too heavy.
spec fn is_smallest(smallest: Grams?, method: Method, scale: Scale) -> Bool {
  most = max_steps / scale.step.units
  grams = smallest else return every size in 0..=most {
    not (fits(method, size, scale) and are_weighable(method, size, scale))
  }

  least = grams.units / scale.step.units
  grams.units % scale.step.units == 0
    and least <= most
    and fits(method, least, scale)
    and every size in 0..=most { are_weighable(method, size, scale) == (size >= least) }
}

// Finds the last size that passes a test, which 0 passes and `limit` doesn't.
fn last_where(limit: Steps, passes: fn(Steps) -> Bool) -> Steps {
  var low: Steps = 0, high = limit
  while high - low > 1 {
    middle = (low + high) / 2
    if passes(middle) { low = middle } else { high = middle }
  }

  low
}
