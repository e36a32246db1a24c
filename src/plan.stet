// Decides an order. A batch is one cup, and a row of tiles is a cup for each tile.
part proofs/plan

import ./books { Books, Shortage }
import ./mix { Material, Mix }
import ./scale { Grams, Scale, Steps, max_steps }
import ./sheet { Line }

// A sheet for each cup. Every cup weighs `grams`.
pub data Plan { grams: Grams, sheets: List<List<Line>> }

pub type Verdict =
  | approved(Plan)
  | too_little(materials: List<Material>, smallest_weighable: Grams?)
  | unaffordable(shortages: List<Shortage>, largest_affordable: Plan?)

pub fn decide(cups: [Mix], steps: Steps, scale: Scale, funds: Books) -> Verdict {
  claim (result is :too_little(_, _)) == not are_weighable(cups, steps, scale)
  claim if result is :too_little(_, smallest) { is_smallest(smallest, cups, scale) }
  claim (result is :approved(_)) == can_order(cups, steps, scale, funds)
  claim if result is :approved(plan) {
    is_plan_for(plan, cups, steps, scale) and can_follow(plan, scale) and funds.can_pay(plan.sheets)
  }

  // What's offered instead would be approved, and nothing larger would.
  claim if result is :unaffordable(_, some(plan)) {
    can_follow(plan, scale) and funds.can_pay(plan.sheets) and any largest: Steps {
      largest < steps
        and is_plan_for(plan, cups, largest, scale)
        and is_largest(largest, cups, scale, funds)
    }
  }

  claim if result is :unaffordable(_, none) {
    every size: Steps { not can_order(cups, size, scale, funds) }
  }

  claim if result is :unaffordable(shortages, _) { not shortages.is_empty() }

  unweighable = too_little(cups, steps, scale)
  if not unweighable.is_empty() {
    return :too_little(unweighable, smallest_weighable(cups, scale))
  }

  wanted = weigh(cups, steps, scale)
  shortages = funds.shortages(wanted.sheets)
  if shortages.is_empty() { return :approved(wanted) }

  largest = largest_affordable(cups, steps, scale, funds)
  if not too_little(cups, largest, scale).is_empty() { return :unaffordable(shortages, none) }

  :unaffordable(shortages, weigh(cups, largest, scale))
}

spec fn can_order(cups: [Mix], steps: Steps, scale: Scale, funds: Books) -> Bool {
  are_weighable(cups, steps, scale) and is_affordable(cups, steps, scale, funds)
}

spec fn is_affordable(cups: [Mix], steps: Steps, scale: Scale, funds: Books) -> Bool {
  funds.can_pay(sheets_for(cups, steps, scale))
}

spec fn is_largest(steps: Steps, cups: [Mix], scale: Scale, funds: Books) -> Bool {
  can_order(cups, steps, scale, funds)
    and every size: Steps { size <= steps or not is_affordable(cups, size, scale, funds) }
}

spec fn is_plan_for(plan: Plan, cups: [Mix], steps: Steps, scale: Scale) -> Bool {
  plan.grams.units == steps * scale.step.units
    and identical(plan.sheets, sheets_for(cups, steps, scale))
}

spec fn sheets_for(cups: [Mix], steps: Steps, scale: Scale) -> [List<Line>] {
  cups.map(cup => sheet.sheet_for(cup, steps, scale))
}

// A larger cup never needs less of anything, so the affordable sizes are all those up to a limit.
fn largest_affordable(cups: [Mix], too_large: Steps, scale: Scale, funds: Books) -> Steps {
  proved require not is_affordable(cups, too_large, scale, funds)
  claim every size: Steps { is_affordable(cups, size, scale, funds) == (size <= result) }

  proof an_empty_order_is_affordable(cups, scale, funds)
  largest = last_where(too_large, size => can_afford(cups, size, scale, funds))
  prove is_affordable(cups, largest, scale, funds)
    and not is_affordable(cups, largest + 1, scale, funds)
  prove every size: Steps { is_affordable(cups, size, scale, funds) == (size <= largest) } by {
    // A smaller size costs no more than `largest`, and a larger one no less than the next size up.
    if size <= largest {
      smaller_is_affordable(cups, size, largest, scale, funds)
    } else {
      smaller_is_affordable(cups, largest + 1, size, scale, funds)
    }
  }

  largest
}

fn can_afford(cups: [Mix], steps: Steps, scale: Scale, funds: Books) -> Bool {
  claim result == is_affordable(cups, steps, scale, funds)

  funds.shortages(weigh(cups, steps, scale).sheets).is_empty()
}

// Each sheet adds up to its cup, and has only weights that the scale can show and can weigh.
spec fn can_follow(plan: Plan, scale: Scale) -> Bool {
  every lines in plan.sheets {
    lines.sum(line => line.grams.units) == plan.grams.units and every line in lines {
      line.grams >= scale.minimum and line.grams.units % scale.step.units == 0
    }
  }
}

spec fn are_weighable(cups: [Mix], steps: Int, scale: Scale) -> Bool {
  every cup in cups { sheet.is_weighable(cup, steps, scale) }
}

fn weigh(cups: [Mix], steps: Steps, scale: Scale) -> Plan {
  claim is_plan_for(result, cups, steps, scale)
  claim if are_weighable(cups, steps, scale) { can_follow(result, scale) }

  Plan { grams: scale.step * steps, sheets: cups.map(cup => sheet.weigh(cup, steps, scale)) }
}

fn too_little(cups: [Mix], steps: Steps, scale: Scale) -> List<Material> {
  claim result.is_empty() == are_weighable(cups, steps, scale)

  var found = Set<Material>()
  for at, cup in cups {
    invariant found.is_empty() == are_weighable(cups[..at], steps, scale)

    found.extend(sheet.too_little(cup, steps, scale))
  }

  found.keys()
}

// Returns none if nobody could order that much.
fn smallest_weighable(cups: [Mix], scale: Scale) -> Grams? {
  proved require cups.size > 0
  claim is_smallest(result, cups, scale)

  most = max_steps / scale.step.units
  if not too_little(cups, most, scale).is_empty() { return none }

  too_small = last_where(most, size => not too_little(cups, size, scale).is_empty())
  prove too_small < most
    and not are_weighable(cups, too_small, scale)
    and are_weighable(cups, too_small + 1, scale)
  prove every size in 0..=most { are_weighable(cups, size, scale) == (size > too_small) }

  scale.step * (too_small + 1)
}

// Of the sizes that someone may ask for, those from `smallest` up are weighable, and no others.
spec fn is_smallest(smallest: Grams?, cups: [Mix], scale: Scale) -> Bool {
  most = max_steps / scale.step.units
  grams = smallest else return every size in 0..=most { not are_weighable(cups, size, scale) }
  least = grams.units / scale.step.units
  grams.units % scale.step.units == 0
    and least <= most
    and every size in 0..=most { are_weighable(cups, size, scale) == (size >= least) }
}

// Finds the last size that passes a test, which 0 passes and `limit` doesn't.
fn last_where(limit: Steps, passes: fn(Steps) -> Bool) -> Steps {
  var low: Steps = 0, high = limit
  while high - low > 1 {
    middle = (low + high) / 2
    if passes(middle) { low = middle } else { high = middle }
  }

  low
}
