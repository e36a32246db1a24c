// Decides an order. A batch is one cup, and a row of tiles is a cup for each tile.
import ./books { Books, Shortage }
import ./mix { Material, Mix }
import ./scale { Grams, Scale, Steps, max_steps }
import ./sheet { Line }

// A sheet for each cup. Every cup weighs `grams`.
pub data Plan { grams: Grams, sheets: List<List<Line>> }

pub type Verdict =
  | approved(Plan)
  | too_little(materials: List<Material>, smallest_weighable: Grams?)
  | unaffordable(shortages: List<Shortage>, largest_affordable: Plan?)

pub fn decide(cups: [Mix], steps: Steps, scale: Scale, funds: Books) -> Verdict {
  claim (result is :too_little(_, _)) == not are_weighable(cups, steps, scale)
  claim if result is :approved(plan) {
    plan.grams.units == steps * scale.step.units
      and plan.sheets.size == cups.size
      and can_follow(plan, scale)
  }

  claim if result is :unaffordable(_, some(plan)) { can_follow(plan, scale) }

  unweighable = too_little(cups, steps, scale)
  if not unweighable.is_empty() {
    return :too_little(unweighable, smallest_weighable(cups, scale))
  }

  wanted = weigh(cups, steps, scale)
  shortages = funds.shortages(wanted.sheets)
  if shortages.is_empty() { return :approved(wanted) }

  // A larger cup never needs less of anything, so the affordable sizes are all those up to a limit.
  largest = last_where(steps, size => funds.shortages(weigh(cups, size, scale).sheets).is_empty())
  if not too_little(cups, largest, scale).is_empty() { return :unaffordable(shortages, none) }
  :unaffordable(shortages, weigh(cups, largest, scale))
}

// Each sheet adds up to its cup, and has only weights that the scale can show and can weigh.
spec fn can_follow(plan: Plan, scale: Scale) -> Bool {
  every lines in plan.sheets {
    lines.sum(line => line.grams.units) == plan.grams.units and every line in lines {
      line.grams >= scale.minimum and line.grams.units % scale.step.units == 0
    }
  }
}

spec fn are_weighable(cups: [Mix], steps: Int, scale: Scale) -> Bool {
  every cup in cups { sheet.is_weighable(cup, steps, scale) }
}

fn weigh(cups: [Mix], steps: Steps, scale: Scale) -> Plan {
  claim result.grams.units == steps * scale.step.units and result.sheets.size == cups.size
  claim if are_weighable(cups, steps, scale) { can_follow(result, scale) }

  Plan { grams: scale.step * steps, sheets: cups.map(cup => sheet.weigh(cup, steps, scale)) }
}

fn too_little(cups: [Mix], steps: Steps, scale: Scale) -> List<Material> {
  claim result.is_empty() == are_weighable(cups, steps, scale)

  var found = Set<Material>()
  for at, cup in cups {
    invariant found.is_empty() == are_weighable(cups[..at], steps, scale)

    found.extend(sheet.too_little(cup, steps, scale))
  }

  found.keys()
}

// Returns none if nobody could order that much.
fn smallest_weighable(cups: [Mix], scale: Scale) -> Grams? {
  most = max_steps / scale.step.units
  if not too_little(cups, most, scale).is_empty() { return none }
  scale.step * (last_where(most, size => not too_little(cups, size, scale).is_empty()) + 1)
}

// Finds the last size that passes a test, which 0 passes and `limit` doesn't.
fn last_where(limit: Steps, passes: fn(Steps) -> Bool) -> Steps {
  var low: Steps = 0, high = limit
  while high - low > 1 {
    middle = (low + high) / 2
    if passes(middle) { low = middle } else { high = middle }
  }

  low
}
