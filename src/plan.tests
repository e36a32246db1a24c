import ./mixes { amounts_of, mix_of, new_books }

const tenths = Scale { step: 0.1, minimum: 0.5 }

fn blue() -> Mix { mix_of([("cobalt", 2), ("frit", 98)]) }

test "a batch is affordable as long as its sheet is" {
  expect decide([blue()], 5_024, tenths, new_books()) is :approved(_)
  expect decide([blue()], 5_025, tenths, new_books()) is :unaffordable(_, some(largest))
    and largest.grams == 502.4
    and largest.sheets[0].map(line => line.grams) == [10, 492.4]
}

test "a row is paid for as a whole" {
  expect decide([blue(), blue()], 5_000, tenths, new_books()) is :unaffordable(_, some(largest))
    and largest.grams == 252.4
}

test "nothing is offered if what's affordable is too little to weigh" {
  nearly_spent = Books { ..new_books(), used: amounts_of([("cobalt", 9.6)]) }
  expect decide([blue()], 1_000, tenths, nearly_spent) is :unaffordable(_, none)
}

test "a batch that's too small is told the smallest that works" {
  expect decide([blue()], 249, tenths, new_books())
    == :too_little([:ingredient("cobalt")], some(25))
  expect decide([blue()], 250, tenths, new_books()) is :approved(_)

  trace_of_blue = mix_of([("cobalt", 1), ("frit", 2_000_000)])
  expect decide([trace_of_blue], 250, tenths, new_books()) is :too_little(_, none)
}

type Part = Int where 0 <= it <= 9
type SmallSteps = Int where 1 <= it <= 300
data Glaze { cobalt: Part, copper: Part, frit: Part, leftover: Part }

fn Glaze.mix(self) -> Mix {
  mix_of([
    ("cobalt", @cobalt),
    ("copper", @copper),
    ("frit", @frit),
    ("#blue", @leftover),
    ("silica", 3),
  ])
}

// Judges an order by charging it, and looking at the books afterward.
fn can_pay(plan: Plan, take funds: Books) -> Bool {
  from_shelf = plan.sheets.flat_map(lines => lines).filter(line => line.material is :leftover(_))
  if from_shelf.sum(line => line.grams.units) > 100_000 { return false }
  may_weigh = 10 - funds.credited.of("cobalt") + funds.spare.of("cobalt")
  _ = funds.fill(plan.sheets)
  funds.used.of("cobalt") <= 10
    and funds.drawn.of("cobalt") <= may_weigh
    and funds.used.of("copper") <= 25
    and funds.drawn.of("copper") <= 100
}

test "the offer is the largest that trying every size finds" (
  first: Glaze,
  last: Glaze,
  steps: SmallSteps,
  spent: Part,
  credited: Part,
  spare: Part,
) {
  scale = Scale { step: 1, minimum: 1 }
  cups = if each(true, false) { [first.mix()] } else { mix.line_blend(first.mix(), last.mix(), 3) }
  funds = Books {
    ..new_books(),
    drawn: amounts_of([("copper", Grams(10 * spent))]),
    credited: amounts_of([("cobalt", Grams(credited))]),
    spare: amounts_of([("cobalt", Grams(spare))]),
  }

  var best: Plan? = none
  for size in 1..=steps {
    plan = weigh(cups, size, scale)
    if too_little(cups, size, scale).is_empty() and can_pay(plan, copy funds) { best = plan }
  }

  match decide(cups, steps, scale, funds) {
    :approved(plan) => expect best == plan and plan.grams == Grams(steps)
    :unaffordable(_, largest) => expect best == largest and largest?.grams != Grams(steps)
    :too_little(_, _) => expect best is none
  }
}
