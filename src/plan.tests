import ./fixtures { amounts_of, blue_to_green, mix_of, new_books, tenths }

fn blue() -> Mix { mix_of([("cobalt", 2), ("frit", 98)]) }

test "a batch is affordable as long as its sheet is" {
  expect decide(:weighed([blue()]), 5_024, tenths, new_books()) is :approved(_)
  expect decide(:weighed([blue()]), 5_025, tenths, new_books()) is :unaffordable(_, some(largest))
    and largest.grams == 502.4
    and largest.sheets[0].map(line => line.grams) == [10, 492.4]
}

test "a row is paid for as a whole" {
  expect decide(:weighed([blue(), blue()]), 5_000, tenths, new_books())
      is :unaffordable(_, some(largest))
    and largest.grams == 252.4
}

test "nothing is offered if what's affordable is too little to weigh" {
  nearly_spent = Books { ..new_books(), used: amounts_of([("cobalt", 9.6)]) }
  expect decide(:weighed([blue()]), 1_000, tenths, nearly_spent) is :unaffordable(_, none)
}

test "a batch that's too small is told the smallest that works" {
  expect decide(:weighed([blue()]), 249, tenths, new_books())
    == :too_little([:ingredient("cobalt")], some(25))
  expect decide(:weighed([blue()]), 250, tenths, new_books()) is :approved(_)

  trace_of_blue = mix_of([("cobalt", 1), ("frit", 2_000_000)])
  expect decide(:weighed([trace_of_blue]), 250, tenths, new_books()) is :too_little(_, none)
}

test "a poured row is offered a smaller cup with the same extra, if any would do" {
  expect decide(:poured(blue_to_green(2, extra: 8_000)), 1_000, tenths, new_books())
      is :unaffordable(_, some(largest))
    and largest.grams == 34.9
    and largest.buckets?.to.grams == 834.9

  // The first leaves too little to pour, and the second can't be paid for by itself.
  expect decide(:poured(blue_to_green(2, extra: each(8_345, 8_350))), 1_000, tenths, new_books())
    is :unaffordable(_, none)
}

test "a bucket that's too heavy is refused first, and is never suggested" {
  // This is weighable only in a bucket of just 1,000,000 g.
  faint = mix_of([("cobalt", 1), ("frit", 1_999_999)])
  row = Row { from: blue(), to: faint, tiles: 25 }
  expect decide(:poured(row), 1_000, tenths, new_books()) is :too_little(_, some(smallest))
    and smallest == 80_000

  // With three tiles, the other bucket is then a step heavier.
  expect smallest_weighable(:poured(Row { ..row, tiles: 3 }), tenths) is none
  expect smallest_weighable(:poured(Row { ..row, extra: 9_999_999 }), tenths) is none

  fainter = mix_of([("cobalt", 1), ("frit", 9_000_000)])
  expect decide(:poured(Row { ..row, to: fainter }), 800_001, tenths, new_books()) is :too_heavy
}

type Part = Int where 0 <= it <= 9
type SmallSteps = Int where 1 <= it <= 300
data Glaze { cobalt: Part, copper: Part, frit: Part, leftover: Part }

fn Glaze.mix(self) -> Mix {
  mix_of([
    ("cobalt", @cobalt),
    ("copper", @copper),
    ("frit", @frit),
    ("#blue", @leftover),
    ("silica", 3),
  ])
}

// Judges an order by charging it, and looking at the books afterward.
fn can_pay(plan: Plan, take funds: Books) -> Bool {
  from_shelf =
    plan.paid_sheets().flat_map(lines => lines).filter(line => line.material is :leftover(_))
  if from_shelf.sum(line => line.grams.units) > 100_000 { return false }
  may_weigh = 10 - funds.credited.of("cobalt") + funds.spare.of("cobalt")
  _ = funds.fill(plan.paid_sheets())
  funds.used.of("cobalt") <= 10
    and funds.drawn.of("cobalt") <= may_weigh
    and funds.used.of("copper") <= 25
    and funds.drawn.of("copper") <= 100
}

test "the offer is the largest that trying every size finds" (
  first: Glaze,
  last: Glaze,
  steps: SmallSteps,
  spent: Part,
  credited: Part,
  spare: Part,
  extra: Part,
) {
  scale = Scale { step: 1, minimum: 1 }
  method: Method = each(
    :weighed([first.mix()]),
    :weighed(mix.line_blend(first.mix(), last.mix(), 3)),
    :poured(Row { from: first.mix(), to: last.mix(), tiles: 3, extra: extra * extra }),
  )
  funds = Books {
    ..new_books(),
    drawn: amounts_of([("copper", Grams(10 * spent))]),
    credited: amounts_of([("cobalt", Grams(credited))]),
    spare: amounts_of([("cobalt", Grams(spare))]),
  }

  var best: Plan? = none
  for size in 1..=steps {
    plan = weigh(method, size, scale)
    if too_little(method, size, scale).is_empty() and can_pay(plan, copy funds) { best = plan }
  }

  match decide(method, steps, scale, funds) {
    :approved(plan) => expect best == plan and plan.grams == Grams(steps)
    :unaffordable(_, largest) => expect best == largest and largest?.grams != Grams(steps)
    :too_little(_, _) => expect best is none
    :too_heavy => panic("these buckets are small")
  }
}
