// How quotes, refusals and orders are shown.
part of orders

// What a preview, a smaller order that's offered, and a placed order all show.
data Quote is Json {
  grams: Grams,
  sheets: List<List<Line>>,
  buckets: Buckets?,
  leftovers: Map<Text, Label>?,
  same_tiles: List<List<Int>>?,
  charges: Map<Text, Grams>,
}

fn Quote.new(
  plan: Plan,
  take leftovers: Map<Text, Label>,
  take charges: Map<Text, Grams>,
) -> Quote {
  Quote {
    grams: plan.grams,
    sheets: plan.sheets,
    buckets: plan.buckets,
    leftovers: if leftovers.is_empty() { none } else { leftovers },
    same_tiles: same_tiles(plan),
    charges,
  }
}

// For a plan that hasn't been placed.
fn quote(state: State, plan: Plan, funds: Books) -> Quote {
  paid = plan.paid_sheets()
  Quote(plan, state.labels_for(paid), funds.price(paid))
}

// This isn't saved, so older rows have it too.
fn same_tiles(plan: Plan) -> List<List<Int>>? {
  if plan.buckets is not none { return none }
  groups = sheet.alike(plan.sheets)
  if groups.is_empty() { none } else { groups }
}

data TooLittle {
  error: Text = "too_little_to_weigh",
  message: Text = "Some of this would be too little for the scale to weigh.",
  materials: List<Material>,
  smallest_weighable: Grams?,
  smallest_poured: Grams??,  // only for a row that isn't poured, and null if no size would do
}

data Unaffordable {
  error: Text = "unaffordable",
  message: Text = "There isn't enough left for this much.",
  shortages: List<Shortage>,
  largest_affordable: Quote?,
}

TooLittle is Json { writes_null = true }
Unaffordable is Json { writes_null = true }

data OrderView is Json {
  id: Text,
  student: Text,
  title: Text,
  placed_at: Moment,
  quote: Flat<Quote>,
  canceled: Bool?,  // true, or else left out
}

fn view(id: Str, order: Order) -> OrderView {
  OrderView {
    id,
    student: order.student_name,
    title: order.title,
    placed_at: order.placed_at,
    quote: Flat(Quote(order.plan, order.leftovers, order.charges)),
    canceled: if order.is_canceled { true } else { none },
  }
}
