// Reads the rows that earlier releases saved.
part of state

pub Offer is store.Row {
  version = 2

  fn upgrade(take old: OfferV1) -> Offer {
    Offer { student: old.student, order: old.order, vessel: :cup(old.cup), grams: old.grams }
  }
}

// An offer as it was saved before there were buckets.
data OfferV1 { student: Text, order: Text, cup: CupNumber, grams: Weight }
pub OfferV1 is store.Row

pub Order is store.Row {
  version = 2

  fn upgrade(take old: OrderV1) -> Order { old.upgraded() }
}

// An order as it was saved when `kept` was one list, of its cups and then any buckets.
data OrderV1 {
  term: Text,
  student: Text,
  student_name: Text,
  title: Text,
  placed_at: Moment,
  grams: Grams,
  sheets: List<List<Line>>,
  charges: Map<Text, Grams>,
  kept: List<Amounts>,
  buckets: Buckets? = none,
  is_canceled: Bool = false,
  leftovers: Map<Text, Label> = Map(),
} where buckets is none or kept.size >= 2

pub OrderV1 is store.Row

fn OrderV1.upgraded(take self) -> Order {
  Order {
    term: @term,
    student: @student,
    student_name: @student_name,
    title: @title,
    placed_at: @placed_at,
    kept: if @buckets is none { Contents { cups: @kept } } else { split_off_buckets(@kept) },
    plan: Plan { grams: @grams, sheets: @sheets, buckets: @buckets },
    charges: @charges,
    leftovers: @leftovers,
    is_canceled: @is_canceled,
  }
}

fn split_off_buckets(take kept: List<Amounts>) -> Contents {
  require kept.size >= 2

  last_two = kept.split_off(kept.size - 2)
  Contents { cups: kept, buckets: InBuckets { from: last_two[0], to: last_two[1] } }
}
