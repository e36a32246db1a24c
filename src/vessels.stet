// The vessels that an order's glaze is in: a cup for each sheet, and a poured row's two buckets.
import ./amounts { Amounts }
import ./books
import ./mix { End }
import ./scale { Grams }

pub type CupNumber = Int where it >= 1

// What a leftover can be offered from.
pub type Vessel = cup(CupNumber) | bucket(End)

// An index can't hold a variant.
pub fn Vessel.key(self) -> Text { "{self}" }

pub table noun(vessel: Vessel) -> Literal {
  :cup(_)    => "cup"
  :bucket(_) => "bucket"
}

// What's in each of an order's vessels.
pub data Contents { cups: List<Amounts>, buckets: InBuckets? = none }
pub data InBuckets { from: Amounts, to: Amounts }

// Returns none if the order has no such vessel.
pub fn Contents.of(self, vessel: Vessel) -> edit Amounts? {
  match vessel {
    :cup(number) => @cups.get(number - 1)
    :bucket(:from) => (try @buckets).from
    :bucket(:to) => (try @buckets).to
  }
}

pub fn Contents.total(self) -> Grams {
  in_buckets = if @buckets is some(buckets) { buckets.from.total() + buckets.to.total() } else { 0 }
  @cups.sum(cup => cup.total()) + in_buckets
}

// The same vessels, with nothing in them.
pub fn Contents.emptied(self) -> Contents {
  Contents {
    cups: @cups.map(_ => Amounts()),
    buckets: @buckets.map(_ => InBuckets { from: Amounts(), to: Amounts() }),
  }
}

// The milligrams of an ingredient in all of the vessels.
pub spec fn Contents.milligrams_of(self, name: Text) -> Int {
  books.in_vessels(@cups, name)
    + if @buckets is some(buckets) {
      buckets.from.of(name).units + buckets.to.of(name).units
    } else {
      0
    }
}
