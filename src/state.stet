// The saved rows and their tables. Each part of this module says what it does with them.
part state/holding, state/ledger, state/rules, state/upgrades

import error
import json { Json }
import server/saved_state { Tx }
import server/store
import ./amounts { Amounts }
import ./audit
import ./books { Books }
import ./mix { Mix }
import ./plan { Plan }
import ./pour { Buckets }
import ./scale { Grams, Scale, Steps, Weight, WeightOrZero }
import ./sheet { Line }
import ./supply { Name, Supply }
import ./vessels { Contents, CupNumber, InBuckets, Vessel }

pub const teacher_role = 1

// `drawn` is what the class has taken from the supply.
pub data Term { name: Name, scale: Scale, supply: Supply, drawn: Amounts = Amounts() }

pub fn Term.steps_in(self, weight: WeightOrZero) -> Steps {
  @scale.steps_in(weight) else fail error.new(
    422,
    "That weight is finer than the scale can show.",
    code: "finer_than_scale",
  )
}

// A student's place in one term. `used` is what they've been charged, less what they were
// `credited`, so the two add up to what their orders took. Both count plentiful ingredients too,
// since the teacher may start to ration one. Credits from before `credited` was saved aren't in it.
pub data Seat {
  name: Text,
  is_enrolled: Bool = true,
  used: Amounts = Amounts(),
  credited: Amounts = Amounts(),
}

pub type Parts = Decimal(3)
pub type LineParts = Parts where 0.001 <= it <= 10_000
pub type Source = ingredient(Text) | recipe(Text) | leftover(Text)
pub data RecipeLine is Json { of: Source, parts: LineParts }

// A recipe never changes, and can only include those that came before it. So none includes itself,
// and `mix`, which is its lines expanded, is never out of date.
pub data Recipe { name: Name, author: Text, lines: List<RecipeLine>, mix: Mix }

pub data RecipeIndexes { author: store.Index<Text> }

pub RecipeIndexes is store.Indexes<Text, Recipe> {
  fn add_keys(edit self, _id: Text, recipe: Recipe) { @author.add(recipe.author) }
}

// A batch or a row of tiles.
pub data Order {
  term: Text,
  student: Text,
  student_name: Text,
  title: Text,
  placed_at: Moment,
  plan: Plan,
  charges: Map<Text, Grams>,
  leftovers: Map<Text, Label> = Map(),  // those it calls for, by id. Older orders have none.
  kept: Contents,                       // what's in each vessel, less what was shelved
  is_canceled: Bool = false,            // If so, it keeps nothing, and the rest is only a record.
}

pub fn Order.title_of(self, vessel: Vessel) -> Text {
  tiles = @plan.sheets.size
  match vessel {
    :cup(cup) => if tiles == 1 { @title } else { "{@title}, tile {cup} of {tiles}" }
    :bucket(end) => "{@title}, {end.name} bucket"
  }
}

pub data OrderIndexes { student: store.Index<Text>, seat: store.Index<(Text, Text)> }

pub OrderIndexes is store.Indexes<Text, Order> {
  fn add_keys(edit self, _id: Text, order: Order) {
    @student.add(order.student)
    @seat.add((order.term, order.student))
  }
}

// A leftover that's waiting for the teacher.
pub data Offer { student: Text, order: Text, vessel: Vessel, grams: Weight }

pub data OfferIndexes { vessel: store.Index<(Text, Text)> }

pub OfferIndexes is store.Indexes<Text, Offer> {
  // With one offer at a time, a vessel still has what was offered when the teacher accepts it.
  fn add_keys(edit self, _id: Text, offer: Offer) {
    @vessel.add_unique((offer.order, offer.vessel.key()))
  }
}

pub data Leftover { title: Text, shelved_at: Moment, contents: Amounts }

// What a student finds a leftover by. An order keeps a copy, since it may take the last of it.
pub data Label is Json { title: Text, shelved_at: Moment }

pub type State {
  pub terms: store.Table<Text, Term> = store.Table(),
  pub seats: store.Table<(Text, Text), Seat> = store.Table(),  // by term and student
  pub recipes: store.Table<Text, Recipe, store.InMemory, RecipeIndexes> = store.Table(),
  pub orders: store.Table<Text, Order, store.InMemory, OrderIndexes> = store.Table(),
  pub offers: store.Table<Text, Offer, store.InMemory, OfferIndexes> = store.Table(),
  pub shelf: store.Table<Text, Leftover> = store.Table(),
}

pub State is store.Tables

pub const database = saved_state.Database<State>.new()

// The term that was started last, with its id.
pub fn State.current_term(self) -> (Text, Term) {
  @terms.all().reversed().limit(1).to_list().first()
    else fail error.conflict("The teacher hasn't started a term.", code: "no_term")
}

pub fn State.recipe(self, id: Str) -> Recipe {
  @recipes.get(id) else fail error.new(422, "There's no such recipe.", code: "unknown_recipe")
}

// The leftovers that these sheets call for, which have to be on the shelf.
pub fn State.labels_for(self, sheets: [List<Line>]) -> Map<Text, Label> {
  var labels = Map<Text, Label>()
  for lines in sheets {
    for line in lines {
      if line.material is :leftover(id) and not labels.has(id) {
        leftover = @shelf.get(id) else panic("a missing leftover is a shortage")
        labels[id] = Label { title: leftover.title, shelved_at: leftover.shelved_at }
      }
    }
  }

  labels
}
