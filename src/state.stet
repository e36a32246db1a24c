// The stored data, and the rules that every change to it follows.
part state/holding, state/ledger

import error
import json { Json }
import server/saved_state { Tx }
import server/store
import ./amounts { Amounts }
import ./audit
import ./books { Books }
import ./mix { End, Mix }
import ./plan { Plan }
import ./pour { Buckets }
import ./scale { Grams, Scale, Steps, Weight, WeightOrZero }
import ./sheet { Line }
import ./supply { Name, Supply }

pub const teacher_role = 1

// `drawn` is what the class has taken from the supply.
pub data Term { name: Name, scale: Scale, supply: Supply, drawn: Amounts = Amounts() }

pub fn Term.steps_in(self, weight: WeightOrZero) -> Steps {
  @scale.steps_in(weight) else fail error.new(
    422,
    "That weight is finer than the scale can show.",
    code: "finer_than_scale",
  )
}

// A student's place in one term. `used` is what they've been charged, less what they were
// `credited`, so the two add up to what their orders took. Both count plentiful ingredients too,
// since the teacher may start to ration one. Credits from before `credited` was saved aren't in it.
pub data Seat {
  name: Text,
  is_enrolled: Bool = true,
  used: Amounts = Amounts(),
  credited: Amounts = Amounts(),
}

pub type Parts = Decimal(3)
pub type LineParts = Parts where 0.001 <= it <= 10_000
pub type Source = ingredient(Text) | recipe(Text) | leftover(Text)
pub data RecipeLine is Json { of: Source, parts: LineParts }

// A recipe never changes, and can only include those that came before it. So none includes itself,
// and `mix`, which is its lines expanded, is never out of date.
pub data Recipe { name: Name, author: Text, lines: List<RecipeLine>, mix: Mix }

pub data RecipeIndexes { author: store.Index<Text> }

pub RecipeIndexes is store.Indexes<Text, Recipe> {
  fn add_keys(edit self, _id: Text, recipe: Recipe) { @author.add(recipe.author) }
}

// A batch or a row of tiles, with a sheet for each of its cups.
pub data Order {
  term: Text,
  student: Text,
  student_name: Text,
  title: Text,
  placed_at: Moment,
  grams: Grams,
  sheets: List<List<Line>>,
  charges: Map<Text, Grams>,
  kept: List<Amounts>,  // what's in each cup and then each bucket, less what was shelved
  buckets: Buckets? = none,  // what a poured row was mixed in
  is_canceled: Bool = false,  // If so, it keeps nothing, and the rest is only a record.
  leftovers: Map<Text, Label> = Map(),  // those it calls for, by id. Older orders have none.
}

pub type CupNumber = Int where it >= 1

// What a leftover can be offered from.
pub type Vessel = cup(CupNumber) | bucket(End)

// An index can't hold a variant.
pub fn Vessel.key(self) -> Text { "{self}" }

// These are in the order of `kept`.
pub fn Order.vessels(self) -> List<Vessel> {
  var vessels = List.filled_by(@sheets.size, at => Vessel.cup(at + 1))
  if @buckets is not none { vessels.extend([:bucket(:from), :bucket(:to)]) }
  vessels
}

pub fn Order.title_of(self, vessel: Vessel) -> Text {
  match vessel {
    :cup(cup) => if @sheets.size == 1 { @title } else { "{@title}, tile {cup} of {@sheets.size}" }
    :bucket(end) => "{@title}, {end.name} bucket"
  }
}

fn Order.paid_sheets(self) -> List<List<Line>> {
  Plan { grams: @grams, sheets: @sheets, buckets: @buckets }.paid_sheets()
}

pub data OrderIndexes { student: store.Index<Text>, seat: store.Index<(Text, Text)> }

pub OrderIndexes is store.Indexes<Text, Order> {
  fn add_keys(edit self, _id: Text, order: Order) {
    @student.add(order.student)
    @seat.add((order.term, order.student))
  }
}

// A leftover that's waiting for the teacher.
pub data Offer { student: Text, order: Text, vessel: Vessel, grams: Weight }

pub Offer is store.Row {
  version = 2

  fn upgrade(take old: OfferV1) -> Offer {
    Offer { student: old.student, order: old.order, vessel: :cup(old.cup), grams: old.grams }
  }
}

// An offer as it was saved before there were buckets.
data OfferV1 { student: Text, order: Text, cup: CupNumber, grams: Weight }
pub OfferV1 is store.Row

pub data OfferIndexes { vessel: store.Index<(Text, Text)> }

pub OfferIndexes is store.Indexes<Text, Offer> {
  // With one offer at a time, a vessel still has what was offered when the teacher accepts it.
  fn add_keys(edit self, _id: Text, offer: Offer) {
    @vessel.add_unique((offer.order, offer.vessel.key()))
  }
}

pub data Leftover { title: Text, shelved_at: Moment, contents: Amounts }

// What a student finds a leftover by. An order keeps a copy, since it may take the last of it.
pub data Label is Json { title: Text, shelved_at: Moment }

const max_recipes_each = 1_000
const max_orders_per_seat = 1_000

pub type State {
  pub terms: store.Table<Text, Term> = store.Table(),
  pub seats: store.Table<(Text, Text), Seat> = store.Table(),  // by term and student
  pub recipes: store.Table<Text, Recipe, store.InMemory, RecipeIndexes> = store.Table(),
  pub orders: store.Table<Text, Order, store.InMemory, OrderIndexes> = store.Table(),
  pub offers: store.Table<Text, Offer, store.InMemory, OfferIndexes> = store.Table(),
  pub shelf: store.Table<Text, Leftover> = store.Table(),
}

pub State is store.Tables

pub const database = saved_state.Database<State>.new()

// The term that was started last, with its id.
pub fn State.current_term(self) -> (Text, Term) {
  @terms.all().reversed().limit(1).to_list().first()
    else fail error.conflict("The teacher hasn't started a term.", code: "no_term")
}

pub fn State.recipe(self, id: Str) -> Recipe {
  @recipes.get(id) else fail error.new(422, "There's no such recipe.", code: "unknown_recipe")
}

// Whether the student may place another order in this term.
pub fn State.is_under_quota(self, term_id: Str, student: Str) -> Bool {
  @orders.count_by(it => it.seat, (term_id, student)) < max_orders_per_seat
}

// The leftovers that these sheets call for, which have to be on the shelf.
pub fn State.labels_for(self, sheets: [List<Line>]) -> Map<Text, Label> {
  var labels = Map<Text, Label>()
  for lines in sheets {
    for line in lines {
      if line.material is :leftover(id) and not labels.has(id) {
        leftover = @shelf.get(id) else panic("a missing leftover is a shortage")
        labels[id] = Label { title: leftover.title, shelved_at: leftover.shelved_at }
      }
    }
  }

  labels
}

pub State is saved_state.Stored {
  keeps_members = true

  // Routes refuse what would break these, so they're for the day that a route has a bug. Only the
  // quota of recipes is left to be refused here. A preview saves nothing, so it never gets here.
  fn rules(before: State, after: State, edit tx: Tx) {
    // A new table won't compile until it's listed here.
    State { terms, seats, recipes, orders, offers: _, shelf: _ } = after
    is_teacher = tx.role >= teacher_role

    teacher_sets_terms = terms.all_changes(before.terms, (_, was, now) => {
      is_teacher or (was is some(a) and now is some(b) and b == Term { ..a, drawn: b.drawn })
    })

    kept_teacher_sets_terms = tx.keeps_rule("only the teacher sets up a term", teacher_sets_terms)
    proved require kept_teacher_sets_terms

    teacher_enrolls = seats.all_changes(
      before.seats,
      (_, was, now) => is_teacher or was?.is_enrolled == now?.is_enrolled,
    )
    kept_teacher_enrolls = tx.keeps_rule("only the teacher enrolls students", teacher_enrolls)
    proved require kept_teacher_enrolls

    own_share =
      seats.all_changes(before.seats, ((_, student), _, _) => is_teacher or student == tx.user_id)
    kept_own_share = tx.keeps_rule("a student spends only their own share", own_share)
    proved require kept_own_share

    tx.guard_rule("the supply covers every seat", audit.covers_every_seat(before, after))

    recipes_are_fixed =
      recipes.all_changes(before.recipes, (_, was, now) => was is none or now is none)
    kept_recipes_are_fixed = tx.keeps_rule("a recipe never changes", recipes_are_fixed)
    proved require kept_recipes_are_fixed

    few_recipes = recipes.count_by(it => it.author, tx.user_id) <= max_recipes_each
    tx.guard_rule(
      "recipes are within the quota",
      few_recipes,
      message: "You have too many recipes.",
    )

    tx.guard_rule("no jar is overdrawn", audit.no_jar_is_overdrawn(before, after))

    few_orders = orders.all_new_values(
      before.orders,
      order => (order.term, order.student),
      seat => orders.count_by(it => it.seat, seat) <= max_orders_per_seat,
    )
    kept_few_orders = tx.keeps_rule("orders are within the quota", few_orders)
    proved require kept_few_orders

    teacher_cancels = orders.all_changes(before.orders, (_, was, now) => {
      is_teacher or (was?.is_canceled else false) == (now?.is_canceled else false)
    })

    kept_teacher_cancels = tx.keeps_rule("only the teacher cancels an order", teacher_cancels)
    proved require kept_teacher_cancels

    teacher_credits = seats.all_changes(before.seats, (_, was, now) => {
      is_teacher
        or (was is some(a)
          and now is some(b)
          and a.used.grams.all((name, grams) => grams <= b.used.of(name)))
    })

    kept_teacher_credits = tx.keeps_rule("only the teacher grants a credit", teacher_credits)
    proved require kept_teacher_credits

    tx.guard_rule("no gram is charged twice", audit.is_balanced(before, after, is_teacher))

    tx.guard_rule("only what the term lists is taken", audit.takes_only_stocked(before, after))
    tx.guard_rule("a seat is charged for just its own cups", audit.seats_match_cups(before, after))
    tx.guard_rule(
      "a cup gives up only what was offered",
      audit.cups_give_only_offers(before, after),
    )

    tx.guard_rule("a cancellation undoes a whole order", audit.cancels_whole_orders(before, after))
    tx.guard_rule("a canceled order isn't on offer", audit.offers_nothing_canceled(before, after))

    // Charges rise only with a new order, so not even the teacher can spend a student's share.
    own_order =
      orders.all_new_values(before.orders, order => order.student, student => student == tx.user_id)
    kept_own_order = tx.keeps_rule("nobody orders for someone else", own_order)
    proved require kept_own_order

    tx.guard_rule("a new order adds up", audit.new_orders_add_up(before, after))
    tx.guard_rule("the stock gives what the sheets say", audit.sheets_match_stock(before, after))
    tx.guard_rule(
      "a new leftover can be weighed",
      audit.new_leftovers_can_be_weighed(before, after),
    )

    tx.guard_rule(
      "a new leftover has only what the term lists",
      audit.new_leftovers_are_stocked(before, after),
    )

    tx.guard_rule("a seat records each credit", audit.credits_are_recorded(before, after))
    tx.guard_rule("a jar keeps what's held in it", audit.no_gap_widens(before, after))
  }
}
