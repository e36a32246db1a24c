// The stored data, and the rules that every change to it follows.
import server/saved_state { Tx }
import server/store
import ./scale { Scale }
import ./supply { Name, Supply }

pub const teacher_role = 1

pub data Term { name: Name, scale: Scale, supply: Supply }

pub type State { pub terms: store.Table<Text, Term> = store.Table() }
pub State is store.Tables

pub const database = saved_state.Database<State>.new()

pub State is saved_state.Stored {
  keeps_members = true

  // Routes refuse what would break these, so they're for the day that a route has a bug.
  fn rules(before: State, after: State, edit tx: Tx) {
    // A new table won't compile until it's listed here.
    State { terms } = after
    is_teacher = tx.role >= teacher_role

    teacher_sets_terms = terms.all_changes(before.terms, (_, _, _) => is_teacher)
    tx.guard_rule("only the teacher sets up a term", teacher_sets_terms)
  }
}
