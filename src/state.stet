// The stored data, and the rules that every change to it follows.
import server/saved_state { Tx }
import server/store
import ./access
import ./term { Term }

pub type State { pub terms: store.Table<Text, Term> = store.Table() }
pub State is store.Tables

pub const database = saved_state.Database<State>.new()

pub State is saved_state.Stored {
  keeps_members = true

  fn rules(before: State, after: State, edit tx: Tx) {
    // A new table won't compile until it's listed here.
    State { terms } = after

    is_principal = tx.role >= access.principal_role
    by_principal = terms.all_changes(before.terms, (_, _, _) => is_principal)
    tx.guard_rule("only the principal changes the published schedule", by_principal)
  }
}
