// The stored data, and the rules that every change to it has to follow.
import server/saved_state { Tx }
import server/store
import ./access
import ./terms { max_licenses, Terms }

pub type State { pub licenses: store.Table<Text, Terms> = store.Table() }
pub State is store.Tables

pub const database = saved_state.Database<State>.new()

pub State is saved_state.Stored {
  keeps_members = true

  // This runs after every change, whichever route made it. If a rule is broken, nothing is saved.
  fn rules(before: State, after: State, edit tx: Tx) {
    State { licenses: _ } = after  // A new table won't compile until it's listed here.
    guard_licenses(before, after, edit tx)
  }
}

fn guard_licenses(before: State, after: State, edit tx: Tx) {
  licenses = after.licenses
  by_steward = licenses.all_changes(before.licenses, (_, _, _) => access.is_steward(tx))
  tx.guard_rule("only a steward can change the table of terms", by_steward)

  is_complete = licenses.all_changes(before.licenses, (_, _, row) => {
    row is some(terms) and terms.references().all(id => licenses.has(id))
  })

  tx.guard_rule("a license is never removed, and mentions only others in the table", is_complete)

  tx.guard_rule(
    "the table has at most 100 licenses",
    licenses.size() <= max_licenses,
    message: "The table of terms is full.",
  )
}
