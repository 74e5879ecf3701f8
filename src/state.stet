// The stored data, and the rules that every change to it has to follow.
import server/private_rows { Private }
import server/saved_state { Tx }
import server/store
import ./study { Study }

pub type State {
  // By id. Each row's owner is the study itself, since several people share it.
  pub studies: store.Table<Text, Private<Study>> = store.Table(),
}

pub State is store.Tables

pub const database = saved_state.Database<State>.new()

pub State is saved_state.Stored {
  keeps_members = true

  fn rules(before: State, after: State, edit tx: Tx) {
    State { studies } = after  // A new table won't compile until it's listed here.

    is_unedited = studies.all_changes(before.studies, (_, was, now) => was is none or now is none)
    tx.guard_rule("a study is never edited", is_unedited)
  }
}
