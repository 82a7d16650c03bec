// The stored data, and the rules that every change has to follow.
import server/saved_state { Tx }
import server/store
import ./access
import ./exercise { Exercise }

pub type State { pub exercises: store.Table<Text, Exercise> = store.Table() }
pub State is store.Tables

pub const database = saved_state.Database<State>.new()

pub State is saved_state.Stored {
  keeps_members = true

  fn rules(before: State, after: State, edit tx: Tx) {
    State { exercises } = after

    by_teacher = exercises.all_changes(before.exercises, (_, _, _) => access.is_by_teacher(tx))
    tx.guard_rule("only the teacher can add or remove an exercise", by_teacher)

    // Results are about one program and its bugs, so an edit would make them wrong.
    is_unedited =
      exercises.all_changes(before.exercises, (_, was, now) => was is none or now is none)
    tx.guard_rule("an exercise is never edited", is_unedited)
  }
}
