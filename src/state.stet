// The stored data, and the rules that every change to it has to pass.
import server/saved_state { Tx }
import server/store
import ./topology { Center }

pub type State { pub centers: store.Table<Text, Center> = store.Table() }

pub State is store.Tables

pub const database = saved_state.Database<State>.new()

pub State is saved_state.Stored {
  fn rules(before: State, after: State, edit tx: Tx) {
    State { centers } = after

    stay_put = centers.all_changes(before.centers, (_, old_center, new_center) => {
      old_center is none or new_center is none or old_center?.region == new_center?.region
    })

    tx.guard_rule(
      "a center stays in its region",
      stay_put,
      message: "A center can't change region.",
    )
  }
}
