// The stored data, and the rules that every change to it has to pass.
import server/saved_state { Tx }
import server/store
import ./edge { Edge }
import ./topology { Center, Class, Topology }

pub type State {
  pub centers: store.Table<Text, Center> = store.Table(),
  pub classes: store.Table<Text, Class> = store.Table(),
  pub edges: store.Table<Text, Edge> = store.Table(),
  last_version: Int = 0,
}

pub State is store.Tables

pub const database = saved_state.Database<State>.new()

pub fn State.topology(self) -> Topology {
  Topology { centers: @centers.all().to_map(), classes: @classes.all().to_map() }
}

// All edges share one counter, so that if one is removed and comes back, a late confirmation of an
// old version can't be taken for a new one.
pub fn State.new_version(edit self) -> Int {
  @last_version += 1
  @last_version
}

// The rules don't call the code that they check, so that one slip can't get past both.
pub State is saved_state.Stored {
  fn rules(before: State, after: State, edit tx: Tx) {
    State { centers, classes, edges, last_version: _ } = after

    stay_put = centers.all_changes(before.centers, (_, old_center, new_center) => {
      old_center is none or new_center is none or old_center?.region == new_center?.region
    })

    tx.guard_rule(
      "a center stays in its region",
      stay_put,
      message: "A center can't change region.",
    )

    in_regions = edges.all_changes(before.edges, (_, _, new_edge) => {
      after.keeps_to_regions(new_edge else return true)
    })
      and classes.all_changes(before.classes, (_, _, _) => {
        edges.all().values().all(site => after.keeps_to_regions(site))
      })

    tx.guard_rule("restricted traffic stays in its regions", in_regions)
  }
}

fn State.keeps_to_regions(self, site: Edge) -> Bool {
  site.splits.all((name, split) => {
    class = @classes.get(name) else return false
    regions = class.regions else return true
    split.assigned.all((to, _) => @centers.get(to) is some(center) and regions.has(center.region))
  })
}
