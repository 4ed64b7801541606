// An edge site: what it last reported, what it was told to do, and how much of that it has
// confirmed.
import server/store
import ./backlog { Backlog }
import ./split { Allotment, Split, nearest_first }
import ./splits {
  Assignment, Demand, Splits, add_centers, adds_up_to, cut, cut_barred_headroom, cut_headroom,
  exact_headroom_at, exact_load_on, has_lost_barred_headroom, has_lost_headroom, has_no_new_center,
  has_same_demand, has_same_visitors, load_on, stays_in_regions, wanted_load_on,
}
import ./sums { sum_le_across, sum_le_by_key }
import ./topology { Amounts, Rate, Topology }

part edge/bounds, edge/cuts, edge/fitting, proofs/lagging

pub const max_edges = 256
pub const max_delay_ms = 60_000
pub const silent_after_steps = 12

pub type DelayMs = Int where 0 <= it <= max_delay_ms

pub type Edge {
  pub readonly delays: Map<Text, DelayMs> = Map(),  // It can't reach a center that isn't here.
  pub readonly splits: Splits = Map(),
  pub readonly version: Int = 0,  // The version of `splits`.
  pub readonly confirmed: Int = 0,
  // How many steps had been taken when it last reported or confirmed.
  pub readonly last_heard_step: Int = 0,
  backlogs: Map<Text, Backlog> = Map(),  // by center
  // For how many steps it has had a version to confirm, and has confirmed nothing new.
  pub readonly steps_behind: Int = 0,
  // Its own versions are all the numbers above this, up to `version`, so they needn't be listed.
  pub readonly joined_after: Int = 0,
  // For each class, the first step to leave it with unserved visitors since it last had none.
  pub readonly waiting_since: Map<Text, Int> = Map(),
}
  claim every method {
    @version <= old @version + 1 and @joined_after == old @joined_after
  }
  claim every method { @follows(old self) }
  claim every method except [withdraw_arrivals] { @keeps_arrivals_of(old self) }
  claim every method except [confirm] { @confirmed == old @confirmed }
  claim every method except [confirm, count_step] { @steps_behind == old @steps_behind }
  claim every method except [report, mark_waiting] { identical(@waiting_since, old @waiting_since) }
  claim every method except [mark_heard] { @last_heard_step == old @last_heard_step }
  claim every method except [issue, report] { has_same_demand(@splits, old @splits) }
  claim every method except [issue] {
    every center: Text { not @adds_to(old self, center) }
  }

pub Edge is store.Row

pub fn Edge.new(joined_after: Int = 0) -> Edge { Edge { version: joined_after, joined_after } }

pub fn Edge.planned(self, center: Str) -> Int { load_on(@splits, center) }

pub fn Edge.headroom(self, center: Str) -> Int {
  claim result == exact_headroom_at(@splits, center)

  var total = 0
  for _, split in @splits { total += split.headroom_at(center) }
  total
}

pub fn Edge.arriving(self, center: Str) -> Int {
  claim result == @exact_arriving(center)

  @backlogs.get(center)?.arriving() else 0
}

pub fn Edge.leaving(self, center: Str) -> Int {
  claim result == @exact_leaving(center)

  @backlogs.get(center)?.leaving() else 0
}

// Makes these the edge's splits. They only get a new version if they're its first, or differ from
// the last.
pub fn Edge.issue(edit self, take splits: Splits) {
  claim identical(@splits, old splits)
  claim if old @version == @joined_after { @version > @joined_after }
  claim every center: Text {
    rise = exact_load_on(@splits, center) - exact_load_on(old @splits, center)
    @has_recorded(old self, center, rise)
  }

  version = @version + 1
  var centers = Set<Text>()
  add_centers(edit centers, @splits)
  add_centers(edit centers, splits)
  for center in centers {
    invariant every name: Text {
      rise = if _rest.has(name) {
        0
      } else {
        exact_load_on(splits, name) - exact_load_on(@splits, name)
      }

      @has_recorded(old self, name, rise)
    }

    invariant every name: Text, using: Int {
      rise = if _rest.has(name) {
        0
      } else {
        exact_load_on(splits, name) - exact_load_on(@splits, name)
      }

      if using < version {
        @arriving_after(name, using) >= (old self).arriving_after(name, using) + max(rise, 0)
          and @leaving_after(name, using) >= (old self).leaving_after(name, using) - rise
          and @rise_after(name, using) >= (old self).rise_after(name, using) + rise
      }
    }

    change = load_on(splits, center) - load_on(@splits, center)
    if change != 0 {
      @backlogs.get_or_insert(center, Backlog.new()).record(version, change)
    }
  }

  if @version == @joined_after or splits != @splits { @version = version }
  @splits = splits
}

pub fn Edge.mark_heard(edit self, step: Int) { @last_heard_step = step }

// The count stops once it's silent, so that a dead edge isn't saved again at every step.
pub spec fn Edge.steps_behind_after(self, steps: Int) -> Int {
  if steps > 0 and @version > @confirmed {
    min(@steps_behind + steps, silent_after_steps)
  } else {
    @steps_behind
  }
}

pub spec fn Edge.differs_only_in_counts(self, other: Edge) -> Bool {
  identical(self, Edge { ..other, steps_behind: @steps_behind, waiting_since: @waiting_since })
}

pub fn Edge.count_step(edit self) {
  claim @steps_behind == (old self).steps_behind_after(1)
  claim identical(self, Edge { ..old self, steps_behind: @steps_behind })

  if @version > @confirmed { @steps_behind = min(@steps_behind + 1, silent_after_steps) }
}

fn Edge.has_unserved(self, class: Str) -> Bool {
  @splits.get(class) is some(split) and split.unserved > 0
}

// Notes which classes this step has left with unserved visitors.
pub fn Edge.mark_waiting(edit self, step: Int) {
  claim identical(self, Edge { ..old self, waiting_since: @waiting_since })
  claim every class: Text {
    @waiting_since.get(class)
      == if @has_unserved(class) { some((old @waiting_since).get(class) else step) } else { none }
  }

  var waiting = Map<Text, Int>()
  for class, split in @splits {
    if split.unserved > 0 { waiting[class] = @waiting_since.get(class) else step }
  }

  @waiting_since = waiting
}

// A confirmation changes nothing unless it reaches a version of its own that it hadn't confirmed.
pub fn Edge.confirm(edit self, version: Int) {
  require version <= @version

  spec is_new = version > (old @confirmed) and version > (old @joined_after)
  claim identical(@splits, old @splits)
  claim is_new or identical(self, old self)
  claim if is_new {
    @confirmed == version and @steps_behind == 0 and every center: Text {
      @exact_arriving(center) == (old self).arriving_after(center, version)
        and @exact_leaving(center) == (old self).leaving_after(center, version)
    }
  }

  if version <= max(@confirmed, @joined_after) { return }
  @confirmed = version
  @steps_behind = 0
  for _, edit backlog in @backlogs { backlog.confirm(version) }
  @backlogs.retain((_, backlog) => not backlog.is_empty())
}
