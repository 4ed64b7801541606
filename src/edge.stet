// An edge site: what it last reported, what it was told to do, and how much of that it has
// confirmed.
import server/store
import ./backlog { Backlog }
import ./split { Allotment, Split, nearest_first }
import ./splits {
  Assignment, Demand, Splits, add_centers, adds_up_to, cut, cut_barred_headroom, cut_headroom,
  exact_headroom_at, exact_load_on, has_lost_barred_headroom, has_lost_headroom, has_no_new_center,
  has_same_demand, has_same_visitors, load_on, stays_in_regions, wanted_load_on,
}
import ./sums { sum_le_across, sum_le_by_key }
import ./topology { Amounts, Rate, Topology }

part proofs/lagging

pub const max_edges = 256
pub const max_delay_ms = 60_000
pub const silent_after_steps = 12

pub type DelayMs = Int where 0 <= it <= max_delay_ms

pub type Edge {
  pub readonly delays: Map<Text, DelayMs> = Map(),  // It can't reach a center that isn't here.
  pub readonly splits: Splits = Map(),
  pub readonly version: Int = 0,  // The version of `splits`.
  pub readonly confirmed: Int = 0,
  // How many steps had been taken when it last reported or confirmed.
  pub readonly last_heard_step: Int = 0,
  backlogs: Map<Text, Backlog> = Map(),  // by center
  // For how many steps it has had a version to confirm, and has confirmed nothing new.
  pub readonly steps_behind: Int = 0,
  // Its own versions are all the numbers above this, up to `version`, so they needn't be listed.
  pub readonly joined_after: Int = 0,
  // For each class, the first step to leave it with unserved visitors since it last had none.
  pub readonly waiting_since: Map<Text, Int> = Map(),
}
  claim every method {
    @version <= old @version + 1 and @joined_after == old @joined_after
  }
  claim every method { @follows(old self) }
  claim every method except [withdraw_arrivals] { @keeps_arrivals_of(old self) }
  claim every method except [confirm] { @confirmed == old @confirmed }
  claim every method except [confirm, count_step] { @steps_behind == old @steps_behind }
  claim every method except [report, mark_waiting] { identical(@waiting_since, old @waiting_since) }
  claim every method except [mark_heard] { @last_heard_step == old @last_heard_step }
  claim every method except [issue, report] { has_same_demand(@splits, old @splits) }
  claim every method except [issue] {
    every center: Text { not @adds_to(old self, center) }
  }

pub Edge is store.Row

pub fn Edge.new(joined_after: Int = 0) -> Edge { Edge { version: joined_after, joined_after } }

pub spec fn Edge.exact_arriving(self, center: Str) -> Int {
  claim result >= 0

  @backlogs.get(center)?.exact_arriving() else 0
}

pub spec fn Edge.exact_leaving(self, center: Str) -> Int {
  @backlogs.get(center)?.exact_leaving() else 0
}

pub spec fn Edge.arriving_after(self, center: Str, version: Int) -> Int {
  claim 0 <= result <= @exact_arriving(center)

  @backlogs.get(center)?.arriving_after(version) else 0
}

pub spec fn Edge.leaving_after(self, center: Str, version: Int) -> Int {
  claim 0 <= result <= @exact_leaving(center)

  @backlogs.get(center)?.leaving_after(version) else 0
}

pub spec fn Edge.exact_rise(self, center: Str) -> Int { @backlogs.get(center)?.exact_rise() else 0 }

pub spec fn Edge.rise_after(self, center: Str, version: Int) -> Int {
  claim 0 <= result <= min(@exact_rise(center), @arriving_after(center, version))

  @backlogs.get(center)?.rise_after(version) else 0
}

// The most and the least that the backlogs allow for its sending a center, if it's using `version`.
pub spec fn Edge.most_sent(self, center: Str, version: Int) -> Int {
  exact_load_on(@splits, center) + @leaving_after(center, version)
}

pub spec fn Edge.least_sent(self, center: Str, version: Int) -> Int {
  max(exact_load_on(@splits, center) - @rise_after(center, version), 0)
}

// It still allows for all that `before` did, in each version that the edge may still be using.
// proofs/lagging.stet proves what that means for the traffic that the edge really sends.
pub spec fn Edge.follows(self, before: Edge) -> Bool {
  @version >= before.version and @confirmed >= before.confirmed and every center: Text, using: Int {
    if @confirmed <= using <= before.version {
      @most_sent(center, using) >= before.most_sent(center, using)
        and @least_sent(center, using) <= before.least_sent(center, using)
    }
  }
}

// A rise goes on counting as arriving until it's confirmed, even if a later version undoes it.
pub spec fn Edge.keeps_arrivals_of(self, before: Edge) -> Bool {
  every center: Text, using: Int {
    if @confirmed <= using <= before.version {
      @arriving_after(center, using) >= before.arriving_after(center, using)
    }
  }
}

// It has more planned for the center than `before`, or may send it more, or may move more to it.
pub spec fn Edge.adds_to(self, before: Edge, center: Str) -> Bool {
  rise = exact_load_on(@splits, center) - exact_load_on(before.splits, center)
  rise > 0
    or rise + @exact_leaving(center) > before.exact_leaving(center)
    or @exact_arriving(center) > before.exact_arriving(center)
}

pub fn Edge.planned(self, center: Str) -> Int { load_on(@splits, center) }

pub fn Edge.headroom(self, center: Str) -> Int {
  claim result == exact_headroom_at(@splits, center)

  var total = 0
  for _, split in @splits { total += split.headroom_at(center) }
  total
}

pub fn Edge.arriving(self, center: Str) -> Int {
  claim result == @exact_arriving(center)

  @backlogs.get(center)?.arriving() else 0
}

pub fn Edge.leaving(self, center: Str) -> Int {
  claim result == @exact_leaving(center)

  @backlogs.get(center)?.leaving() else 0
}

pub fn Edge.demand(self) -> Demand {
  claim every class: Text { result.get(class) == @splits.get(class)?.demand }

  var demand: Demand = Map()
  for class, split in @splits { demand[class] = split.demand }
  demand
}

fn Edge.assignment(self) -> Assignment {
  claim every class: Text {
    identical(result.get(class), @splits.get(class)?.allotment())
  }

  var assignment: Assignment = Map()
  for class, split in @splits { assignment[class] = split.allotment() }
  assignment
}

pub fn Edge.may_keep_headroom(self, class: Str, center: Str, topology: Topology) -> Bool {
  @delays.has(center) and topology.permits(class, center) and not topology.is_evacuated(center)
}

pub spec fn Edge.may_use(self, wanted: Assignment, topology: Topology) -> Bool {
  every class, shares in wanted {
    (every center, _ in shares.assigned { @delays.has(center) and topology.permits(class, center) })
      and every center, _ in shares.headroom { @may_keep_headroom(class, center, topology) }
  }
}

pub fn Edge.can_follow(self, wanted: Assignment, topology: Topology) -> Bool {
  claim result == @may_use(wanted, topology)

  wanted.all((class, shares) => {
    shares.assigned.all((center, _) => @delays.has(center) and topology.permits(class, center))
      and shares.headroom.all((center, _) => @may_keep_headroom(class, center, topology))
  })
}

// The split's visitors fill all of `shares` that it may use, including the headroom.
spec fn Edge.fills(self, class: Str, split: Split, shares: Allotment, topology: Topology) -> Bool {
  every center, _ in @delays {
    if topology.permits(class, center) {
      split.rate_to(center)
        == if topology.is_evacuated(center) {
          shares.rate_to(center)
        } else {
          shares.load_on(center)
        }
    }
  }
}

// A class only has unserved traffic if every center that it may use has all that `wanted` gives it.
pub spec fn Edge.serves(self, splits: Splits, wanted: Assignment, topology: Topology) -> Bool {
  every class, split in splits {
    if split.unserved > 0 and wanted.get(class) is some(shares) {
      @fills(class, split, shares, topology)
    }
  }
}

// The same, of the shares that it had `before`.
pub spec fn Edge.keeps_serving(self, before: Splits, topology: Topology) -> Bool {
  every class, split in @splits {
    if split.unserved > 0 and before.get(class) is some(was) {
      @fills(class, split, was.allotment(), topology)
    }
  }
}

// No split has more headroom than it wants, or any at a center that's evacuated or out of reach.
pub spec fn Edge.has_fair_headroom(self, splits: Splits, topology: Topology) -> Bool {
  every name, split in splits {
    percent = topology.classes.get(name)?.headroom_percent else 0
    100 * split.headroom.values().sum() < percent * split.demand + 100
      and every to, _ in split.headroom { @delays.has(to) and not topology.is_evacuated(to) }
  }
}

// Splits `demand` as `wanted` says, as far as the restrictions and the edge's reach allow.
pub fn Edge.fit(self, demand: Demand, wanted: Assignment, topology: Topology) -> Splits {
  claim adds_up_to(result, demand)
  claim stays_in_regions(result, topology)
  claim @serves(result, wanted, topology)
  claim @has_fair_headroom(result, topology)
  claim every class, split in result {
    every center: Text {
      split.load_on(center) <= (wanted.get(class)?.load_on(center) else 0)
    }
  }

  claim every center: Text {
    exact_load_on(result, center) <= wanted_load_on(wanted, center)
  } by {
    sum_le_across(result, wanted, split => split.load_on(center), shares => shares.load_on(center))
  }

  // A fall in demand comes off the last of these, so that it can't undo an evacuation.
  best_first = @delays.keys().sorted_by(center => (topology.is_evacuated(center), @delays[center]))
  in_service =
    nearest_first(best_first.filter(center => not topology.is_evacuated(center)), @delays)
  prove every center: Text { best_first.has(center) == @delays.has(center) }
  prove every center: Text {
    in_service.has(center) == (@delays.has(center) and not topology.is_evacuated(center))
  }

  var splits: Splits = Map()
  for class, rate in demand {
    invariant @serves(splits, wanted, topology)
    invariant @has_fair_headroom(splits, topology)

    usable = best_first.filter(center => topology.permits(class, center))
    open = in_service.filter(center => topology.permits(class, center))
    prove every center: Text {
      usable.has(center) == (@delays.has(center) and topology.permits(class, center))
    }

    prove every center: Text {
      open.has(center) == (usable.has(center) and not topology.is_evacuated(center))
    }

    most_headroom = topology.wanted_headroom(class, rate)
    splits[class] =
      Split.fit(rate, wanted.get(class) else Allotment {}, usable, open, most_headroom)
  }

  splits
}

// Fits the splits that it has to `demand`, which can only lower a load.
fn Edge.refit(self, demand: Demand, topology: Topology) -> Splits {
  claim adds_up_to(result, demand)
  claim stays_in_regions(result, topology)
  claim every center: Text {
    exact_load_on(result, center) <= exact_load_on(@splits, center)
  } by {
    sum_le_by_key(result, @splits, split => split.load_on(center))
  }

  @fit(demand, @assignment(), topology)
}

// A rise counts as arriving, and takes the place of what was leaving. A fall counts as leaving.
pub spec fn Edge.has_recorded(self, before: Edge, center: Str, rise: Int) -> Bool {
  @exact_arriving(center) == before.exact_arriving(center) + max(rise, 0)
    and @exact_leaving(center) == max(before.exact_leaving(center) - rise, 0)
}

// Makes these the edge's splits. They only get a new version if they're its first, or differ from
// the last.
pub fn Edge.issue(edit self, take splits: Splits) {
  claim identical(@splits, old splits)
  claim if old @version == @joined_after { @version > @joined_after }
  claim every center: Text {
    rise = exact_load_on(@splits, center) - exact_load_on(old @splits, center)
    @has_recorded(old self, center, rise)
  }

  version = @version + 1
  var centers = Set<Text>()
  add_centers(edit centers, @splits)
  add_centers(edit centers, splits)
  for center in centers {
    invariant every name: Text {
      rise = if _rest.has(name) {
        0
      } else {
        exact_load_on(splits, name) - exact_load_on(@splits, name)
      }

      @has_recorded(old self, name, rise)
    }

    invariant every name: Text, using: Int {
      rise = if _rest.has(name) {
        0
      } else {
        exact_load_on(splits, name) - exact_load_on(@splits, name)
      }

      if using < version {
        @arriving_after(name, using) >= (old self).arriving_after(name, using) + max(rise, 0)
          and @leaving_after(name, using) >= (old self).leaving_after(name, using) - rise
          and @rise_after(name, using) >= (old self).rise_after(name, using) + rise
      }
    }

    change = load_on(splits, center) - load_on(@splits, center)
    if change != 0 {
      @backlogs.get_or_insert(center, Backlog.new()).record(version, change)
    }
  }

  if @version == @joined_after or splits != @splits { @version = version }
  @splits = splits
}

// Fits the splits to a new report. Only a step may raise a center's load, so any extra demand
// that the headroom doesn't cover is unserved until then.
pub fn Edge.report(edit self, demand: Demand, take delays: Map<Text, DelayMs>, topology: Topology) {
  claim adds_up_to(@splits, demand) and @has_fair_headroom(@splits, topology)
  claim identical(@delays, old delays) and @keeps_serving(old @splits, topology)
  claim stays_in_regions(@splits, topology)
  claim every class: Text {
    @waiting_since.get(class)
      == if @has_unserved(class) { (old @waiting_since).get(class) } else { none }
  }

  @delays = delays
  splits = @refit(demand, topology)
  @issue(splits)
  @waiting_since = @waiting_since.filter((class, _) => @has_unserved(class))
}

// Takes traffic away from the centers that the restrictions no longer permit, and any headroom
// that's no longer wanted or allowed.
pub fn Edge.restrict(edit self, topology: Topology) {
  claim has_same_demand(@splits, old @splits) and @has_fair_headroom(@splits, topology)
  claim identical(@delays, old @delays) and @keeps_serving(old @splits, topology)
  claim stays_in_regions(@splits, topology)

  splits = @refit(@demand(), topology)
  @issue(splits)
}

// Takes away the headroom that it may no longer keep at a center. Unlike `restrict`, this never
// touches a visitor.
pub fn Edge.restrict_headroom(edit self, center: Str, topology: Topology) {
  claim has_same_visitors(@splits, old @splits)
  claim has_lost_barred_headroom(@splits, old @splits, center, topology)

  var splits = @splits
  cut_barred_headroom(edit splits, center, topology)
  @issue(splits)
}

pub fn Edge.mark_heard(edit self, step: Int) { @last_heard_step = step }

// The count stops once it's silent, so that a dead edge isn't saved again at every step.
pub spec fn Edge.steps_behind_after(self, steps: Int) -> Int {
  if steps > 0 and @version > @confirmed {
    min(@steps_behind + steps, silent_after_steps)
  } else {
    @steps_behind
  }
}

pub spec fn Edge.differs_only_in_counts(self, other: Edge) -> Bool {
  identical(self, Edge { ..other, steps_behind: @steps_behind, waiting_since: @waiting_since })
}

pub fn Edge.count_step(edit self) {
  claim @steps_behind == (old self).steps_behind_after(1)
  claim identical(self, Edge { ..old self, steps_behind: @steps_behind })

  if @version > @confirmed { @steps_behind = min(@steps_behind + 1, silent_after_steps) }
}

fn Edge.has_unserved(self, class: Str) -> Bool {
  @splits.get(class) is some(split) and split.unserved > 0
}

// Notes which classes this step has left with unserved visitors.
pub fn Edge.mark_waiting(edit self, step: Int) {
  claim identical(self, Edge { ..old self, waiting_since: @waiting_since })
  claim every class: Text {
    @waiting_since.get(class)
      == if @has_unserved(class) { some((old @waiting_since).get(class) else step) } else { none }
  }

  var waiting = Map<Text, Int>()
  for class, split in @splits {
    if split.unserved > 0 { waiting[class] = @waiting_since.get(class) else step }
  }

  @waiting_since = waiting
}

// A confirmation changes nothing unless it reaches a version of its own that it hadn't confirmed.
pub fn Edge.confirm(edit self, version: Int) {
  require version <= @version

  spec is_new = version > (old @confirmed) and version > (old @joined_after)
  claim identical(@splits, old @splits)
  claim is_new or identical(self, old self)
  claim if is_new {
    @confirmed == version and @steps_behind == 0 and every center: Text {
      @exact_arriving(center) == (old self).arriving_after(center, version)
        and @exact_leaving(center) == (old self).leaving_after(center, version)
    }
  }

  if version <= max(@confirmed, @joined_after) { return }
  @confirmed = version
  @steps_behind = 0
  for _, edit backlog in @backlogs { backlog.confirm(version) }
  @backlogs.retain((_, backlog) => not backlog.is_empty())
}

// Takes as much of `excess` as it can out of the edge's headroom, and returns the rest.
pub fn Edge.shed_headroom(edit self, excess: Amounts) -> Amounts {
  claim has_lost_headroom(@splits, old @splits, excess, result)

  var splits = @splits
  left = cut_headroom(edit splits, excess)
  @issue(splits)
  left
}

// Takes as much of `excess` as it can off the edge's loads, and returns the rest. The headroom goes
// from every center first, so that no visitor is moved into any that's about to be cut.
pub fn Edge.shed(edit self, excess: Amounts) -> Amounts {
  claim every center: Text {
    load = exact_load_on(old @splits, center)
    amount = excess.get(center) else 0
    exact_load_on(@splits, center) == max(load - amount, 0)
      and (result.get(center) else 0) == max(amount - load, 0)
  }

  claim has_same_demand(@splits, old @splits)
  claim has_no_new_center(@splits, old @splits)

  var splits = @splits, left: Amounts = Map()
  visitors = cut_headroom(edit splits, excess)
  spec trimmed = splits
  for center, amount in visitors {
    invariant every name: Text {
      load = exact_load_on(trimmed, name)
      done = if _rest.has(name) { 0 } else { visitors.get(name) else 0 }
      exact_load_on(splits, name) == max(load - done, 0)
        and (left.get(name) else 0) == max(done - load, 0)
    }

    invariant has_no_new_center(splits, @splits)

    left[center] = cut(edit splits, center, amount, @delays)
  }

  prove every name: Text { exact_load_on(splits, name) <= exact_load_on(@splits, name) }
  prove has_same_demand(splits, @splits)
  @issue(splits)
  left
}

// Cuts each load to the least that the edge may be sending, so that a dead edge can't hold a
// center's warming limit for ever. It may have made its rises, so they go on holding capacity.
pub fn Edge.withdraw_arrivals(edit self) {
  claim every center: Text {
    exact_load_on(@splits, center)
      == max(exact_load_on(old @splits, center) - (old self).exact_rise(center), 0)
  }

  claim has_same_demand(@splits, old @splits)
  claim has_no_new_center(@splits, old @splits)

  var rises: Amounts = Map()
  for center, backlog in @backlogs {
    invariant every name: Text {
      (rises.get(name) else 0) == if _rest.has(name) { 0 } else { @exact_rise(name) }
    }

    rises[center] = backlog.rise()
  }

  _ = @shed(rises)
  for _, edit backlog in @backlogs { backlog.forget_arrivals() }
}
