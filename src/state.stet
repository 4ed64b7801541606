// The stored data, and the rules that every change to it has to pass.
import server/saved_state { Tx }
import server/store
import ./callers { ForEdge }
import ./dispatch/dispatch
import ./edge { DelayMs, Edge, silent_after_steps }
import ./fleet { Fleet }
import ./planning/proposal { Proposal }
import ./splits {
  Demand, Splits, exact_headroom_at, exact_load_on, has_lost_barred_headroom, has_same_demand,
  has_same_visitors, stays_in_regions,
}
import ./sums { entries_sum_le, sum_le_by_key }
import ./topology { Center, Class, Name, Topology }

part proofs/saving

pub type State {
  pub centers: store.Table<Text, Center> = store.Table(),
  pub classes: store.Table<Text, Class> = store.Table(),
  pub readonly edges: store.Table<Text, Edge> = store.Table(),
  pub evacuated_regions: Set<Text> = Set(),
  pub readonly steps_taken: Int = 0,
  last_version: Int = 0,  // No edge that has been removed had a version above this.
}

pub State is store.Tables

pub const database = saved_state.Database<State>.new()

pub fn State.topology(self) -> Topology {
  claim every name: Text { identical(result.centers.get(name), @centers.row(name)) }
  claim every name: Text { identical(result.classes.get(name), @classes.row(name)) }
  claim identical(result.evacuated_regions, @evacuated_regions)

  Topology {
    centers: @centers.all().to_map(),
    classes: @classes.all().to_map(),
    evacuated_regions: @evacuated_regions,
  }
}

pub fn State.fleet(self) -> Fleet {
  Fleet { topology: @topology(), edges: @edges.all().to_map(), steps_taken: @steps_taken }
}

spec fn State.total(self, amount: fn(Edge) -> Int) -> Int {
  @edges.contents().entry_list().sum(entry => amount(entry.value))
}

spec fn State.planned(self, center: Str) -> Int {
  @total(site => exact_load_on(site.splits, center))
}

spec fn State.headroom(self, center: Str) -> Int {
  @total(site => exact_headroom_at(site.splits, center))
}

spec fn State.arriving(self, center: Str) -> Int { @total(site => site.exact_arriving(center)) }

spec fn State.leaving(self, center: Str) -> Int { @total(site => site.exact_leaving(center)) }

spec fn State.adds_nothing(self, before: State, center: Str) -> Bool {
  every name: Text {
    if @edges.row(name) is some(site) {
      not site.adds_to(before.edges.row(name) else Edge.new(), center)
    }
  }
}

// No center is left over its capacity, or with more headroom than its warming limit. One where any
// edge gains isn't evacuated, and is within both of its limits whichever splits the edges are
// using.
spec fn State.is_safe_step_from(self, before: State) -> Bool {
  every name: Text {
    if @centers.row(name) is some(center) {
      @planned(name) <= center.capacity
        and @headroom(name) <= center.warming_limit
        and (@adds_nothing(before, name)
          or (not center.is_evacuated
            and not @evacuated_regions.has(center.region)
            and @planned(name) - before.planned(name) <= center.warming_limit
            and @arriving(name) <= center.warming_limit
            and @planned(name) + @leaving(name) <= center.capacity))
    }
  }
}

// Each edge still allows for its old splits, and only a silent one has had its arrivals withdrawn.
// Only steps count against an edge that's behind, and only a new confirmation clears that count.
spec fn State.follows(self, before: State) -> Bool {
  every name: Text {
    if @edges.row(name) is some(site) and before.edges.row(name) is some(was) {
      steps = @steps_taken - before.steps_taken
      site.follows(was)
        and site.steps_behind
          == (if site.confirmed > was.confirmed { 0 } else { was.steps_behind_after(steps) })
        and (site.keeps_arrivals_of(was)
          or @steps_taken - was.last_heard_step >= silent_after_steps
          or site.steps_behind >= silent_after_steps)
    }
  }
}

// An edge that's added may have been here before, and would ignore a version older than its last.
spec fn State.starts_edges_ahead_of(self, before: State) -> Bool {
  @last_version >= before.last_version and every name: Text {
    if @edges.row(name) is some(site) {
      before.edges.row(name) is not none or site.version > site.joined_after >= before.last_version
    } else if before.edges.row(name) is some(removed) {
      removed.version <= @last_version
    }
  }
}

// No restricted class has a share or headroom outside its regions.
spec fn State.is_in_regions(self) -> Bool {
  every name: Text {
    if @edges.row(name) is some(site) {
      every key, split in site.splits {
        if @classes.row(key) is some(class) and class.regions is some(regions) {
          every to: Text {
            split.load_on(to) == 0
              or (@centers.row(to) is some(center) and regions.has(center.region))
          }
        }
      }
    }
  }
}

pub proof fn new_state_is_in_regions() { claim State {}.is_in_regions() }

// If the edge is here, it was `before` too, and had the same demand.
spec fn State.keeps_demand(self, before: State, name: Str) -> Bool {
  if @edges.row(name) is some(site) {
    before.edges.row(name) is some(was) and has_same_demand(site.splits, was.splits)
  }
}

// Nor has it been heard from since.
spec fn State.has_no_word_from(self, before: State, name: Str) -> Bool {
  @keeps_demand(before, name)
    and if @edges.row(name) is some(site) {
      site.last_heard_step == before.edges.row(name)?.last_heard_step
    }
}

// An edge's first report adds it.
pub fn State.take_report(
  edit self,
  caller: ForEdge,
  demand: Demand,
  take delays: Map<Text, DelayMs>,
) {
  claim every name: Text { name == caller.edge or @has_no_word_from(old self, name) }
  claim @edges.row(caller.edge)?.last_heard_step == @steps_taken

  var site = @edges.get(caller.edge) else Edge.new(joined_after: @highest_version())
  site.report(demand, delays, @topology())
  site.mark_heard(@steps_taken)
  @edges.put(caller.edge, site)
}

pub fn State.take_confirmation(edit self, caller: ForEdge, version: Int) {
  claim every name: Text { name == caller.edge or @has_no_word_from(old self, name) }
  claim @edges.row(caller.edge)?.last_heard_step == @steps_taken
  claim @keeps_demand(old self, caller.edge)

  var site = @edges.get(caller.edge) else panic("an unknown edge has no version to confirm")
  site.confirm(version)
  site.mark_heard(@steps_taken)
  @edges.put(caller.edge, site)
}

pub fn State.remove_edge(edit self, removed: Str) {
  claim every name: Text { @has_no_word_from(old self, name) }

  site = @edges.get(removed) else panic("an unknown edge can't be removed")
  @last_version = max(@last_version, site.version)
  @edges.remove(removed)
}

// Fits every edge to the classes and the evacuations as they are now.
pub fn State.restrict_edges(edit self) {
  claim every name: Text { @has_no_word_from(old self, name) }
  claim @is_in_regions()
  claim @follows(old self) and @steps_taken == old @steps_taken
  claim every center: Text { @adds_nothing(old self, center) }
  claim every name: Text {
    (@edges.row(name) is none) == ((old @edges).row(name) is none)
  }

  known = @topology()
  names = @edges.all().keys()
  for done, name in names {
    invariant every i in 0..done {
      @edges.row(names[i]) is some(site) and stays_in_regions(site.splits, known)
    }

    invariant every key: Text { (@edges.row(key) is none) == ((old @edges).row(key) is none) }

    _ = @edges.update(name, site => site.restrict(known))
  }
}

// Every visitor who's assigned to the center may be sent to this region.
spec fn State.visitors_may_go(self, center: Str, region: Name) -> Bool {
  every name: Text {
    if @edges.row(name) is some(site) {
      every key, split in site.splits {
        if @classes.row(key) is some(class) and class.regions is some(regions) {
          split.rate_to(center) == 0 or regions.has(region)
        }
      }
    }
  }
}

spec fn State.keeps_visitors_of(self, before: State) -> Bool {
  every name: Text {
    if before.edges.row(name) is some(was) {
      @edges.row(name) is some(site) and has_same_visitors(site.splits, was.splits)
    }
  }
}

fn State.may_refile(self, center: Str, region: Name) -> Bool {
  claim result == @visitors_may_go(center, region)

  @edges.all().values().all(site => {
    site.splits.all((class, split) => {
      regions = @classes.get(class)?.regions else return true
      split.rate_to(center) == 0 or regions.has(region)
    })
  })
}

// Puts a center in another region, with all of its visitors and whatever headroom may stay. Returns
// false if some of those visitors are restricted from going there, since it may not drop them.
pub fn State.correct_region(edit self, center: Str, region: Name) -> Bool {
  claim result == (old self).visitors_may_go(center, region)
  claim result or identical(self, old self)
  claim if result and (old @centers).row(center) is some(was) {
    @centers.row(center) == Center { ..was, region }
  }

  claim @keeps_visitors_of(old self)
  claim every name: Text { @has_no_word_from(old self, name) }
  claim if (old self).is_in_regions() { @is_in_regions() }
  claim @follows(old self) and @steps_taken == old @steps_taken
  claim every to: Text { @adds_nothing(old self, to) }

  filed = @centers.get(center) else panic("an unknown center has no region to correct")
  if not @may_refile(center, region) { return false }

  @centers.put(center, Center { ..filed, region })
  known = @topology()
  names = @edges.all().keys()
  for done, name in names {
    invariant every key: Text {
      if names[..done].has(key) {
        @edges.row(key) is some(site)
          and (old @edges).row(key) is some(was)
          and has_same_visitors(site.splits, was.splits)
          and has_lost_barred_headroom(site.splits, was.splits, center, known)
      } else {
        identical(@edges.row(key), (old @edges).row(key))
      }
    }

    _ = @edges.update(name, site => site.restrict_headroom(center, known))
  }

  true
}

pub fn State.take_step(edit self, proposal: Proposal, least_gain: DelayMs) {
  claim every name: Text { @has_no_word_from(old self, name) }
  claim if (old self).is_in_regions() { @is_in_regions() }
  claim @steps_taken == old @steps_taken + 1
  claim @follows(old self) and @is_safe_step_from(old self)
  claim every name: Text {
    (@edges.row(name) is none) == ((old @edges).row(name) is none)
  }

  var stepped = @fleet()
  spec loaded = stepped
  plan = dispatch.complete(stepped, proposal, least_gain)
  stepped.take_step(plan)
  @steps_taken = stepped.steps_taken
  for name, site in stepped.edges {
    invariant every key: Text {
      if stepped.edges.has(key) and not _rest.has(key) {
        @edges.row(key) == stepped.edges.get(key)
      } else {
        identical(@edges.row(key), (old @edges).row(key))
      }
    }

    if @edges.get(name) != site { @edges.put(name, site) }
  }

  proof step_is_saved(old self, self, loaded, stepped)
  proof regions_agree(old self, loaded)
  proof regions_agree(self, stepped)
}

// An edge starts above every version so far, so that if one is removed and comes back, a late
// confirmation of an old version can't be taken for a new one.
fn State.highest_version(self) -> Int {
  claim result >= @last_version

  var highest = @last_version
  for site in @edges.all().values() { highest = max(highest, site.version) }
  highest
}

// The rules don't call `Topology.permits` or `Fleet.room`, so that one slip can't get past both.
pub State is saved_state.Stored {
  fn rules(before: State, after: State, edit tx: Tx) {
    State { centers, classes, edges, evacuated_regions: _, steps_taken: _, last_version: _ } = after

    none_stranded = after.strands_nothing(before)
    tx.guard_rule(
      "a center in use is never removed",
      none_stranded,
      message: "Edges may still be sending to it.",
    )

    none_reported = classes.all_changes(before.classes, (name, _, new_class) => {
      new_class is not none or edges.all().values().all(site => not site.splits.has(name))
    })

    tx.guard_rule(
      "a class in use is never removed",
      none_reported,
      message: "Edges still report it.",
    )

    in_regions = edges.all_changes(before.edges, (_, _, new_edge) => {
      after.keeps_to_regions(new_edge else return true)
    })
      and classes.all_changes(before.classes, (_, _, _) => {
        edges.all().values().all(site => after.keeps_to_regions(site))
      })
      and centers.all_changes(before.centers, (_, old_center, new_center) => {
        old_center is none
          or new_center is none
          or old_center?.region == new_center?.region
          or edges.all().values().all(site => after.keeps_to_regions(site))
      })

    tx.guard_rule("restricted traffic stays in its regions", in_regions)

    cleared = centers.all().keys().all(name => keeps_clear(before, after, name))
    tx.guard_rule("an evacuated center has no headroom", cleared)

    in_limits = keeps_to_limits(before, after)
    tx.guard_rule("only a step raises a center's load, and only within its limits", in_limits)

    // These never run. They're proved of every change that a route or the stepper can make.
    if not tx.skips_proof {
      proved require if before.is_in_regions() and none_stranded { after.is_in_regions() }

      proved require after.follows(before)
      proved require after.starts_edges_ahead_of(before)
      proved require if after.steps_taken == before.steps_taken {
        every center: Text { after.adds_nothing(before, center) }
      } else {
        after.is_safe_step_from(before)
      }
    }
  }
}

spec fn State.has_no_share_of(self, center: Str) -> Bool {
  every name: Text {
    if @edges.row(name) is some(site) {
      site.exact_leaving(center) == 0
        and every _, split in site.splits { split.load_on(center) == 0 }
    }
  }
}

fn State.is_unused(self, center: Str) -> Bool {
  claim result == @has_no_share_of(center)

  @edges.all().values().all(site => site.planned(center) + site.leaving(center) == 0)
}

// No edge may still be sending to a center that has been removed.
fn State.strands_nothing(self, before: State) -> Bool {
  claim if result {
    every name: Text {
      before.centers.row(name) is none or @centers.row(name) is not none or @has_no_share_of(name)
    }
  }

  before.centers.all().keys().all(name => @centers.has(name) or @is_unused(name))
}

fn State.keeps_to_regions(self, site: Edge) -> Bool {
  site.splits.all((name, split) => {
    class = @classes.get(name) else return false
    regions = class.regions else return true
    used = split.assigned.keys() + split.headroom.keys()
    used.all(to => @centers.get(to) is some(center) and regions.has(center.region))
  })
}

fn State.has_evacuated(self, name: Str) -> Bool {
  @centers.get(name) is some(center)
    and (center.is_evacuated or @evacuated_regions.has(center.region))
}

fn keeps_clear(before: State, after: State, center: Str) -> Bool {
  if not after.has_evacuated(center) { return true }
  if not before.has_evacuated(center) {
    return after.edges.all().values().all(site => site.headroom(center) == 0)
  }

  after.edges.all_changes(
    before.edges,
    (_, _, new_edge) => (new_edge?.headroom(center) else 0) == 0,
  )
}

// Each edge is judged by itself, since one that's told to leave a center may not have left yet.
fn is_raised(before: Edge, after: Edge, center: Str) -> Bool {
  rise = after.planned(center) - before.planned(center)
  rise > 0
    or rise + after.leaving(center) > before.leaving(center)
    or after.arriving(center) > before.arriving(center)
}

fn keeps_to_limits(before: State, after: State) -> Bool {
  raised = after.centers.all().to_list().filter(((name, _)) => {
    not after.edges.all_changes(before.edges, (_, old_edge, new_edge) => {
      not is_raised(old_edge else Edge.new(), new_edge else return true, name)
    })
  })

  if raised.is_empty() { return true }

  // Reading the rows is slow, and reports are waiting, so it's done once for all of the centers.
  (old_edges, new_edges) = (before.edges.all().values(), after.edges.all().values())
  after.steps_taken == before.steps_taken + 1 and raised.all(((name, center)) => {
    planned = new_edges.sum(site => site.planned(name))
    not center.is_evacuated
      and not after.evacuated_regions.has(center.region)
      and planned - old_edges.sum(site => site.planned(name)) <= center.warming_limit
      and new_edges.sum(site => site.arriving(name)) <= center.warming_limit
      and planned + new_edges.sum(site => site.leaving(name)) <= center.capacity
  })
}
