// A whole step, and the order of its parts. Whatever plan it's given, it's proved to be safe.
part of fleet

// Takes a whole step. Each of its parts may give an edge a new version.
pub fn Fleet.take_step(edit self, plan: Plan) {
  claim @is_safe_step_from(old self)
  claim @is_within_capacity() and @can_warm_for_headroom()
  claim @keeps_demand_of(old self)
  claim @follows(old self) and @steps_taken == old @steps_taken + 1
  claim if (old self).keeps_to_regions() { @keeps_to_regions() }

  // A step that refused every plan, or dropped visitors by itself, would meet the claims above.
  claim if (old self).allows(plan) and (old self).is_within_capacity() {
    every name, edge in @edges {
      @counts_as_silent(edge)
        or if plan.get(name) is some(wanted) {
          carries_out(edge.splits, wanted)
        } else {
          (old @edges).get(name) is some(was) and has_same_visitors(edge.splits, was.splits)
        }
    }
  }

  @count_step()
  proof counting_moves_nothing(old self, self, plan)
  @issue_and_cut(plan)
  spec issued = self
  @mark_waiting()
  proof stays_safe(old self, issued, self)
}

// This comes first, so that a step doesn't count against a version that it issues itself.
fn Fleet.count_step(edit self) {
  claim @has_same_splits(old self) and @keeps_demand_of(old self)
  claim @follows(old self) and @steps_taken == old @steps_taken + 1
  claim if (old self).keeps_to_regions() { @keeps_to_regions() }

  @steps_taken += 1
  for _, edit edge in @edges { edge.count_step() }
}

// Issues the plan, and then the cuts that silence and lowered limits call for.
fn Fleet.issue_and_cut(edit self, plan: Plan) {
  claim @is_safe_step_from(old self)
  claim @is_within_capacity() and @can_warm_for_headroom()
  claim @keeps_demand_of(old self)
  claim @follows(old self) and @steps_taken == old @steps_taken
  claim if (old self).keeps_to_regions() { @keeps_to_regions() }

  claim if (old self).allows(plan) and (old self).is_within_capacity() {
    every name, edge in @edges {
      @counts_as_silent(edge)
        or if plan.get(name) is some(wanted) {
          carries_out(edge.splits, wanted)
        } else {
          (old @edges).get(name) is some(was) and has_same_visitors(edge.splits, was.splits)
        }
    }
  }

  @issue_plan(plan)
  spec issued = self
  @withdraw_from_silent()
  prove every center, _ in @topology.centers {
    @exact_planned(center) <= issued.exact_planned(center)
  } by {
    totals_dont_rise(issued, self, center)
  }

  proof stays_within_capacity(old self, issued)
  prove if (old self).is_within_capacity() { @is_within_capacity() }
  @cut_to_limits()
  prove if (old self).is_within_capacity() {
    every name, edge in @edges {
      @counts_as_silent(edge)
        or (issued.edges.get(name) is some(was)
          and has_same_visitors(edge.splits, was.splits)
          and has_no_more_load(edge.splits, was.splits))
    }
  }

  proof stays_safe(old self, issued, self)
}

// Frees the warming limit that silent edges hold for the next step.
fn Fleet.withdraw_from_silent(edit self) {
  claim every name, edge in @edges {
    @counts_as_silent(edge) or identical((old @edges).get(name), some(edge))
  }

  claim every center: Text { @adds_nothing(old self, center) }
  claim @keeps_demand_of(old self)
  claim @follows(old self) and @steps_taken == old @steps_taken
  claim if (old self).keeps_to_regions() { @keeps_to_regions() }

  for name in @edges.keys() {
    if @is_silent(@edges[name]) { @edges[name].withdraw_arrivals() }
  }
}

// This comes last, so that visitors whom a step sheds have waited longer than any who come after
// it.
fn Fleet.mark_waiting(edit self) {
  claim @has_same_splits(old self) and @keeps_demand_of(old self)
  claim @follows(old self) and @steps_taken == old @steps_taken
  claim if (old self).keeps_to_regions() { @keeps_to_regions() }
  claim every center: Text {
    @adds_nothing(old self, center)
      and @exact_planned(center) == (old self).exact_planned(center)
      and @exact_headroom(center) == (old self).exact_headroom(center)
  }

  for _, edit edge in @edges { edge.mark_waiting(@steps_taken) }
}
