// Lemmas that join what's proved of each part of a step.
part of fleet

proof fn following_chains(first: Fleet, second: Fleet, third: Fleet) {
  require second.follows(first), third.follows(second)
  require first.steps_taken == second.steps_taken == third.steps_taken

  claim third.follows(first)
}

proof fn totals_dont_rise(before: Fleet, after: Fleet, center: Str) {
  require after.adds_nothing(before, center)

  claim after.exact_planned(center) <= before.exact_planned(center)
  claim after.exact_arriving(center) <= before.exact_arriving(center)
  claim after.exact_planned(center) + after.exact_leaving(center)
    <= before.exact_planned(center) + before.exact_leaving(center)

  sum_le_by_key(after.edges, before.edges, edge => exact_load_on(edge.splits, center))
  sum_le_by_key(after.edges, before.edges, edge => edge.exact_arriving(center))
  sum_le_by_key(after.edges, before.edges, edge => {
    exact_load_on(edge.splits, center) + edge.exact_leaving(center)
  })
}

proof fn stays_within_capacity(before: Fleet, after: Fleet) {
  require after.is_safe_step_from(before), identical(after.topology, before.topology)

  claim if before.is_within_capacity() { after.is_within_capacity() }
}

proof fn stays_safe(before: Fleet, safe: Fleet, after: Fleet) {
  require safe.is_safe_step_from(before)
  require every center: Text { after.adds_nothing(safe, center) }

  claim after.is_safe_step_from(before) by {
    prove every center, _ in before.topology.centers {
      after.exact_planned(center) <= safe.exact_planned(center)
        and after.exact_arriving(center) <= safe.exact_arriving(center)
        and after.exact_planned(center) + after.exact_leaving(center)
          <= safe.exact_planned(center) + safe.exact_leaving(center)
    } by {
      totals_dont_rise(safe, after, center)
    }
  }
}

proof fn counting_moves_nothing(before: Fleet, after: Fleet, plan: Plan) {
  require after.has_same_splits(before)

  claim if before.is_within_capacity() { after.is_within_capacity() }
  claim if before.allows(plan) { after.allows(plan) }
  claim every later: Fleet {
    if later.is_safe_step_from(after) { later.is_safe_step_from(before) }
  }

  prove every center: Text {
    after.exact_planned(center) == before.exact_planned(center)
      and after.exact_arriving(center) == before.exact_arriving(center)
      and after.exact_leaving(center) == before.exact_leaving(center)
  } by {
    totals_dont_rise(before, after, center)
    totals_dont_rise(after, before, center)
  }

  prove every center: Text {
    after.total_gain(plan.entry_list(), center) == before.total_gain(plan.entry_list(), center)
  }
}
