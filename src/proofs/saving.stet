// Carries what's proved of a Fleet over to the table that its edges are saved in.
part of state

spec fn State.has_edges_of(self, stepped: Fleet) -> Bool {
  every name: Text { @edges.row(name) == stepped.edges.get(name) }
}

// Edges that are equal have the same loads, though their Maps may be in different orders.
proof fn equal_edges_agree(a: Edge, b: Edge) {
  require a == b

  claim every center: Text {
    exact_load_on(a.splits, center) == exact_load_on(b.splits, center)
  } by {
    sum_le_by_key(a.splits, b.splits, split => split.load_on(center))
    sum_le_by_key(b.splits, a.splits, split => split.load_on(center))
  }

  claim every center: Text { not a.adds_to(b, center) }
  claim every was: Edge {
    if b.follows(was) { a.follows(was) }
  }

  claim every was: Edge {
    if b.keeps_arrivals_of(was) { a.keeps_arrivals_of(was) }
  }
}

proof fn equal_splits_agree(a: Splits, b: Splits, center: Str) {
  require a == b

  claim exact_headroom_at(a, center) == exact_headroom_at(b, center)

  sum_le_by_key(a, b, split => split.headroom_at(center))
  sum_le_by_key(b, a, split => split.headroom_at(center))
}

proof fn total_agrees(state: State, stepped: Fleet, amount: fn(Edge) -> Int) {
  require every site: Edge { amount(site) >= 0 }
  require state.has_edges_of(stepped)
  require every name, site in stepped.edges {
    state.edges.row(name) is some(row) and amount(row) == amount(site)
  }

  claim state.total(amount) == stepped.edges.values().sum(amount)

  entries_sum_le(state.edges.contents().entry_list(), SpecMap.of(stepped.edges), amount, amount)
  entries_sum_le(stepped.edges.entry_list(), state.edges.contents(), amount, amount)
}

proof fn totals_agree(state: State, stepped: Fleet, center: Str) {
  require state.has_edges_of(stepped)

  claim state.planned(center) == stepped.exact_planned(center)
  claim state.headroom(center) == stepped.exact_headroom(center)
  claim state.arriving(center) == stepped.exact_arriving(center)
  claim state.leaving(center) == stepped.exact_leaving(center)

  prove every name, site in stepped.edges {
    state.edges.row(name) is some(row)
      and exact_load_on(row.splits, center) == exact_load_on(site.splits, center)
      and exact_headroom_at(row.splits, center) == exact_headroom_at(site.splits, center)
  } by {
    if state.edges.row(name) is some(row) {
      equal_edges_agree(row, site)
      equal_splits_agree(row.splits, site.splits, center)
    }
  }

  total_agrees(state, stepped, site => exact_load_on(site.splits, center))
  total_agrees(state, stepped, site => exact_headroom_at(site.splits, center))
  total_agrees(state, stepped, site => site.exact_arriving(center))
  total_agrees(state, stepped, site => site.exact_leaving(center))
}

proof fn step_is_saved(before: State, after: State, loaded: Fleet, stepped: Fleet) {
  require every name: Text { identical(before.edges.row(name), loaded.edges.get(name)) }
  require every name: Text {
    identical(after.centers.row(name), loaded.topology.centers.get(name))
  }

  require identical(after.evacuated_regions, loaded.topology.evacuated_regions)
  require after.has_edges_of(stepped), after.steps_taken == stepped.steps_taken
  require before.steps_taken == loaded.steps_taken
  require stepped.follows(loaded), stepped.is_safe_step_from(loaded), stepped.is_within_capacity()
  require stepped.can_warm_for_headroom()

  claim after.follows(before)
  claim after.is_safe_step_from(before)

  prove every name, site in stepped.edges {
    after.edges.row(name) is some(row)
      and before.edges.row(name) is some(was)
      and row.follows(was)
      and (row.keeps_arrivals_of(was) or not site.keeps_arrivals_of(was))
      and every center: Text { not row.adds_to(site, center) }
  } by {
    if after.edges.row(name) is some(row) { equal_edges_agree(row, site) }
  }

  prove every center: Text {
    before.planned(center) == loaded.exact_planned(center)
      and after.planned(center) == stepped.exact_planned(center)
      and after.headroom(center) == stepped.exact_headroom(center)
      and after.arriving(center) == stepped.exact_arriving(center)
      and after.leaving(center) == stepped.exact_leaving(center)
  } by {
    totals_agree(before, loaded, center)
    totals_agree(after, stepped, center)
  }
}

proof fn regions_agree(state: State, stepped: Fleet) {
  require state.has_edges_of(stepped)
  require every name: Text {
    identical(state.centers.row(name), stepped.topology.centers.get(name))
  }

  require every name: Text {
    identical(state.classes.row(name), stepped.topology.classes.get(name))
  }

  claim if state.is_in_regions() { stepped.keeps_to_regions() }
  claim if stepped.keeps_to_regions() { state.is_in_regions() }
}
