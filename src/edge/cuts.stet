// Takes headroom and visitors away from an edge, at the centers where they can't stay.
part of edge

// Takes away the headroom that it may no longer keep at a center. Unlike `restrict`, this never
// touches a visitor.
pub fn Edge.restrict_headroom(edit self, center: Str, topology: Topology) {
  claim has_same_visitors(@splits, old @splits)
  claim has_lost_barred_headroom(@splits, old @splits, center, topology)

  var splits = @splits
  cut_barred_headroom(edit splits, center, topology)
  @issue(splits)
}

// Takes as much of `excess` as it can out of the edge's headroom, and returns the rest.
pub fn Edge.shed_headroom(edit self, excess: Amounts) -> Amounts {
  claim has_lost_headroom(@splits, old @splits, excess, result)

  var splits = @splits
  left = cut_headroom(edit splits, excess)
  @issue(splits)
  left
}

// Takes as much of `excess` as it can off the edge's loads, and returns the rest. The headroom goes
// from every center first, so that no visitor is moved into any that's about to be cut.
pub fn Edge.shed(edit self, excess: Amounts) -> Amounts {
  claim every center: Text {
    load = exact_load_on(old @splits, center)
    amount = excess.get(center) else 0
    exact_load_on(@splits, center) == max(load - amount, 0)
      and (result.get(center) else 0) == max(amount - load, 0)
  }

  claim has_same_demand(@splits, old @splits)
  claim has_no_new_center(@splits, old @splits)

  var splits = @splits, left: Amounts = Map()
  visitors = cut_headroom(edit splits, excess)
  spec trimmed = splits
  for center, amount in visitors {
    invariant every name: Text {
      load = exact_load_on(trimmed, name)
      done = if _rest.has(name) { 0 } else { visitors.get(name) else 0 }
      exact_load_on(splits, name) == max(load - done, 0)
        and (left.get(name) else 0) == max(done - load, 0)
    }

    invariant has_no_new_center(splits, @splits)

    left[center] = cut(edit splits, center, amount, @delays)
  }

  prove every name: Text { exact_load_on(splits, name) <= exact_load_on(@splits, name) }
  prove has_same_demand(splits, @splits)
  @issue(splits)
  left
}

// Cuts each load to the least that the edge may be sending, so that a dead edge can't hold a
// center's warming limit for ever. It may have made its rises, so they go on holding capacity.
pub fn Edge.withdraw_arrivals(edit self) {
  claim every center: Text {
    exact_load_on(@splits, center)
      == max(exact_load_on(old @splits, center) - (old self).exact_rise(center), 0)
  }

  claim has_same_demand(@splits, old @splits)
  claim has_no_new_center(@splits, old @splits)

  var rises: Amounts = Map()
  for center, backlog in @backlogs {
    invariant every name: Text {
      (rises.get(name) else 0) == if _rest.has(name) { 0 } else { @exact_rise(name) }
    }

    rises[center] = backlog.rise()
  }

  _ = @shed(rises)
  for _, edit backlog in @backlogs { backlog.forget_arrivals() }
}
