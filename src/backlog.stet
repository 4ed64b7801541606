// The changes to one edge's load on one center that the edge hasn't confirmed.
//
// The edge may be using any version from the one that it last confirmed to the newest, and may skip
// ahead at any time. So its load on the center is at most `leaving` more than planned, and can jump
// by at most `arriving`.
import server/store

const max_changes = 16

// `restored` is the part of `removed` that later rises have put back.
data Change { version: Int, added: Size, removed: Size, restored: Size = 0 }
  where restored <= removed

fn Change.leaving(self) -> Size { @removed - @restored }

pub type Backlog { changes: List<Change> = [] }

pub Backlog is store.Row { changes as "moves" }

pub fn Backlog.new() -> Backlog { Backlog {} }

pub fn Backlog.is_empty(self) -> Bool { @changes.is_empty() }

// Each `exact_` function is a total as claims see it, where it can't overflow.
pub spec fn Backlog.exact_arriving(self) -> Int { @changes.sum(change => change.added) }

pub fn Backlog.arriving(self) -> Int {
  claim result == @exact_arriving()

  @changes.sum(change => change.added)
}

pub spec fn Backlog.exact_leaving(self) -> Int { @changes.sum(change => change.leaving()) }

// How far the load is below its highest point.
pub fn Backlog.leaving(self) -> Int {
  claim result == @exact_leaving()

  @changes.sum(change => change.leaving())
}

// These two count only the changes that an edge on `version` hasn't made.
pub spec fn Backlog.arriving_after(self, version: Int) -> Int {
  claim 0 <= result <= @exact_arriving()

  @changes.sum(change => if change.version > version { change.added } else { 0 })
}

pub spec fn Backlog.leaving_after(self, version: Int) -> Int {
  claim 0 <= result <= @exact_leaving()

  leaving_since(@changes, version)
}

spec fn leaving_since(changes: [Change], version: Int) -> Int {
  changes.sum(change => if change.version > version { change.leaving() } else { 0 })
}

// How far the load may be above its lowest point. A merged change may have fallen before it rose.
spec fn rise_over(changes: [Change]) -> Int {
  claim 0 <= result <= changes.sum(change => change.added)

  last = changes.last() else return 0
  max(rise_over(changes[..changes.size - 1]) - last.removed, 0) + last.added
}

pub spec fn Backlog.exact_rise(self) -> Int { rise_over(@changes) }

// What's arriving, less any of it that later changes have undone.
pub fn Backlog.rise(self) -> Int {
  claim result == @exact_rise()

  var rise = 0
  for change in @changes { rise = max(rise - change.removed, 0) + change.added }

  rise
}

// The same, for an edge on `version`.
spec fn rise_since(changes: [Change], version: Int) -> Int {
  claim 0 <= result <= rise_over(changes)
  claim result <= changes.sum(change => if change.version > version { change.added } else { 0 })

  last = changes.last() else return 0
  if last.version <= version { return 0 }
  max(rise_since(changes[..changes.size - 1], version) - last.removed, 0) + last.added
}

pub spec fn Backlog.rise_after(self, version: Int) -> Int {
  claim 0 <= result <= min(@exact_rise(), @arriving_after(version))

  rise_since(@changes, version)
}

proof fn confirming_keeps_later_rises(changes: [Change], confirmed: Int, using: Int) {
  require confirmed <= using

  claim rise_since(changes.filter(change => change.version > confirmed), using)
    >= rise_since(changes, using)

  if changes.size > 0 {
    confirming_keeps_later_rises(changes[..changes.size - 1], confirmed, using)
  }
}

spec fn has_same_changes(a: [Change], b: [Change]) -> Bool {
  a.size == b.size and every i, change in a {
    change.version == b[i].version and change.added == b[i].added and change.removed == b[i].removed
  }
}

proof fn same_changes_rise_alike(a: [Change], b: [Change]) {
  require has_same_changes(a, b)

  claim every using: Int { rise_since(a, using) == rise_since(b, using) }

  if a.size > 0 { same_changes_rise_alike(a[..a.size - 1], b[..b.size - 1]) }
}

// A rise puts back the latest falls first, since those are the last that a confirmation releases.
fn restore(edit changes: [Change], rise: Size) {
  claim has_same_changes(changes, old changes)
  claim changes.sum(change => change.leaving())
    == max((old changes).sum(change => change.leaving()) - rise, 0)
  claim every using: Int {
    leaving_since(changes, using) >= leaving_since(old changes, using) - rise
  }

  var left = rise
  for at, edit change in reverse changes {
    invariant left == 0 or every i in at..changes.size { changes[i].leaving() == 0 }
    invariant changes.sum(it => it.leaving())
      == (old changes).sum(it => it.leaving()) - (rise - left)
    invariant every using: Int {
      leaving_since(changes, using) >= leaving_since(old changes, using) - (rise - left)
    }

    rate = min(change.leaving(), left)
    change.restored += rate
    left -= rate
  }
}

// Notes that `version` changed the load by `amount`. Versions have to come in order.
pub fn Backlog.record(edit self, version: Int, amount: Int) {
  claim @exact_arriving() == (old self).exact_arriving() + max(amount, 0)
  claim @exact_leaving() == max((old self).exact_leaving() - amount, 0)
  claim every using: Int {
    if using < version {
      @arriving_after(using) >= (old self).arriving_after(using) + max(amount, 0)
        and @leaving_after(using) >= (old self).leaving_after(using) - amount
    }
  }

  claim every using: Int {
    if using < version { @rise_after(using) >= (old self).rise_after(using) + amount }
  }

  var change = Change { version, added: max(amount, 0), removed: max(-amount, 0) }
  restore(edit @changes, change.added)
  proof same_changes_rise_alike(@changes, old @changes)

  // Merging two changes only holds the earlier one for longer. It's the newest that are merged,
  // since an edge that's always far behind has to be able to release the oldest.
  if @changes.size >= max_changes and @changes.pop() is some(last) {
    change.added += last.added
    change.removed += last.removed
    change.restored += last.restored
  }

  @changes.push(change)
}

// The edge is using `version`, and will never go back to an earlier one.
pub fn Backlog.confirm(edit self, version: Int) {
  claim @exact_arriving() == (old self).arriving_after(version)
  claim @exact_leaving() == (old self).leaving_after(version)
  claim every using: Int {
    if using >= version {
      @arriving_after(using) == (old self).arriving_after(using)
        and @leaving_after(using) == (old self).leaving_after(using)
    }
  }

  claim every using: Int {
    if using >= version { @rise_after(using) >= (old self).rise_after(using) }
  } by {
    if using >= version { confirming_keeps_later_rises(old @changes, version, using) }
  }

  @changes.retain(change => change.version > version)
}

// For when the newest version has taken back the whole `rise`, so that skipping to it can't
// raise the load. What was leaving still counts.
pub fn Backlog.forget_arrivals(edit self) {
  claim @exact_arriving() == 0 and @exact_leaving() == (old self).exact_leaving()
  claim every using: Int { @leaving_after(using) == (old self).leaving_after(using) }

  for edit change in @changes { change.added = 0 }
}
