// The changes to one edge's load on one center that the edge hasn't confirmed.
//
// The edge may be using any version from the one that it last confirmed to the newest, and may skip
// ahead at any time. So its load on the center is at most `leaving` more than planned, and can jump
// by at most `arriving`.
import server/store

const max_moves = 16

// `restored` is the part of `removed` that later rises have put back.
data Move { version: Int, added: Size, removed: Size, restored: Size = 0 } where restored <= removed

fn Move.leaving(self) -> Size { @removed - @restored }

pub type Backlog { moves: List<Move> = [] }

pub Backlog is store.Row

pub fn Backlog.new() -> Backlog { Backlog {} }

pub fn Backlog.is_empty(self) -> Bool { @moves.is_empty() }

// Each `exact_` function is a total as claims see it, where it can't overflow.
pub spec fn Backlog.exact_arriving(self) -> Int { @moves.sum(move => move.added) }

pub fn Backlog.arriving(self) -> Int {
  claim result == @exact_arriving()

  @moves.sum(move => move.added)
}

pub spec fn Backlog.exact_leaving(self) -> Int { @moves.sum(move => move.leaving()) }

// How far the load is below its highest point.
pub fn Backlog.leaving(self) -> Int {
  claim result == @exact_leaving()

  @moves.sum(move => move.leaving())
}

// These two count only the changes that an edge on `version` hasn't made.
pub spec fn Backlog.arriving_after(self, version: Int) -> Int {
  claim 0 <= result <= @exact_arriving()

  @moves.sum(move => if move.version > version { move.added } else { 0 })
}

pub spec fn Backlog.leaving_after(self, version: Int) -> Int {
  claim 0 <= result <= @exact_leaving()

  leaving_since(@moves, version)
}

spec fn leaving_since(moves: [Move], version: Int) -> Int {
  moves.sum(move => if move.version > version { move.leaving() } else { 0 })
}

// How far the load may be above its lowest point. A merged move may have fallen before it rose.
spec fn rise_over(moves: [Move]) -> Int {
  claim 0 <= result <= moves.sum(move => move.added)

  last = moves.last() else return 0
  max(rise_over(moves[..moves.size - 1]) - last.removed, 0) + last.added
}

pub spec fn Backlog.exact_rise(self) -> Int { rise_over(@moves) }

// What's arriving, less any of it that later changes have undone.
pub fn Backlog.rise(self) -> Int {
  claim result == @exact_rise()

  var rise = 0
  for move in @moves { rise = max(rise - move.removed, 0) + move.added }

  rise
}

// The same, for an edge on `version`.
spec fn rise_since(moves: [Move], version: Int) -> Int {
  claim 0 <= result <= rise_over(moves)
  claim result <= moves.sum(move => if move.version > version { move.added } else { 0 })

  last = moves.last() else return 0
  if last.version <= version { return 0 }
  max(rise_since(moves[..moves.size - 1], version) - last.removed, 0) + last.added
}

pub spec fn Backlog.rise_after(self, version: Int) -> Int {
  claim 0 <= result <= min(@exact_rise(), @arriving_after(version))

  rise_since(@moves, version)
}

proof fn confirming_keeps_later_rises(moves: [Move], confirmed: Int, using: Int) {
  require confirmed <= using

  claim rise_since(moves.filter(move => move.version > confirmed), using)
    >= rise_since(moves, using)

  if moves.size > 0 {
    confirming_keeps_later_rises(moves[..moves.size - 1], confirmed, using)
  }
}

spec fn has_same_changes(a: [Move], b: [Move]) -> Bool {
  a.size == b.size and every i, move in a {
    move.version == b[i].version and move.added == b[i].added and move.removed == b[i].removed
  }
}

proof fn same_changes_rise_alike(a: [Move], b: [Move]) {
  require has_same_changes(a, b)

  claim every using: Int { rise_since(a, using) == rise_since(b, using) }

  if a.size > 0 { same_changes_rise_alike(a[..a.size - 1], b[..b.size - 1]) }
}

// A rise puts back the latest falls first, since those are the last that a confirmation releases.
fn restore(edit moves: [Move], rise: Size) {
  claim has_same_changes(moves, old moves)
  claim moves.sum(move => move.leaving()) == max((old moves).sum(move => move.leaving()) - rise, 0)
  claim every using: Int {
    leaving_since(moves, using) >= leaving_since(old moves, using) - rise
  }

  var left = rise
  for at, edit move in reverse moves {
    invariant left == 0 or every i in at..moves.size { moves[i].leaving() == 0 }
    invariant moves.sum(it => it.leaving()) == (old moves).sum(it => it.leaving()) - (rise - left)
    invariant every using: Int {
      leaving_since(moves, using) >= leaving_since(old moves, using) - (rise - left)
    }

    rate = min(move.leaving(), left)
    move.restored += rate
    left -= rate
  }
}

// Notes that `version` changed the load by `change`. Versions have to come in order.
pub fn Backlog.record(edit self, version: Int, change: Int) {
  claim @exact_arriving() == (old self).exact_arriving() + max(change, 0)
  claim @exact_leaving() == max((old self).exact_leaving() - change, 0)
  claim every using: Int {
    if using < version {
      @arriving_after(using) >= (old self).arriving_after(using) + max(change, 0)
        and @leaving_after(using) >= (old self).leaving_after(using) - change
    }
  }

  claim every using: Int {
    if using < version { @rise_after(using) >= (old self).rise_after(using) + change }
  }

  var move = Move { version, added: max(change, 0), removed: max(-change, 0) }
  restore(edit @moves, move.added)
  proof same_changes_rise_alike(@moves, old @moves)

  // Merging two moves only holds the earlier one for longer. It's the newest that are merged, since
  // an edge that's always far behind has to be able to release the oldest.
  if @moves.size >= max_moves and @moves.pop() is some(last) {
    move.added += last.added
    move.removed += last.removed
    move.restored += last.restored
  }

  @moves.push(move)
}

// The edge is using `version`, and will never go back to an earlier one.
pub fn Backlog.confirm(edit self, version: Int) {
  claim @exact_arriving() == (old self).arriving_after(version)
  claim @exact_leaving() == (old self).leaving_after(version)
  claim every using: Int {
    if using >= version {
      @arriving_after(using) == (old self).arriving_after(using)
        and @leaving_after(using) == (old self).leaving_after(using)
    }
  }

  claim every using: Int {
    if using >= version { @rise_after(using) >= (old self).rise_after(using) }
  } by {
    if using >= version { confirming_keeps_later_rises(old @moves, version, using) }
  }

  @moves.retain(move => move.version > version)
}

// For when the newest version has taken back the whole `rise`, so that skipping to it can't
// raise the load. What was leaving still counts.
pub fn Backlog.forget_arrivals(edit self) {
  claim @exact_arriving() == 0 and @exact_leaving() == (old self).exact_leaving()
  claim every using: Int { @leaving_after(using) == (old self).leaving_after(using) }

  for edit move in @moves { move.added = 0 }
}
