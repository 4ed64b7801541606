// The changes to one edge's load on one center that the edge hasn't confirmed.
//
// The edge may be using any version from the one that it last confirmed to the newest, and may skip
// ahead at any time. So its load on the center is at most `leaving` more than planned, and can jump
// by at most `arriving`.
import server/store

const max_moves = 16

data Move { version: Int, added: Size, removed: Size }

pub type Backlog { moves: List<Move> = [] }

pub Backlog is store.Row

pub fn Backlog.new() -> Backlog { Backlog {} }

pub fn Backlog.is_empty(self) -> Bool { @moves.is_empty() }

// Each `exact_` function is a total as claims see it, where it can't overflow.
pub spec fn Backlog.exact_arriving(self) -> Int { @moves.sum(move => move.added) }

pub fn Backlog.arriving(self) -> Int {
  claim result == @exact_arriving()

  @moves.sum(move => move.added)
}

pub spec fn Backlog.exact_leaving(self) -> Int { @moves.sum(move => move.removed) }

pub fn Backlog.leaving(self) -> Int {
  claim result == @exact_leaving()

  @moves.sum(move => move.removed)
}

// These two count only the changes that an edge on `version` hasn't made.
pub spec fn Backlog.arriving_after(self, version: Int) -> Int {
  claim 0 <= result <= @exact_arriving()

  @moves.sum(move => if move.version > version { move.added } else { 0 })
}

pub spec fn Backlog.leaving_after(self, version: Int) -> Int {
  claim 0 <= result <= @exact_leaving()

  @moves.sum(move => if move.version > version { move.removed } else { 0 })
}

// How far the load may be above its lowest point. A merged move may have fallen before it rose.
spec fn rise_over(moves: [Move]) -> Int {
  claim 0 <= result <= moves.sum(move => move.added)

  last = moves.last() else return 0
  max(rise_over(moves[..moves.size - 1]) - last.removed, 0) + last.added
}

pub spec fn Backlog.exact_rise(self) -> Int { rise_over(@moves) }

// What's arriving, less any of it that later changes have undone.
pub fn Backlog.rise(self) -> Int {
  claim result == @exact_rise()

  var rise = 0
  for move in @moves { rise = max(rise - move.removed, 0) + move.added }

  rise
}

// The same, for an edge on `version`.
spec fn rise_since(moves: [Move], version: Int) -> Int {
  claim 0 <= result <= rise_over(moves)
  claim result <= moves.sum(move => if move.version > version { move.added } else { 0 })

  last = moves.last() else return 0
  if last.version <= version { return 0 }
  max(rise_since(moves[..moves.size - 1], version) - last.removed, 0) + last.added
}

pub spec fn Backlog.rise_after(self, version: Int) -> Int {
  claim 0 <= result <= min(@exact_rise(), @arriving_after(version))

  rise_since(@moves, version)
}

proof fn confirming_keeps_later_rises(moves: [Move], confirmed: Int, using: Int) {
  require confirmed <= using

  claim rise_since(moves.filter(move => move.version > confirmed), using)
    >= rise_since(moves, using)

  if moves.size > 0 {
    confirming_keeps_later_rises(moves[..moves.size - 1], confirmed, using)
  }
}

// Notes that `version` changed the load by `change`. Versions have to come in order.
pub fn Backlog.record(edit self, version: Int, change: Int) {
  claim @exact_arriving() == (old self).exact_arriving() + max(change, 0)
  claim @exact_leaving() == (old self).exact_leaving() + max(-change, 0)
  claim every using: Int {
    if using < version {
      @arriving_after(using) >= (old self).arriving_after(using) + max(change, 0)
        and @leaving_after(using) >= (old self).leaving_after(using) + max(-change, 0)
    }
  }

  claim every using: Int {
    if using < version { @rise_after(using) >= (old self).rise_after(using) + change }
  }

  var move = Move { version, added: max(change, 0), removed: max(-change, 0) }

  // Merging two moves only holds the earlier one for longer. It's the newest that are merged, since
  // an edge that's always far behind has to be able to release the oldest.
  if @moves.size >= max_moves and @moves.pop() is some(last) {
    move.added += last.added
    move.removed += last.removed
  }

  @moves.push(move)
}

// The edge is using `version`, and will never go back to an earlier one.
pub fn Backlog.confirm(edit self, version: Int) {
  claim @exact_arriving() == (old self).arriving_after(version)
  claim @exact_leaving() == (old self).leaving_after(version)
  claim every using: Int {
    if using >= version {
      @arriving_after(using) == (old self).arriving_after(using)
        and @leaving_after(using) == (old self).leaving_after(using)
    }
  }

  claim every using: Int {
    if using >= version { @rise_after(using) >= (old self).rise_after(using) }
  } by {
    if using >= version { confirming_keeps_later_rises(old @moves, version, using) }
  }

  @moves.retain(move => move.version > version)
}

// For when the newest version has taken back the whole `rise`, so that skipping to it can't
// raise the load. What was leaving still counts.
pub fn Backlog.forget_arrivals(edit self) {
  claim @exact_arriving() == 0 and @exact_leaving() == (old self).exact_leaving()
  claim every using: Int { @leaving_after(using) == (old self).leaving_after(using) }

  for edit move in @moves { move.added = 0 }
}
