// The terms in which claims say what an edge may be sending, whichever version it's using.
part of edge

pub spec fn Edge.exact_arriving(self, center: Str) -> Int {
  claim result >= 0

  @backlogs.get(center)?.exact_arriving() else 0
}

pub spec fn Edge.exact_leaving(self, center: Str) -> Int {
  @backlogs.get(center)?.exact_leaving() else 0
}

pub spec fn Edge.arriving_after(self, center: Str, version: Int) -> Int {
  claim 0 <= result <= @exact_arriving(center)

  @backlogs.get(center)?.arriving_after(version) else 0
}

pub spec fn Edge.leaving_after(self, center: Str, version: Int) -> Int {
  claim 0 <= result <= @exact_leaving(center)

  @backlogs.get(center)?.leaving_after(version) else 0
}

pub spec fn Edge.exact_rise(self, center: Str) -> Int { @backlogs.get(center)?.exact_rise() else 0 }

pub spec fn Edge.rise_after(self, center: Str, version: Int) -> Int {
  claim 0 <= result <= min(@exact_rise(center), @arriving_after(center, version))

  @backlogs.get(center)?.rise_after(version) else 0
}

// The most and the least that the backlogs allow for its sending a center, if it's using `version`.
pub spec fn Edge.most_sent(self, center: Str, version: Int) -> Int {
  exact_load_on(@splits, center) + @leaving_after(center, version)
}

pub spec fn Edge.least_sent(self, center: Str, version: Int) -> Int {
  max(exact_load_on(@splits, center) - @rise_after(center, version), 0)
}

// It still allows for all that `before` did, in each version that the edge may still be using.
// proofs/lagging.stet proves what that means for the traffic that the edge really sends.
pub spec fn Edge.follows(self, before: Edge) -> Bool {
  @version >= before.version and @confirmed >= before.confirmed and every center: Text, using: Int {
    if @confirmed <= using <= before.version {
      @most_sent(center, using) >= before.most_sent(center, using)
        and @least_sent(center, using) <= before.least_sent(center, using)
    }
  }
}

// A rise goes on counting as arriving until it's confirmed, even if a later version undoes it.
pub spec fn Edge.keeps_arrivals_of(self, before: Edge) -> Bool {
  every center: Text, using: Int {
    if @confirmed <= using <= before.version {
      @arriving_after(center, using) >= before.arriving_after(center, using)
    }
  }
}

// It has more planned for the center than `before`, or may send it more, or may move more to it.
pub spec fn Edge.adds_to(self, before: Edge, center: Str) -> Bool {
  rise = exact_load_on(@splits, center) - exact_load_on(before.splits, center)
  rise > 0
    or rise + @exact_leaving(center) > before.exact_leaving(center)
    or @exact_arriving(center) > before.exact_arriving(center)
}

// A rise counts as arriving, and takes the place of what was leaving. A fall counts as leaving.
pub spec fn Edge.has_recorded(self, before: Edge, center: Str, rise: Int) -> Bool {
  @exact_arriving(center) == before.exact_arriving(center) + max(rise, 0)
    and @exact_leaving(center) == max(before.exact_leaving(center) - rise, 0)
}
