// An edge as it knows itself, which keeps README.md's three promises and no more.
import ../edge { Edge }
import ../fleet { Fleet }
import ../splits { Splits }
import ../topology { Rate }

// `versions[0]` is the one in use, and the rest were issued since.
pub data Site {
  name: Text,
  web: Rate = 0,
  private: Rate = 0,
  versions: List<(Int, Splits)> = [(0, Map())],
  cut_off_until_step: Int = 0,
  stops_confirming_until_step: Int = 0,
  confirmed: Int = 0,
  // Every version that it could have fetched, from the one that it confirmed.
  given: List<(Int, Splits)> = [(0, Map())],
  has_confirmed_part_of_long_run: Bool = false,
  // The steps since it was heard from, and those for which it has confirmed nothing new, though it
  // had something to confirm.
  quiet_steps: Int = 0,
  unconfirmed_steps: Int = 0,
  // Its newest version when the last step ended, and the oldest that it may switch to after the
  // next.
  newest_at_step: Int = 0,
  oldest_allowed: Int = 0,
  steps_waited: Map<Text, Int> = Map(),  // for each class, since it last had nobody unserved
}

pub fn Site.newest(self) -> Int { @versions[@versions.size - 1].0 }

pub fn Site.update(edit self, edge: Edge) {
  if @newest() != edge.version {
    @versions.push((edge.version, edge.splits))
    @given.push((edge.version, edge.splits))
  }

  // An edge that hasn't been heard from may only switch to the newest version.
  if @quiet_steps >= 12 and @versions.size > 2 { @versions.remove_range(1, @versions.size - 1) }
  for class, split in edge.splits {
    if split.unserved == 0 { @steps_waited.swap_remove(class) }
  }
}

pub fn Site.confirm(edit self, edit fleet: Fleet, version: Int) {
  edit edge = fleet.edges.get(@name) else return
  edge.confirm(version)
  edge.mark_heard(fleet.steps_taken)
  @quiet_steps = 0
  if version > @confirmed {
    @confirmed = version
    @unconfirmed_steps = 0
    if @newest() - @given[0].0 > 16 { @has_confirmed_part_of_long_run = true }
    if version == @newest() { @has_confirmed_part_of_long_run = false }
    @given.retain(((number, _)) => number >= version)
  }
}

pub fn Site.catch_up(edit self, edit fleet: Fleet) {
  @versions.remove_range(0, @versions.size - 1)
  @confirm(edit fleet, @newest())
}

// Drops the versions that README.md's promises no longer let it switch to, now that a step has
// ended. One that has stopped confirming may still use any that it could have fetched a step ago.
pub fn Site.keep_promises(edit self) {
  if @unconfirmed_steps >= 12 { @oldest_allowed = @newest_at_step }
  @versions = [@versions[0]] + @versions[1..].filter(((version, _)) => version >= @oldest_allowed)

  // Those are too old after the next step, even if it confirms something before then.
  @newest_at_step = @newest()
  if @unconfirmed_steps >= 12 { @oldest_allowed = @newest() }
}
