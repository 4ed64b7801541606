// The splits of the edges that aren't silent, while a step's moves are made on them one by one.
import ../edge { DelayMs, Edge }
import ../fleet { Fleet, Plan, fitting_splits }
import ../split { Allotment, Shares, Split, nearest_first }
import ../splits { Splits }
import ../topology { Rate, Topology, max_centers }

// Here a center is known by its position. This has an amount for each, like `Amounts`, but needs no
// name to be looked up. Reports wait for a draft, and that's much of what keeps it quick.
pub type PerCenter = [Int; max_centers]

// A center that a stream may be moved to, or have headroom at.
pub data Choice { center: Int, delay_ms: DelayMs }

// What planning calls a `Stream`, in a shape that's quicker to change, since reports are waiting.
// It goes straight to a center, where a `Stream` would have to search its links.
pub data DraftStream {
  edge: Text,
  class: Text,
  demand: Rate,
  assigned: PerCenter,
  headroom: PerCenter,
  unserved: Int,
  steps_waited: Int,      // since it last had nobody unserved
  choices: List<Choice>,  // nearest first
}

// Its visitors at a center, or with none, those who are unserved.
pub fn DraftStream.visitors_at(self, place: Int?) -> Int {
  if place is some(center) { @assigned[center] } else { @unserved }
}

pub fn DraftStream.add_visitors(edit self, place: Int?, change: Int) {
  require @visitors_at(place) + change >= 0

  if place is some(center) { @assigned[center] += change } else { @unserved += change }
}

pub fn DraftStream.delay_to(self, center: Int) -> DelayMs? {
  @choices.first_where(choice => choice.center == center)?.delay_ms
}

// What's still to be done of a `ProposedMove`, with positions in place of its names. With no
// `from`, its visitors are unserved. With no `to`, the planner had no place for them in this step.
pub data Move { stream: Int, from: Int?, to: Int?, rate: Size, is_booked: Bool = false }

// The centers of a departure, which is a move from one center to another.
pub fn Move.ends(self) -> (Int, Int) {
  (some(from), some(to)) = (@from, @to) else panic("a departure has a center at each end")
  (from, to)
}

pub type Draft {
  pub readonly centers: Map<Text, Int> = Map(),
  pub readonly streams: List<DraftStream> = [],
  pub readonly rooms: PerCenter = [0; max_centers],  // What this step may still add.
  // Each warming limit, less what this step has added. Unlike a room, it ignores older arrivals.
  pub readonly limits_left: PerCenter = [0; max_centers],
  // The capacity that visitors leave free, which is negative at a center that they overload.
  pub readonly spare: PerCenter = [0; max_centers],
  changed_edges: Set<Text> = Set(),
}

pub fn Draft.of(fleet: Fleet) -> Draft {
  var draft = Draft {}
  for center, name in fleet.topology.centers.keys() {
    draft.centers[name] = center
    draft.rooms[center] = fleet.room(name)
    draft.limits_left[center] = fleet.topology.centers[name].warming_limit
    draft.spare[center] = fleet.plannable_capacity(name)
  }

  Topology { centers, classes, .. } = fleet.topology
  is_usable = Map.of(classes.keys(), class => {
    (
      class,
      centers.map(
        (to, _) => fleet.topology.permits(class, to) and not fleet.topology.is_evacuated(to)
      ),
    )
  })

  for name, edge in fleet.edges {
    if not fleet.is_silent(edge) { draft.add_edge(name, edge, is_usable, fleet.steps_taken) }
  }

  draft
}

// `is_usable` says which centers each class may be moved to.
fn Draft.add_edge(
  edit self,
  name: Str,
  edge: Edge,
  is_usable: Map<Text, List<Bool>>,
  steps_taken: Int,
) {
  in_reach = nearest_first(edge.delays.keys(), edge.delays)
    .filter_map(to => @centers.get(to).map(center => Choice { center, delay_ms: edge.delays[to] }))

  for class, split in edge.splits {
    for to, rate in split.assigned { @spare[@centers[to]] -= rate }
    may_use = is_usable[class]
    @streams.push(DraftStream {
      edge: name,
      class,
      demand: split.demand,
      assigned: @by_position(split.assigned),
      headroom: @by_position(split.headroom),
      unserved: split.unserved,
      steps_waited: edge.waiting_since.get(class).map(first => steps_taken - first + 1) else 0,
      choices: in_reach.filter(choice => may_use[choice.center]),
    })
  }
}

fn Draft.by_position(self, shares: Shares) -> PerCenter {
  var rates: PerCenter = [0; max_centers]
  for name, rate in shares { rates[@centers[name]] = rate }
  rates
}

fn Draft.shift(edit self, stream: Int, from: Int?, to: Int?, rate: Size) {
  if rate == 0 { return }
  @streams[stream].add_visitors(from, -rate)
  @streams[stream].add_visitors(to, rate)
  if from is some(center) { @spare[center] += rate }
  if to is some(center) { @spare[center] -= rate }
  @changed_edges.add(@streams[stream].edge)
}

pub fn Draft.move(edit self, stream: Int, from: Int?, to: Int, rate: Size) {
  require rate <= @rooms[to]

  @rooms[to] -= rate
  @limits_left[to] -= rate
  @shift(stream, from, to, rate)
}

// Leaves some of a center's visitors unserved.
pub fn Draft.shed(edit self, stream: Int, center: Int, rate: Size) {
  @shift(stream, center, none, rate)
}

// Unserved visitors use their own headroom, unless its center needs that capacity for others.
pub fn Draft.use_headroom(edit self) {
  for i in 0..@streams.size {
    if @streams[i].unserved == 0 { continue }
    for Choice { center, .. } in copy @streams[i].choices {
      rate = min(min(@streams[i].unserved, @streams[i].headroom[center]), max(@spare[center], 0))
      @streams[i].headroom[center] -= rate
      @shift(i, none, center, rate)
    }
  }
}

// Gives every edge the splits that the fleet would issue to it for this draft, and puts it in the
// plan. One whose part doesn't fit goes back to the splits that it has.
pub fn Draft.fit_every_edge(edit self, fleet: Fleet) {
  var rooms = fleet.rooms(), fitted = Map<Text, Splits>()
  for name, wanted in @plan() {
    splits = fitting_splits(fleet.edges[name], wanted, fleet.topology, edit rooms) else continue
    fitted[name] = splits
  }

  for name, center in @centers { @rooms[center] = rooms[name] }
  for i in 0..@streams.size {
    DraftStream { edge, class, .. } = @streams[i]
    @set_split(i, fitted.get(edge)?.get(class) else fleet.edges[edge].splits[class])
  }
}

// It keeps only the headroom that's at the stream's choices.
fn Draft.set_split(edit self, stream: Int, split: Split) {
  (assigned, headroom) = (@by_position(split.assigned), @by_position(split.headroom))
  edit it = @streams[stream]
  for center, rate in assigned { @spare[center] += it.assigned[center] - rate }
  it.assigned = assigned
  it.unserved = split.unserved
  it.headroom = [0; max_centers]
  for Choice { center, .. } in it.choices { it.headroom[center] = headroom[center] }
  @changed_edges.add(it.edge)
}

// This and `add_headroom` come after `fit_every_edge`.
pub fn Draft.set_headroom(edit self, stream: Int, center: Int, rate: Size) {
  @streams[stream].headroom[center] = rate
}

// Whatever that gives the stream beyond `most` comes off its slowest centers.
pub fn Draft.add_headroom(edit self, stream: Int, center: Int, rate: Size, most: Rate) {
  edit it = @streams[stream]
  it.headroom[center] += rate
  var left: Int = most
  for choice in it.choices {
    it.headroom[choice.center] = min(it.headroom[choice.center], left)
    left -= it.headroom[choice.center]
  }
}

// It leaves out the edges that haven't changed.
pub fn Draft.plan(self) -> Plan {
  var plan: Plan = Map()
  for stream in @streams {
    if not @changed_edges.has(stream.edge) { continue }
    var shares = Allotment {}
    for name, center in @centers {
      if stream.assigned[center] > 0 { shares.assigned[name] = stream.assigned[center] }
      if stream.headroom[center] > 0 and stream.unserved == 0 {
        shares.headroom[name] = stream.headroom[center]
      }
    }

    plan.get_or_insert(stream.edge, Map())[stream.class] = shares
  }

  plan
}
