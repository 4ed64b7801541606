// Books capacity for the visitors who need a place, in turn, and finds who has to make way for
// them.
//
// This is a maximum flow that's found one path at a time. So a booking is never lost to a later
// one, though it may be moved to another center, and one is only refused if no moves could make
// room. The paths are searched for among the centers alone, which is what keeps it quick.
import ../edge { max_delay_ms }
import ../topology { max_centers }
import ./draft { DraftStream, Move, PerCenter }

// A path should move the least traffic, and that as planned if it can. Then it should leave the
// fewest moves for later steps, and then add the least delay.
const later_cost = 2 * max_centers * max_delay_ms
const planned_move_cost = 2 * max_centers * later_cost
const move_cost = 2 * planned_move_cost

type Standing = booked | staying | departing(to: Int)

data Group { stream: Int, center: Int, rate: Size, standing: Standing }

// What it costs to move a group to some other center.
data Exit { cost: Int, group: Int }

fn is_cheaper(a: Exit, b: Exit) -> Bool { (a.cost, a.group) < (b.cost, b.group) }

data Hop { group: Int, to: Int }

// Visitors enter at `start`, and each hop makes room for the one before. `end` has capacity to
// spare.
data Path { start: Int, hops: List<Hop> = [], end: Int }

pub data Booking { rate: Size, making_way: List<Move> }

pub type Bookings {
  streams: List<DraftStream>,
  pub readonly spare: PerCenter,
  groups: List<Group> = [],
  // From each center to each other. Most are never searched, so groups wait in `unlisted`.
  exits: List<List<Heap<Exit>>> = List.filled(max_centers, List.filled(max_centers, Heap<Exit>())),
  unlisted: List<List<Int>> = List.filled(max_centers, List<Int>()),
  is_dead_end: [Bool; max_centers] = [false; max_centers],
}

// `staying` has just the visitors whom the plan leaves where they are. `departures` are its moves
// of visitors whom their centers could keep.
pub fn Bookings.new(
  take staying: List<DraftStream>,
  departures: [Move],
  spare: PerCenter,
) -> Bookings {
  var bookings = Bookings { streams: [], spare }
  for stream, it in staying {
    for center, rate in it.assigned {
      if rate > 0 {
        bookings.add(Group { stream, center, rate, standing: :staying })
      }
    }
  }

  for departure in departures {
    Move { stream, rate, .. } = departure
    (from, to) = departure.ends()
    bookings.add(Group { stream, center: from, rate, standing: :departing(to) })
  }

  bookings.streams = staying
  bookings
}

fn Bookings.add(edit self, group: Group) {
  @unlisted[group.center].push(@groups.size)
  @groups.push(group)
}

// The planned departures that no booking has needed.
pub fn Bookings.other_departures(self) -> List<Move> {
  @groups.filter_map(group => {
    :departing(to) = group.standing else return none
    some(Move { stream: group.stream, from: group.center, to, rate: group.rate })
  })
}

// Books up to `most` of a stream, or returns none if there's no capacity for any of it. `rooms`
// is how much may make way into each center in this step.
pub fn Bookings.book(
  edit self,
  stream: Int,
  preferred: Int?,
  most: Size,
  rooms: PerCenter,
) -> Booking? {
  path = try (@direct_path(stream, preferred) else @cheapest_path(stream, rooms))
  var rate = min(most, @spare[path.end]), making_way = List<Move>()
  for Hop { group, to } in path.hops {
    rate = min(rate, @groups[group].rate)

    // The rest may be able to move to another center at once.
    if @groups[group].standing is not :booked and rooms[to] > 0 { rate = min(rate, rooms[to]) }
  }

  for hop in path.hops {
    @groups[hop.group].rate -= rate
    group = @groups[hop.group]
    @add(Group { stream: group.stream, center: hop.to, rate, standing: :booked })
    if group.standing is not :booked {
      making_way.push(Move { stream: group.stream, from: group.center, to: hop.to, rate })
    }
  }

  @add(Group { stream, center: path.start, rate, standing: :booked })
  @spare[path.end] -= rate
  Booking { rate, making_way }
}

fn Bookings.direct_path(self, stream: Int, preferred: Int?) -> Path? {
  if preferred is some(center) and @spare[center] > 0 { return Path { start: center, end: center } }
  nearest = try @streams[stream].choices.first_where(choice => @spare[choice.center] > 0)
  Path { start: nearest.center, end: nearest.center }
}

// This is Dijkstra's search, from all of the centers that the stream may use.
fn Bookings.cheapest_path(edit self, stream: Int, rooms: PerCenter) -> Path? {
  var costs: [Int?; max_centers] = [none; max_centers], is_done = @is_dead_end
  var entering: [Int?; max_centers] = [none; max_centers]  // The group that would move to each.
  for choice in @streams[stream].choices { costs[choice.center] = 0 }

  while cheapest_left(costs, is_done) is some((cost, from)) {
    if @spare[from] > 0 { return @path_to(from, entering) }
    is_done[from] = true
    @list_exits(from)
    for to in 0..max_centers {
      if is_done[to] { continue }
      exit = @cheapest_exit(from, to) else continue
      has_to_wait = @groups[exit.group].standing is not :booked and rooms[to] == 0
      total = cost + exit.cost + if has_to_wait { later_cost } else { 0 }
      if costs[to] is some(known) and known <= total { continue }
      costs[to] = total
      entering[to] = exit.group
    }
  }

  @is_dead_end = is_done
  none
}

// Returns the cost and the center.
fn cheapest_left(costs: [Int?], is_done: [Bool]) -> (Int, Int)? {
  var best: (Int, Int)? = none
  for center, known in costs {
    cost = known else continue
    if is_done[center] or (best is some((least, _)) and least <= cost) { continue }
    best = (cost, center)
  }

  best
}

fn Bookings.path_to(self, end: Int, entering: [Int?]) -> Path {
  var path = Path { start: end, end }
  while entering[path.start] is some(group) {
    path.hops.insert(0, Hop { group, to: path.start })
    path.start = @groups[group].center
  }

  path
}

fn Bookings.list_exits(edit self, from: Int) {
  while @unlisted[from].pop() is some(group) {
    stream = @streams[@groups[group].stream]
    delay_ms = stream.delay_to(from) else panic("traffic is only at centers that it may use")
    for choice in stream.choices {
      cost = match @groups[group].standing {
        :booked => 0  // Nobody has to move for a booking to change.
        :departing(to) if to == choice.center => planned_move_cost
        :departing(_) | :staying => move_cost + choice.delay_ms - delay_ms
      }

      @exits[from][choice.center].push(Exit { cost, group }, is_cheaper)
    }
  }
}

fn Bookings.cheapest_exit(edit self, from: Int, to: Int) -> Exit? {
  loop {
    exit: Exit = try @exits[from][to].peek()
    if @groups[exit.group].rate > 0 { return exit }
    @exits[from][to].pop(is_cheaper)
  }
}
