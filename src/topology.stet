// The data centers, and what may be sent to each.

pub const max_centers = 32
pub const max_classes = 8

// The name of a center, a region, an edge or a class of traffic. Capitals are refused, so that a
// restriction can't miss a region because of how it's spelled.
pub type Name = Text
  where is_name(it), "must be 1 to 40 lower-case letters, digits, hyphens or underscores"

fn is_name(text: Str) -> Bool {
  1 <= text.size <= 40 and text.bytes.all(byte => byte is 'a'..='z' | '0'..='9' | '-' | '_')
}

// An amount of traffic, in requests a second.
pub type Rate = Int where 0 <= it <= 1_000_000_000

// An amount of traffic for each center, by its name.
pub type Amounts = Map<Text, Size>

// A center that could never warm up would count toward a target that no step could reach.
pub type WarmingLimit = Rate where it >= 1

pub data Center {
  region: Name,
  warming_limit: WarmingLimit,  // The most that one step may add to its load.
  capacity: Rate = 0,
  is_evacuated: Bool = false,  // Its region may be too, so ask `Topology.is_evacuated`.
}

pub type Percent = Int where 0 <= it <= 100

// A kind of traffic. If `regions` is none, it may go anywhere.
pub data Class { regions: List<Name>?, headroom_percent: Percent = 0 }

// Centers and classes by their names.
pub data Topology {
  centers: Map<Text, Center>,
  classes: Map<Text, Class>,
  evacuated_regions: Set<Text> = Set(),
}

// Whether the restrictions let this class be sent to this center. An unknown name never may be.
pub fn Topology.permits(self, class_name: Str, center_name: Str) -> Bool {
  claim result
    == (@classes.get(class_name) is some(class)
      and @centers.get(center_name) is some(center)
      and (class.regions is none or class.regions?.has(center.region) == true))

  class = @classes.get(class_name) else return false
  center = @centers.get(center_name) else return false
  regions = class.regions else return true
  regions.has(center.region)
}

// If no class does, then no split has any.
pub fn Topology.wants_headroom(self) -> Bool {
  @classes.any((_, class) => class.headroom_percent > 0)
}

// The headroom that an edge with this demand wants in a class.
pub fn Topology.wanted_headroom(self, class_name: Str, demand: Rate) -> Rate {
  claim 0 <= 100 * result - (@classes.get(class_name)?.headroom_percent else 0) * demand < 100

  class = @classes.get(class_name) else return 0
  (demand * class.headroom_percent).ceil_div(100)
}

pub fn Topology.is_evacuated(self, name: Str) -> Bool {
  @centers.get(name) is some(center)
    and (center.is_evacuated or @evacuated_regions.has(center.region))
}

pub fn Topology.centers_in(self, region: Str) -> List<Text> {
  @centers.filter((_, center) => center.region == region).keys()
}
