// The edges of a scene: what they send, and what they're told.
import json
import server/scenarios { Reply }
import ./calls { client, fleet_status }

// An edge's demand, and its delay to each center that it can reach.
pub data Site {
  name: Text,
  web: Int,
  private: Int? = none,
  delays: List<(Text, Int)>,
  caller: Text = "ann",  // Whose token its calls have.
}

pub const paris = Site {
  name: "paris",
  web: 300,
  delays: [("dublin", 10), ("ohio", 90)],
  caller: "paris",
}

pub fn paris_with(web: Int, private: Int? = none) -> Site { Site { ..paris, web, private } }

pub fn paris_at(dublin_ms: Int, ohio_ms: Int) -> Site {
  Site { ..paris, delays: [("dublin", dublin_ms), ("ohio", ohio_ms)] }
}

pub fn paris_near_cork(cork_ms: Int) -> Site {
  Site { ..paris_with(100), delays: paris.delays + [("cork", cork_ms)] }
}

pub fn near_dublin(name: Str, web: Int) -> Site { Site { name, web, delays: [("dublin", 10)] } }

pub fn near_ohio(name: Str, web: Int) -> Site { Site { name, web, delays: [("ohio", 20)] } }

// An edge that has the same name as a center, and a token of its own.
pub fn dublin_edge(web: Int, private: Int) -> Site {
  Site { ..paris_with(web, private), name: "dublin", caller: "dublin-edge" }
}

pub fn Site.report_body(self) -> Text {
  var demand: Map<Text, Int> = Map.of_pairs([("web", @web)])
  if @private is some(rate) { demand["private"] = rate }
  json.object().put("demand", demand).put("delays_ms", Map.of_pairs(@delays)).finish()
}

pub fn Site.try_report(self) -> Reply {
  client(@caller).put("/edges/{@name}/report", @report_body())
}

// Returns the version that it's given.
pub fn Site.report(self) -> ignorable Int {
  reply = @try_report()
  expect reply.status() == 200
  reply.int_at("version")
}

pub fn Site.try_confirm(self, version: Int) -> Reply {
  client(@caller).post("/edges/{@name}/confirm", json.object().put("version", version).finish())
}

pub fn Site.confirm(self, version: Int) { expect @try_confirm(version).status() == 204 }

pub fn Site.keep_up(self) { @confirm(@report()) }

pub fn Site.splits(self) -> Reply { client(@caller).get("/edges/{@name}/splits") }

pub fn Site.version(self) -> Int { @splits().int_at("version") }

pub fn Site.split(self, class: Str = "web") -> Text { @splits().json_at("splits.{class}") }

pub fn Site.shares(self, class: Str = "web") -> Text {
  @splits().json_at("splits.{class}.assigned")
}

pub fn Site.headroom(self) -> Text { @splits().json_at("splits.web.headroom") }

pub fn Site.unserved(self) -> Int { fleet_status().int_at("edges.{@name}.unserved") }

pub fn Site.is_silent(self) -> Bool {
  json.decode<Bool>(fleet_status().json_at("edges.{@name}.is_silent"))
}
