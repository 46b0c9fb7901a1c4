// The example site, and the variants of it that the tests use. Its ramp allows a step of 1 m³/s in
// each interval of 10 s.
import json
import ./site { Site }
import ./units { CubicMetersPerSecond, Flow, Name }

pub const site_json: Str = embed "../example/site.json"

// It's on January 15, when the example site's target is 100 m.
pub const noon = Moment.from_seconds(1_800_000_000)

pub fn liters(count: Int) -> Flow { CubicMetersPerSecond.units(count) }

// These three give the text of a site file, which may be one for the server to refuse.
pub fn site_listing(operators: [Text] = ["ann", "bob"]) -> Text {
  site_json.replace(`"gauges"`, `"operators": ` + json.encode(operators) + `, "gauges"`)
}

// Its rule curve is flat at 100.
pub fn flat_site(operators: [Text] = ["ann"], deadband: Str? = none) -> Text {
  flat = site_listing(operators).replace(`"level": 104`, `"level": 100`)
  band = deadband else return flat
  flat.replace(`"minimum_flow"`, `"deadband": ` + band + `, "minimum_flow"`)
}

pub fn stuck_site(site: Str = site_json, outlet: Str = "null", spillway: Str = "null") -> Text {
  site
    .replace(`"capacity": 12`, `"capacity": 12, "stuck_at": ` + outlet)
    .replace(`"capacity": 200`, `"capacity": 200, "stuck_at": ` + spillway)
}

// The rest give a site as the program holds it, for tests that run no server.
pub fn example_site(operators: List<Name> = ["ann"]) -> Site {
  Site { ..json.decode<Site>(site_json), operators }
}

pub fn site_stuck_at(outlet: Flow?, spillway: Flow?) -> Site {
  var site = example_site()
  site.release.gates[0].stuck_at = outlet
  site.release.gates[1].stuck_at = spillway
  site
}

pub fn banded(take site: Site, deadband: Flow = 0.4) -> Site {
  site.release.deadband = deadband
  site
}
