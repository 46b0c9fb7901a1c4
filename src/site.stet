// The site file, in which the district describes its dam. example/site.json is one.
import bytes { Bytes }
import json { Json }
import ./curve { Curve }
import ./gauges
import ./release
import ./units { Name }

pub data Site {
  gauges: gauges.Rules,
  rule_curve: Curve,
  release: release.Rules,
  operators: List<Name> = [],  // Who may set the release by hand.
}
  where rule_curve.all(point => gauges.lowest_level <= point.level <= gauges.highest_level),
    "the rule curve must lie between lowest_level and highest_level",
    operators.size <= 50, "there can't be more than 50 operators",
    Set.of(operators).size == operators.size, "an operator is listed twice"

pub Site is Json, Bytes
